// When a host has no connection to spare.
import ../rules/clock { day }
import ../rules/schedule { Schedule }
import ../rules/timeline { Stretch }

// How many mirrors copy from a host at each minute. Without a limit, they aren't counted.
pub type Load {
  limit: Int?,
  counts: List<Int>,
  // The parts of the day in which all of its connections are taken.
  pub readonly busy: List<Stretch>,
  // Those in which it's over its limit.
  pub readonly over: List<Stretch>,
}

pub fn Load.new(limit: Int?) -> Load {
  allowed = limit else return Load { limit, counts: [], busy: [], over: [] }
  counted(List.filled(day, 0), allowed)
}

pub fn Load.plus(self, schedule: Schedule) -> Load { @changed_by(schedule, 1) }

pub fn Load.minus(self, schedule: Schedule) -> Load { @changed_by(schedule, -1) }

fn Load.changed_by(self, schedule: Schedule, change: Int) -> Load {
  allowed = @limit else return self
  var counts = @counts
  for start in schedule.starts(0, day) {
    for minute in start..start + schedule.duration { counts[minute % day] += change }
  }

  counted(counts, allowed)
}

fn counted(take counts: List<Int>, limit: Int) -> Load {
  Load { limit, busy: stretches(counts, limit), over: stretches(counts, limit + 1), counts }
}

fn stretches(counts: [Int], least: Int) -> List<Stretch> {
  var found = List<Stretch>(), from: Int? = none
  for minute, count in counts {
    if count >= least {
      from = from else minute
    } else if from.take() is some(start) {
      found.push(Stretch { from: start, to: minute })
    }
  }

  if from is some(start) { found.push(Stretch { from: start, to: day }) }
  found
}

// Whether there are fewer connections now, at some minute when there were too many.
pub fn Load.is_eased_in(self, now: Load) -> Bool {
  for stretch in @over {
    for minute in stretch.from..stretch.to {
      if now.counts[minute] < @counts[minute] { return true }
    }
  }

  false
}

// Whether every copy falls clear of the busy stretches.
pub fn fits(schedule: Schedule, busy: [Stretch]) -> Bool {
  var at = 0
  while at < busy.size {
    earliest_clash = busy[at].from - schedule.duration + 1
    begins = earliest_clash + schedule.wait(earliest_clash)
    if begins < busy[at].to { return false }
    at += 1

    // Hundreds of stretches may end before that copy begins.
    if at < busy.size and busy[at].to <= begins { at = busy.partition_point(it => it.to <= begins) }
  }

  true
}

// A schedule that fits can be shifted earlier until a copy begins just as a stretch ends, so only
// those starts need trying.
pub fn fits_at_some_start(schedule: Schedule, busy: [Stretch]) -> Bool {
  var tried = Set<Int>()
  for stretch in busy {
    shifted = schedule.through(stretch.to)
    if tried.add(shifted.start) and fits(shifted, busy) { return true }
    if tried.size == schedule.interval { break }
  }

  busy.is_empty()
}
