// When a host has no connection to spare.
import ../rules/clock { day }
import ../rules/schedule { Schedule }
import ../rules/timeline { Stretch }

// The parts of the day in which these copies take up all of a host's connections.
pub fn stretches(schedules: [Schedule], limit: Int?) -> List<Stretch> {
  allowed = limit else return []
  if schedules.size < allowed { return [] }

  var found = List<Stretch>(), from: Int? = none
  for minute, count in loads(schedules) {
    if count >= allowed {
      from = from else minute
    } else if from.take() is some(start) {
      found.push(Stretch { from: start, to: minute })
    }
  }

  if from is some(start) { found.push(Stretch { from: start, to: day }) }
  found
}

fn loads(schedules: [Schedule]) -> List<Int> {
  var counts = List.filled(day, 0)
  for schedule in schedules {
    for start in schedule.starts(0, day) {
      for minute in start..start + schedule.duration { counts[minute % day] += 1 }
    }
  }

  counts
}

// Whether every copy falls clear of the busy stretches.
pub fn fits(schedule: Schedule, busy: [Stretch]) -> Bool {
  busy.all(stretch => {
    earliest_clash = stretch.from - schedule.duration + 1
    earliest_clash + schedule.wait(earliest_clash) >= stretch.to
  })
}
