// When one mirror copies from its source.
import json { Json }
import ./clock { TimeOfDay, day }

// An interval divides the day, so that a mirror copies at the same times every day.
pub type Interval = Int where 1 <= it <= day and day % it == 0

// How many minutes a copy may run late.
pub type Allowance = Int where 0 <= it <= day

// Whether every copy takes its duration, or the longest that its allowance lets it.
pub type Pace = on_time | late

// `start` is the first copy of the day. A copy ends by the time that the next one begins.
pub data Schedule { interval: Interval, start: Int, duration: Int }
  where 0 <= start < interval and 1 <= duration <= interval

pub Schedule is Json

pub spec fn Schedule.begins_at(self, minute: Int) -> Bool {
  (minute - @start).floor_mod(@interval) == 0
}

// How long something that the source has from `ready` waits for the next copy to begin.
pub fn Schedule.wait(self, ready: Int) -> Int {
  claim 0 <= result < @interval
  claim @begins_at(ready + result)
  claim every minute in ready..ready + result { not @begins_at(minute) }

  (@start - ready).floor_mod(@interval)
}

// A copy holds a connection from the minute that it begins, and frees it at the minute that it
// ends.
pub fn Schedule.is_copying(self, minute: TimeOfDay) -> Bool {
  claim result == any begin in minute - @duration + 1..=minute { @begins_at(begin) }

  since_start = (minute - @start).floor_mod(@interval)
  prove @begins_at(minute - since_start)
  since_start < @duration
}

// The same schedule, shifted so that one of its copies begins at `minute`.
pub fn Schedule.through(self, minute: Int) -> Schedule {
  claim result.begins_at(minute)
  claim result.interval == @interval and result.duration == @duration

  Schedule { ..self, start: minute.floor_mod(@interval) }
}

// When each copy begins, from `from` until just before `to`.
pub fn Schedule.starts(self, from: Int, to: Int) -> List<Int> {
  claim every minute in result { from <= minute < to and @begins_at(minute) }
  claim every minute in from..to {
    if @begins_at(minute) { result.has(minute) }
  }

  var starts = List<Int>()
  for minute in from + @wait(from)..to by @interval { starts.push(minute) }
  starts
}

// Such as "every 4 h from 00:35".
pub fn Schedule.rhythm(self) -> Text {
  if @interval == day { return "daily at {clock.face(@start)}" }
  "every {clock.span(@interval)} from {clock.face(@start)}"
}
