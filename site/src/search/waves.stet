// A quick way to a mirror's worst delay, for the search to try many schedules with. Releases reach
// a mirror in a few waves a day, and the first release in a wave has waited the longest.
import ../rules/clock { day }
import ../rules/schedule { Schedule }

pub data Wave { first_release: Int, arrival: Int }

// The origin has no waves, since each release is there at once.
pub const at_origin: List<Wave> = []

// The waves at a mirror whose source has these.
pub fn pass_on(waves: [Wave], schedule: Schedule) -> List<Wave> {
  if waves.is_empty() {
    return schedule.starts(0, day).map(start => Wave {
      first_release: start - schedule.interval + 1,
      arrival: start + schedule.duration,
    })
  }

  var passed = List<Wave>(), at = 0
  while at < waves.size {
    begins = waves[at].arrival + schedule.wait(waves[at].arrival)
    passed.push(Wave { ..waves[at], arrival: begins + schedule.duration })
    at += 1

    // The copy takes every wave that has arrived by then, which may be a thousand.
    if at < waves.size and waves[at].arrival <= begins {
      at = waves.partition_point(it => it.arrival <= begins)
    }
  }

  passed
}

pub fn worst_delay(waves: [Wave]) -> Int {
  var worst = 0
  for wave in waves { worst = max(worst, wave.arrival - wave.first_release) }
  worst
}
