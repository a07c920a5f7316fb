import ./samples

// The first finishes at 00:40, 04:40 and so on.
const upper = Schedule { interval: 240, start: 10, duration: 30 }

fn lower(start: Int) -> Schedule { Schedule { interval: 240, start, duration: 20 } }

test "a mirror that starts five minutes before its source finishes stays a cycle behind" {
  expect trace([upper, lower(35)], 0)
    == [Hop { ready: 0, began: 10, finished: 40 }, Hop { ready: 40, began: 275, finished: 295 }]
  expect delays([upper, lower(35)]).worst == Case { delay: 239 + 30 + 235 + 20, release: 11 }
}

test "a mirror that starts as its source finishes loses no time" {
  expect delays([upper, lower(40)]) == Delays {
    best: Case { delay: 50, release: 10 },
    worst: Case { delay: 289, release: 11 },
    average: 170,
  }
}

test "with unlike intervals, only some copies lead to the worst delay" {
  // The first finishes at 00:10, 06:10, 12:10 and 18:10. The second begins at 04:00, 12:00 and
  // 20:00.
  found = delays([
    Schedule { interval: 360, start: 0, duration: 10 },
    Schedule { interval: 480, start: 240, duration: 5 },
  ])
  expect found.worst == Case { delay: 20 * 60 + 5 - 361, release: 361 }
  expect found.best == Case { delay: 125, release: 18 * 60 }
}

test "the origin has no delay" {
  expect delays([]).worst.delay == 0 and trace([], 5).is_empty()
}

// A slow model, which shares no arithmetic with the code. It runs the clock a minute at a time, and
// each mirror notes the newest release that its source has as a copy begins. It returns, for each
// minute, the newest release that the last mirror has.
fn newest_by_minute(route: [Schedule], minutes: Int) -> List<Int> {
  var upstream = List.filled_by(minutes, minute => Int(minute))
  for schedule in route {
    var newest = List.filled(minutes, -1), held = -1, carried = -1
    var next_start = schedule.start, finish = -1
    for minute in 0..minutes {
      if minute == finish { held = carried }
      if minute == next_start {
        carried = upstream[minute]
        finish = minute + schedule.duration
        next_start += schedule.interval
      }

      newest[minute] = held
    }

    upstream = newest
  }

  upstream
}

test "delays match a simulation that runs minute by minute" (seed: u16) {
  route = samples.route(seed)
  newest = newest_by_minute(route, day * (2 * route.size + 2))
  var seen = List<Int>(), minute = 0
  for release in 0..day {
    while newest[minute] < release { minute += 1 }
    seen.push(minute - release)
  }

  found = delays(route)
  expect seen.max() == found.worst.delay and seen.find(found.worst.delay) == found.worst.release
  expect seen.min() == found.best.delay and seen.find(found.best.delay) == found.best.release
  expect (found.average * day - seen.sum()).abs() <= day / 2
}
