import ../rules/samples

fn load_of(schedules: [Schedule], limit: Int?) -> Load {
  var load = Load(limit)
  for schedule in schedules { load = load.plus(schedule) }
  load
}

test "a schedule fits just when a connection is free at each minute of it" (seed: u16) {
  schedules = each(samples.route(seed), samples.odd_route(seed))
  (newcomer, others, limit) = (schedules[0], schedules[1..], each(0, 1, 2))
  var is_free = true
  for minute in 0..day {
    if newcomer.is_copying(minute) and others.count(it => it.is_copying(minute)) >= limit {
      is_free = false
    }
  }

  expect fits(newcomer, load_of(others, limit).busy) == is_free
  expect fits(newcomer, load_of(schedules, limit).over) == is_free
  expect load_of(schedules, limit).minus(newcomer) == load_of(others, limit)
}

test "a schedule fits at some start just when trying every start finds one" (seed: u16) {
  schedules = each(samples.route(seed), samples.odd_route(seed))
  (newcomer, taken) = (schedules[0], load_of(schedules[1..], each(0, 1, 2)).busy)
  shifted = List.filled_by(newcomer.interval, start => newcomer.through(start))
  expect fits_at_some_start(newcomer, taken) == shifted.any(it => fits(it, taken))
}

expect load_of([Schedule { interval: 60, start: 0, duration: 60 }], none).busy == []

test "a copy may touch a busy stretch, but not overlap it by a minute" {
  taken = load_of([Schedule { interval: 60, start: 20, duration: 10 }], 1).busy
  (start, is_free) = each((10, true), (11, false), (29, false), (30, true))
  expect fits(Schedule { interval: 120, start, duration: 10 }, taken) == is_free
}
