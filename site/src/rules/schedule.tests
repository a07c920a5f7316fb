const four_hourly = Schedule { interval: 240, start: 230, duration: 30 }

test "a copy that begins at the very minute takes it, and one a minute earlier doesn't" {
  expect four_hourly.wait(230) == 0
  expect four_hourly.wait(231) == 239
  expect four_hourly.wait(-11) == 1
}

test "a copy that began before midnight still holds its connection after it" {
  expect four_hourly.is_copying(0) and four_hourly.is_copying(19)
  expect not four_hourly.is_copying(20) and not four_hourly.is_copying(229)
}

expect four_hourly.through(14 * 60 + 20).start == 140
expect four_hourly.starts(-10, 470) == [-10, 230]
expect Interval.of(90) is not none and Interval.of(300) is none and Interval.of(0) is none

expect four_hourly.rhythm() == "every 4 h from 03:50"
expect Schedule { ..four_hourly, interval: 1440 }.rhythm() == "daily at 03:50"
