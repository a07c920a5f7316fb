import ./samples

fn cron_for(interval: Int, start: Int) -> List<Text> {
  lines(Schedule { interval, start, duration: 1 })
}

expect cron_for(20, 5) == ["5,25,45 * * * *"]
expect cron_for(360, 95) == ["35 1-23/6 * * *"]
expect cron_for(90, 0) == ["0 0-23/3 * * *", "30 1-23/3 * * *"]

fn number(text: Str) -> Int { text.to_int() else panic("cron needs a number") }

fn matches(pattern: Str, value: Int) -> Bool {
  if pattern.cut('/') is (range, some(step)) and range.cut('-') is (from, some(to)) {
    return number(from) <= value <= number(to) and (value - number(from)) % number(step) == 0
  }

  pattern == "*" or pattern.split(',').any(it => it == "{value}")
}

// The minutes of the day at which cron would run these lines.
fn firings(crontab: [Text]) -> List<Int> {
  var found = List<Int>()
  for line in crontab {
    [minutes, hours, "*", "*", "*"] = line.words().list() else panic("a line runs every day")
    in_each_hour = List.filled_by(60, i => Int(i)).filter(it => matches(minutes, it))
    for h in 0..24 {
      if matches(hours, h) { found.extend(in_each_hour.map(it => h * 60 + it)) }
    }
  }

  found.sorted()
}

test "cron is right for every interval and every start" {
  for interval in samples.all_intervals() {
    for start in 0..interval {
      expect firings(cron_for(interval, start))
        == List.filled_by(day / interval, i => start + i * interval)
    }
  }
}
