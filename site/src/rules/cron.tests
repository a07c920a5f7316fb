import ./samples

fn cron_for(interval: Int, start: Int) -> List<Text> {
  lines(Schedule { interval, start, duration: 1 })
}

expect cron_for(20, 5) == ["5,25,45 * * * *"]
expect cron_for(360, 95) == ["35 1,7,13,19 * * *"]
expect cron_for(90, 0) == ["0 0,3,6,9,12,15,18,21 * * *", "30 1,4,7,10,13,16,19,22 * * *"]

fn matches(pattern: Str, value: Int) -> Bool {
  pattern == "*" or pattern.split(',').any(it => it == "{value}")
}

test "cron would start each copy once, and no others" (seed: u16) {
  schedule = samples.route(seed)[0]
  fields = lines(schedule).map(line => line.words().list().map(it => Text(it)))
  for minute in 0..day {
    firing = fields.count(it => matches(it[0], minute % 60) and matches(it[1], minute / 60))
    expect firing == if minute % schedule.interval == schedule.start { 1 } else { 0 }
  }
}
