// A schedule as the time fields of crontab lines.
import ./clock { day, hour }
import ./schedule { Schedule }

// Most schedules need one line, but one such as every 90 minutes needs more.
pub fn lines(schedule: Schedule) -> List<Text> {
  var hours_by_minute = Map<Int, List<Int>>()
  for start in schedule.starts(0, day) {
    hours_by_minute.get_or_insert(start % hour, []).push(start / hour)
  }

  var minutes_by_hours = Map<List<Int>, List<Int>>()
  for minute, hours in hours_by_minute { minutes_by_hours.get_or_insert(hours, []).push(minute) }

  minutes_by_hours.map(
    (hours, minutes) => "{field(minutes, hour)} {field(hours, day / hour)} * * *"
  )
}

fn field(values: [Int], possible: Int) -> Text {
  if values.size == possible { return "*" }
  step = possible / values.size
  is_even = values.size > 3 and values == List.filled_by(possible / step, i => values[0] + i * step)
  if is_even { "{values[0]}-{possible - 1}/{step}" } else { values.map(it => "{it}").join(",") }
}
