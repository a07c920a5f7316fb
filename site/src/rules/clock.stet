// Times are whole minutes, counted from a midnight in UTC.

pub const hour = 60
pub const day = 1440

pub type TimeOfDay = Int where 0 <= it < day

pub fn time_of_day(minute: Int) -> TimeOfDay { minute.floor_mod(day) }

// What a clock shows at this minute, such as "04:05".
pub fn face(minute: Int) -> Text {
  time = time_of_day(minute)
  "{(time / hour).zero_pad(2)}:{(time % hour).zero_pad(2)}"
}

// The same, with the day if it isn't the first.
pub fn moment(minute: Int) -> Text {
  match minute.floor_div(day) {
    -1 => "{face(minute)} the day before"
    0 => face(minute)
    1 => "{face(minute)} next day"
    days => "{face(minute)}, {days} days later"
  }
}

// A length of time, such as "4 h 5 min".
pub fn span(minutes: Int) -> Text {
  (hours, rest) = (minutes / hour, minutes % hour)
  if hours == 0 { "{rest} min" } else if rest == 0 { "{hours} h" } else { "{hours} h {rest} min" }
}

// Reads a time such as "04:05" or "4:05".
pub fn read(text: Str) -> TimeOfDay? {
  (hours, some(minutes)) = text.trim().cut(':') else return none
  if hours.size > 2 or minutes.size != 2 { return none }
  (h, m) = (try hours.parse_digits(10), try minutes.parse_digits(10))
  if h < 24 and m < hour { TimeOfDay.of(Int(h) * hour + Int(m)) } else { none }
}
