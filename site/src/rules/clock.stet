// Times are whole minutes, counted from a midnight in UTC.

pub const hour = 60
pub const day = 1440

pub type TimeOfDay = Int where 0 <= it < day

pub fn time_of_day(minute: Int) -> TimeOfDay { minute.floor_mod(day) }

// What a clock shows at this minute, such as "04:05".
pub fn face(minute: Int) -> Text {
  time = time_of_day(minute)
  "{(time / hour).zero_pad(2)}:{(time % hour).zero_pad(2)}"
}

// The same, with the day if it isn't the first.
pub fn moment(minute: Int) -> Text {
  match minute.floor_div(day) {
    -1 => "{face(minute)} the day before"
    0 => face(minute)
    1 => "{face(minute)} next day"
    days => "{face(minute)}, {days} days later"
  }
}

// A length of time, such as "4 h 5 min".
pub fn span(minutes: Int) -> Text {
  (hours, rest) = (minutes / hour, minutes % hour)
  if hours == 0 { "{rest} min" } else if rest == 0 { "{hours} h" } else { "{hours} h {rest} min" }
}

pub data Piece { text: Text, is_span: Bool = false }

// Cuts a sentence up, so that each length of time is a piece by itself.
pub fn pieces(sentence: Str) -> List<Piece> {
  words = sentence.split(' ').list()
  var found = List<Piece>(), plain = "", at = 0
  while at < words.size {
    if at > 0 { plain.add(" ") }
    count = words_in_span(words[at..])
    if count == 0 {
      plain.add(words[at])
      at += 1
    } else {
      found.push(Piece { text: replace(edit plain, "") })
      found.push(Piece { text: words[at..at + count].join(" "), is_span: true })
      at += count
    }
  }

  found + [Piece { text: plain }]
}

// How many of the first words make a length of time.
fn words_in_span(words: [Str]) -> Int {
  match words {
    [hours, "h", minutes, unit, ..] if is_amount(hours, "h") and is_amount(minutes, unit) => 4
    [number, unit, ..] if is_amount(number, unit) => 2
    else => 0
  }
}

fn is_amount(number: Str, unit: Str) -> Bool {
  unit is "h" | "h," | "h." | "min" | "min," | "min." and number.to_int() is not none
}

// Reads a time such as "04:05" or "4:05".
pub fn read(text: Str) -> TimeOfDay? {
  (hours, some(minutes)) = text.trim().cut(':') else return none
  if hours.size > 2 or minutes.size != 2 { return none }
  (h, m) = (try hours.parse_digits(10), try minutes.parse_digits(10))
  if h < 24 and m < hour { TimeOfDay.of(Int(h) * hour + Int(m)) } else { none }
}
