expect face(0) == "00:00" and face(245) == "04:05" and face(1441) == "00:01" and face(-1) == "23:59"

expect moment(1439) == "23:59" and moment(1440) == "00:00 next day"
expect moment(-5) == "23:55 the day before" and moment(2900) == "00:20, 2 days later"

expect span(0) == "0 min" and span(59) == "59 min" and span(120) == "2 h"
expect span(1565) == "26 h 5 min"

expect read(" 4:05 ") == 245

test "every time of day reads back" (time: TimeOfDay) { expect read(face(time)) == time }

test "no time of day or delay is shown a minute out" {
  var minutes = 0
  for hours in 0..100 {
    for rest in 0..60 {
      if hours < 24 { expect read(face(minutes)) == minutes }
      if hours > 0 and rest > 0 { expect span(minutes) == "{hours} h {rest} min" }
      minutes += 1
    }
  }
}

test "what isn't a time is refused" {
  expect read(each("", "4", "24:00", "04:60", "4:5", "-1:00", "04:05:00", ":30", "ab:cd")) is none
}

test "each length of time in a sentence is a piece" {
  found = pieces("5 min too soon, so 2 hosts wait 1 h 59 min, or 4 h.")
  expect found.filter(it => it.is_span).map(it => it.text) == ["5 min", "1 h 59 min,", "4 h."]
}

test "the pieces make up the sentence" (before: Text, minutes: u16, after: Text) {
  sentence = "{before}: {span(minutes)} and {after}"
  expect pieces(sentence).map(it => it.text).join("") == sentence
  expect pieces(sentence).has(Piece { text: span(minutes), is_span: true })
}
