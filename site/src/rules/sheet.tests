import random
import ./report
import ./samples
import ./schedule { Schedule }

const heading = "name,source,interval,start,duration,limit,volunteer,locked\ntop,,,,,2,,\n"

fn network_in(text: Str) -> Network { read(text).network }

fn refusal(text: Str) -> Text {
  _ = read(text) catch problem { return problem.reason }
  "accepted"
}

test "what is written reads back" (seed: u16) {
  expect network_in(write(samples.network(seed))) == samples.network(seed)
  expect network_in(write(samples.odd_network(seed))) == samples.odd_network(seed)
  expect network_in(write(samples.late_network(seed))) == samples.late_network(seed)
}

test "awkward names read back" {
  name = each("=SUM(1)", "'quoted", "a,b;c", `say "hi"`, "São Paulo", "-1")
  network =
    Network(Origin { name: "top" }, [Mirror { ..samples.mirror(name, "top"), volunteer: name }])
  expect network_in(write(network)) == network
}

test "a spreadsheet's habits are accepted" {
  network = network_in(
    "Source; Name;Duration;Start;Interval\r\ntop; a ;20;14:20:00;240\r\n;;;;\r\n;top;;;\r\n"
  )
  expect network.origin == Origin { name: "top" }
  expect network.mirrors == [
    Mirror {
      name: "a",
      source: "top",
      schedule: Schedule { interval: 240, start: 140, duration: 20 },
    },
  ]
}

test "a wrong row is named by its line" {
  (row, mistake) = each(
    (" ,top,60,00:00,10,,,", Mistake.name),
    ("a,,,,,,,", Mistake.source),
    (",,,,,3,,", Mistake.name),
    ("a,,60,00:00,10,,,", Mistake.origin_schedule),
    ("a,top,300,00:00,10,,,", Mistake.interval),
    ("a,top,60,25:00,10,,,", Mistake.start),
    ("a,top,60,00:00,0,,,", Mistake.duration),
    ("a,top,60,00:00,1.5,,,", Mistake.duration),
    ("a,top,60,00:00,61,,,", Mistake.overlap),
    ("a,top,60,00:00,10,-1,,", Mistake.limit),
  )
  expect refusal(heading + row) == "Line 3: {mistake.message}"
}

test "a wrong file is refused with the reason" {
  expect refusal("name,source\n") == "The first line has no column called “interval”."
  expect refusal(heading.lines()[0]) == "One row has to be the origin, with a blank source."
  expect refusal(heading + "a,top,60") == "Line 3 isn't valid CSV."
  expect refusal(heading + "a,top,60,00:00,10,,,maybe")
    == "Line 3: “locked” has to be yes, no or blank."
  expect refusal(heading + "a,b,60,00:00,10,,,") == "Line 3: The source “b” isn't in the file."
  expect refusal(file_of(["a,b,60,00:00,10,,,"]))
    == "Line 2: The source “b” isn't in the file. One row has to be the origin, with a blank source."
  expect refusal(heading + "a,a,60,00:00,10,,,")
    == "No release could reach a, since its sources don't lead to the origin."
}

fn file_of(rows: [Text]) -> Text { "{heading.lines()[0]}\n{rows.join("\n")}" }

const misplaced_schedule = "A mirror needs a source, and the origin has no schedule. Fill in the source, or clear the interval, start and duration."

test "a mirror with a blank source isn't taken for the origin" {
  (a, b): (Text, Text) = ("a,,60,00:00,5,,,", "b,a,60,00:10,5,,,")
  expect refusal(file_of([a, b])) == "Line 2: {misplaced_schedule}"
  expect refusal(file_of([a, "o,,,,,,,", b])) == "Line 2: {misplaced_schedule}"
}

test "a mistyped source is blamed on its own line, and a loop is still a loop" {
  (o, b): (Text, Text) = ("o,,,,,,,", "b,a,60,00:10,5,,,")
  expect refusal(file_of([o, b, "a,oo,60,00:00,5,,,"]))
    == "Line 4: The source “oo” isn't in the file."
  expect refusal(file_of([o, b, "a,b,60,00:00,5,,,"]))
    == "No release could reach b, since its sources don't lead to the origin."

  a: Text = "a,o,60,00:00,5,,,"
  opened = network_in(each(file_of([o, b, a]), file_of([b, a, o])))
  expect report.longest(report.standings(opened)) == 74
}

// A tree's rows in any order, each as its cells.
fn shuffled_rows(seed: u16) -> List<List<Text>> {
  var rng = random.new(seed)
  lines = write(samples.network(seed)).lines()[1..].map(it => Text(it))
  var rows = lines.map(line => line.split(',').list()[..8].map(it => Text(it)))
  rng.shuffle(edit rows)
  rows
}

test "whichever cells are blank, a file opens with every row's schedule or not at all" (
  seed: u16,
  row: u8,
  blanks: [Bool; 4],
  has_origin: Bool,
) {
  var rows = shuffled_rows(seed).filter(it => has_origin or it[0] != "m0")
  at = row % rows.size
  for column, is_blank in blanks {
    if is_blank { rows[at][column + 1] = "" }
  }

  text = file_of(rows.map(it => it.join(",")))
  scheduled = rows.filter(it => it[2..5] != ["", "", ""])
  if rows[at][1] == "" and scheduled.has(rows[at]) {
    expect refusal(text) == "Line {at + 2}: {misplaced_schedule}"
  }

  opened = network_in(text) catch _ { return }
  expect opened.mirrors
      .map(it => entry.from_mirror(it))
      .map(it => [it.interval, it.start, it.duration].join(","))
    == scheduled.map(it => it[2..5].join(","))
}

test "whichever sources are mistyped, the first such line is named" (seed: u16, typos: [Bool; 8]) {
  var rows = shuffled_rows(seed)
  for at, edit cells in rows {
    if typos[at] and cells[1] != "" { cells[1] = "The  {cells[1]}" }
  }

  expected = if rows.find_where(it => it[1].starts_with("The")) is some(at) {
    "Line {at + 2}: The source “{rows[at][1]}” isn't in the file."
  } else {
    "accepted"
  }

  expect refusal(file_of(rows.map(it => it.join(",")))) == expected
}

test "a file with too many mirrors, or an origin with no name, is refused" {
  rows = List.filled_by(501, i => "m{i},top,60,00:00,10,,,\n")
  expect refusal(heading + rows[1..].join("")) == "accepted"
  expect refusal(heading + rows.join("")) == "This page holds up to 500 mirrors."
  expect refusal(heading.replace("top,", " ,")) == "Line 2: Give it a name."
}

test "no text makes the reader panic" (text: Text) {
  _ = refusal(text)
  _ = refusal(heading + text)
}

test "a lock under a heading that isn't known is refused, and not dropped" {
  text = heading.replace("locked", "lock") + "a,top,60,00:00,10,,,yes"
  expect refusal(text)
    == "The column “lock” isn't known, and there's none called “locked”. Rename it, or add an empty “locked” column."
  expect refusal(heading.replace("limit", "")).starts_with("Column 6 has no heading, and")
}

test "however its heading is spelled, a file opens with its limits and locks or not at all" (
  seed: u16,
  spelling: Text,
) {
  network = samples.network(seed)
  column = each("limit", "locked")
  respelled = each("{column}s", "", "{column}\u{a0}", spelling).replace(`"`, `""`)
  opened = network_in(write(network).replace(",{column}", `,"` + respelled + `"`)) catch _ {
    return
  }

  expect opened == network
}

test "columns that can't be hiding a limit or a lock are skipped" {
  text = each(
    "name,source,interval,start,duration,limit,locked,notes\ntop,,,,,,,ours\n",
    "name,source,interval,start,duration,notes,\ntop,,,,, ,\n",
    "name,source,interval,start,duration,LIMIT\u{a0},locked\ntop,,,,,,\n",
  )
  expect refusal(text) == "accepted"
}

const late_heading = "name,source,interval,start,duration,limit,volunteer,locked,late\n"

test "the origin's row has the tree's allowance, where blank means 0" {
  (typed, allowance) = each(("", 0), (" 7 ", 7), ("1440", 1440))
  expect network_in(late_heading + "top,,,,,,,,{typed}").origin.allowance == allowance
}

test "a bad allowance is named by its line" {
  typed = each("-1", "1.5", "1441", "yes")
  message = Mistake.allowance.message
  expect refusal(late_heading + "top,,,,,,,,{typed}") == "Line 2: {message}"
  expect refusal(late_heading + "top,,,,,,,,\na,top,60,00:00,5,,,,{typed}") == "Line 3: {message}"
}

test "a mirror's own allowance may fill its interval, but no more" {
  text = late_heading + "top,,,,,,,,\nb,top,60,00:10,5,,,,"
  expect network_in(text + "55").mirrors[0].allowance == 55
  expect refusal(text + "56") == "Line 3: {Mistake.late_overlap.message}"
}

test "skipped columns are named as the file spells them" {
  text = "Notes,name,source,interval,start,duration,limit,locked,,, Lates,LATE\n,top,,,,,,,,x,3,4\n"
  expect read(text).skipped_columns == ["“Notes”", "number 10 (no heading)", "“Lates”"]
  expect read(text).network.origin.allowance == 4
  expect read(heading).skipped_columns == []
}
