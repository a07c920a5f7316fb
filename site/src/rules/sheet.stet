// A network as a CSV file, with a row for each host. The origin is the row that has no source.
import csv
import unicode
import ./entry { Entry, Mistake }
import ./network { Flaw, Mirror, Network, Origin }

const needed_columns: List<Text> = ["name", "source", "interval", "start", "duration"]
const columns: List<Text> = needed_columns + ["limit", "volunteer", "locked", "late"]
const binding_columns: List<Text> = ["limit", "locked"]
const needs_origin = "One row has to be the origin, with a blank source."

pub data Unreadable { reason: Text }

pub fn write(network: Network) -> Text {
  var writer = csv.Writer.for_people(',')
  writer.write_row(columns)
  for row in [entry.from_origin(network.origin)] + network.mirrors.map(entry.from_mirror) {
    locked = if row.is_locked { "yes" } else { "" }
    writer.write_row([
      row.name,
      row.source,
      row.interval,
      row.start,
      row.duration,
      row.limit,
      row.volunteer,
      locked,
      row.allowance,
    ])
  }

  // Without this mark, Excel garbles accented names.
  "\u{feff}{writer.take_text()}"
}

pub data Contents { network: Network, skipped_columns: List<Text> }

// However the text is wrong, this fails with an Unreadable.
pub fn read(text: Str) -> Contents {
  contents_of(text) catch e {
    match e {
      Unreadable(problem) => fail problem
      csv.ParseError(problem) => fail Unreadable { reason: "Line {problem.line} isn't valid CSV." }
      Flaw(flaw) => fail Unreadable { reason: "{flaw}" }
    }
  }
}

// The line and the source as it was typed are for saying that the source isn't in the file.
data MirrorRow { mirror: Mirror, line: Int, typed_source: Text }

// `filled_columns` are those in which some row has a value.
data Rows {
  origin: Origin? = none,
  mirrors: List<MirrorRow> = [],
  filled_columns: Set<Int> = Set(),
}

fn contents_of(text: Str) -> Contents {
  var reader = csv.named_reader(text, csv.guess_separator(text))
  headings = copy reader.names
  reader.rename_columns(name => unicode.name_key(name))
  refuse_missing_columns(reader)
  rows = read_rows(edit reader)
  refuse_unknown_sources(rows)
  origin = rows.origin else fail Unreadable { reason: needs_origin }
  Contents {
    network: Network(origin, rows.mirrors.map(it => it.mirror)),
    skipped_columns: skipped_columns(headings, rows.filled_columns),
  }
}

fn refuse_missing_columns(reader: csv.Reader) {
  missing = needed_columns.first_where(it => not reader.names.has(it)) else return
  fail Unreadable { reason: "The first line has no column called “{missing}”." }
}

fn read_rows(edit reader: csv.Reader) -> Rows {
  var rows = Rows {}
  while reader.next() {
    if reader.row.all(it => it.is_blank()) { continue }
    refuse_stray_cells(reader)
    rows.note_filled_columns(reader.row)
    row = read_entry(reader)
    rows.add_host(row, reader.line) catch mistake {
      fail Unreadable { reason: "Line {reader.line}: {mistake.message}" }
    }
  }

  rows
}

fn Rows.note_filled_columns(edit self, cells: [Text]) {
  for at, value in cells {
    if not value.is_blank() { _ = @filled_columns.add(at) }
  }
}

// The first row with no source is the origin's. A later one is refused, for its schedule if it has
// one, and otherwise as a mirror that's incomplete.
fn Rows.add_host(edit self, row: Entry, line: Int) {
  if row.source.is_blank() and @origin is none {
    @origin = row.to_origin()
  } else if row.source.is_blank() and row.has_schedule() {
    fail Mistake.origin_schedule
  } else {
    @mirrors.push(MirrorRow { mirror: row.to_mirror(), line, typed_source: row.source })
  }
}

fn refuse_unknown_sources(rows: Rows) {
  var names = Set.of(rows.mirrors.map(it => it.mirror.name))
  if rows.origin is some(origin) { _ = names.add(origin.name) }
  unknown = rows.mirrors.first_where(it => not names.has(it.mirror.source)) else return
  reason = "Line {unknown.line}: The source “{unknown.typed_source}” isn't in the file."
  fail Unreadable { reason: if rows.origin is none { "{reason} {needs_origin}" } else { reason } }
}

// Spreadsheets leave columns with no heading and no values, which aren't worth a mention.
fn skipped_columns(headings: [Text], filled_columns: Set<Int>) -> List<Text> {
  var skipped = List<Text>()
  for at, heading in headings {
    name = unicode.name_key(heading)
    if name.is_empty() {
      if filled_columns.has(at) { skipped.push("number {at + 1} (no heading)") }
    } else if not columns.has(name) {
      skipped.push("“{unicode.trim(heading)}”")
    }
  }

  skipped
}

// If the limits or the locks have no column, one that isn't known may be theirs under another name.
// Skipping it would let suggestions break them.
fn refuse_stray_cells(reader: csv.Reader) {
  missing = binding_columns.first_where(it => not reader.names.has(it)) else return
  for at, name in reader.names {
    if columns.has(name) or reader.row[at].is_blank() { continue }
    stray = if name.is_empty() {
      "Column {at + 1} has no heading"
    } else {
      "The column “{name}” isn't known"
    }

    fail Unreadable {
      reason: "{stray}, and there's none called “{missing}”. Rename it, or add an empty “{missing}” column.",
    }
  }
}

fn read_entry(reader: csv.Reader) -> Entry {
  Entry {
    name: cell(reader, "name"),
    source: cell(reader, "source"),
    interval: cell(reader, "interval"),
    start: without_seconds(cell(reader, "start")),
    duration: cell(reader, "duration"),
    limit: cell(reader, "limit"),
    volunteer: cell(reader, "volunteer"),
    is_locked: read_lock(reader),
    allowance: cell(reader, "late"),
  }
}

// A word that isn't known is refused, since guessing wrong would unlock a schedule.
fn read_lock(reader: csv.Reader) -> Bool {
  match cell(reader, "locked").trim().lower_ascii() {
    "yes" | "true" => true
    "no" | "false" | "" => false
    else => fail Unreadable { reason: "Line {reader.line}: “locked” has to be yes, no or blank." }
  }
}

// A spreadsheet may save 04:35 as 04:35:00.
fn without_seconds(time: Str) -> Text {
  if time.split(':').list().size == 3 { time.strip_suffix(":00") else time } else { time }
}

fn cell(reader: csv.Reader, column: Str) -> Text {
  csv.unescape_formula(reader.get(column) else "")
}
