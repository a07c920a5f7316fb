// A network as a CSV file, with a row for each host. The origin is the row that has no source.
import csv
import unicode
import ./entry { Entry, Mistake }
import ./network { Flaw, Mirror, Name, Network, Origin }

const needed_columns: List<Text> = ["name", "source", "interval", "start", "duration"]
const columns: List<Text> = needed_columns + ["limit", "volunteer", "locked", "late"]
const binding_columns: List<Text> = ["limit", "locked"]

pub data Unreadable { reason: Text }

pub fn write(network: Network) -> Text {
  var writer = csv.Writer.for_people(',')
  writer.write_row(columns)
  for row in [entry.from_origin(network.origin)] + network.mirrors.map(entry.from_mirror) {
    locked = if row.is_locked { "yes" } else { "" }
    writer.write_row([
      row.name,
      row.source,
      row.interval,
      row.start,
      row.duration,
      row.limit,
      row.volunteer,
      locked,
      row.allowance,
    ])
  }

  // Without this mark, Excel garbles accented names.
  "\u{feff}{writer.take_text()}"
}

// `skipped` names each column that wasn't read.
pub data Opened { network: Network, skipped: List<Text> }

pub fn read(text: Str) -> Network { open(text).network }

pub fn open(text: Str) -> Opened {
  read_rows(text) catch e {
    match e {
      Unreadable(problem) => fail problem
      csv.ParseError(problem) => fail Unreadable { reason: "Line {problem.line} isn't valid CSV." }
      Flaw(flaw) => fail Unreadable { reason: "{flaw}" }
    }
  }
}

// Where a mirror's source is in the file, and how it was typed there.
data Citation { source: Name, line: Int, typed: Text }

fn read_rows(text: Str) -> Opened {
  var reader = csv.named_reader(text, csv.guess_separator(text))
  headings = copy reader.names
  reader.rename_columns(name => unicode.name_key(name))
  if needed_columns.first_where(it => not reader.names.has(it)) is some(missing) {
    fail Unreadable { reason: "The first line has no column called “{missing}”." }
  }

  var origin: Origin? = none, mirrors = List<Mirror>(), filled_columns = Set<Int>()
  var citations = List<Citation>()
  while reader.next() {
    if reader.row.all(it => it.is_blank()) { continue }
    refuse_stray_cells(reader)
    for at, value in reader.row {
      if not value.is_blank() { _ = filled_columns.add(at) }
    }

    row = read_entry(reader)
    {
      if row.source.is_blank() and (origin is none or row.has_schedule()) {
        origin = row.to_origin()
      } else {
        mirror = row.to_mirror()
        citations.push(Citation { source: mirror.source, line: reader.line, typed: row.source })
        mirrors.push(mirror)
      }
    } catch mistake {
      fail Unreadable { reason: "Line {reader.line}: {mistake.message}" }
    }
  }

  needs_origin = "One row has to be the origin, with a blank source."
  names = Set.of(mirrors.map(it => it.name))
  if citations.first_where(it => not names.has(it.source) and origin?.name != it.source)
      is some(unknown) {
    reason = "Line {unknown.line}: The source “{unknown.typed}” isn't in the file."
    fail Unreadable { reason: if origin is none { "{reason} {needs_origin}" } else { reason } }
  }

  top = origin else fail Unreadable { reason: needs_origin }
  Opened { network: Network(top, mirrors), skipped: skipped_columns(headings, filled_columns) }
}

// Spreadsheets leave columns with no heading and no values, which aren't worth a mention.
fn skipped_columns(headings: [Text], filled_columns: Set<Int>) -> List<Text> {
  var skipped = List<Text>()
  for at, heading in headings {
    name = unicode.name_key(heading)
    if name.is_empty() {
      if filled_columns.has(at) { skipped.push("number {at + 1} (no heading)") }
    } else if not columns.has(name) {
      skipped.push("“{unicode.trim(heading)}”")
    }
  }

  skipped
}

// If the limits or the locks have no column, one that isn't known may be theirs under another name.
// Skipping it would let suggestions break them.
fn refuse_stray_cells(reader: csv.Reader) {
  missing = binding_columns.first_where(it => not reader.names.has(it)) else return
  for at, name in reader.names {
    if columns.has(name) or reader.row[at].is_blank() { continue }
    stray = if name.is_empty() {
      "Column {at + 1} has no heading"
    } else {
      "The column “{name}” isn't known"
    }

    fail Unreadable {
      reason: "{stray}, and there's none called “{missing}”. Rename it, or add an empty “{missing}” column.",
    }
  }
}

fn read_entry(reader: csv.Reader) -> Entry {
  Entry {
    name: cell(reader, "name"),
    source: cell(reader, "source"),
    interval: cell(reader, "interval"),
    start: without_seconds(cell(reader, "start")),
    duration: cell(reader, "duration"),
    limit: cell(reader, "limit"),
    volunteer: cell(reader, "volunteer"),
    is_locked: read_lock(reader),
    allowance: cell(reader, "late"),
  }
}

// A word that isn't known is refused, since guessing wrong would unlock a schedule.
fn read_lock(reader: csv.Reader) -> Bool {
  match cell(reader, "locked").trim().lower_ascii() {
    "yes" | "true" => true
    "no" | "false" | "" => false
    else => fail Unreadable { reason: "Line {reader.line}: “locked” has to be yes, no or blank." }
  }
}

// A spreadsheet may save 04:35 as 04:35:00.
fn without_seconds(time: Str) -> Text {
  if time.split(':').list().size == 3 { time.strip_suffix(":00") else time } else { time }
}

fn cell(reader: csv.Reader, column: Str) -> Text {
  csv.unescape_formula(reader.get(column) else "")
}
