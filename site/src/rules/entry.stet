// A host as someone has typed it, in the form or in a row of a spreadsheet.
import unicode
import ./clock
import ./network { Limit, Mirror, Name, Origin }
import ./schedule { Allowance, Interval, Schedule }

pub data Entry {
  name: Text = "",
  source: Text = "",
  interval: Text = "",
  start: Text = "",
  duration: Text = "",
  limit: Text = "",
  volunteer: Text = "",
  is_locked: Bool = false,
  allowance: Text = "",
}

pub table Mistake | message: Str {
  name            | "Give it a name."
  source          | "Say which server it copies from."
  origin_schedule | "A mirror needs a source, and the origin has no schedule. Fill in the source, or clear the interval, start and duration."
  interval        | "The interval has to be a number of minutes that divides a day, such as 30, 240 or 1440."
  start           | "The starting time has to be a time of day, such as 04:35."
  duration        | "A copy has to take a whole number of minutes, from 1 up."
  overlap         | "A copy can't take longer than the interval, or the next would begin before it ends."
  limit           | "The connection limit has to be a whole number from 0 up, or blank for no limit."
  allowance       | "The allowance for late copies has to be a whole number of minutes, from 0 to 1440."
  late_overlap    | "With that allowance, a late copy could outlast the interval. Shorten the copy or the allowance."
}

pub fn from_origin(origin: Origin) -> Entry {
  Entry { name: origin.name, limit: number_or_blank(origin.limit), allowance: "{origin.allowance}" }
}

pub fn from_mirror(mirror: Mirror) -> Entry {
  Entry {
    name: mirror.name,
    source: mirror.source,
    interval: "{mirror.schedule.interval}",
    start: clock.face(mirror.schedule.start),
    duration: "{mirror.schedule.duration}",
    limit: number_or_blank(mirror.limit),
    volunteer: mirror.volunteer,
    is_locked: mirror.is_locked,
    allowance: number_or_blank(mirror.allowance),
  }
}

// The host has gone from `was` to `now` while this was being typed. What was typed stays, and the
// other fields follow the host.
pub fn Entry.following(self, was: Entry, now: Entry) -> Entry {
  claim if self == was { result == now }
  claim if now == was { result == self }

  Entry {
    name: follow(@name, was.name, now.name),
    source: follow(@source, was.source, now.source),
    interval: follow(@interval, was.interval, now.interval),
    start: follow(@start, was.start, now.start),
    duration: follow(@duration, was.duration, now.duration),
    limit: follow(@limit, was.limit, now.limit),
    volunteer: follow(@volunteer, was.volunteer, now.volunteer),
    is_locked: follow(@is_locked, was.is_locked, now.is_locked),
    allowance: follow(@allowance, was.allowance, now.allowance),
  }
}

fn follow<T: Equal + Copy>(typed: T, was: T, now: T) -> T {
  if typed == was { now } else { typed }
}

pub fn Entry.has_schedule(self) -> Bool {
  not unicode.trim("{@interval}{@start}{@duration}").is_empty()
}

pub fn Entry.to_origin(self) -> Origin {
  if @has_schedule() { fail Mistake.origin_schedule }
  Origin {
    name: read_name(@name) else fail Mistake.name,
    limit: read_limit(@limit),
    allowance: read_tree_allowance(@allowance),
  }
}

pub fn Entry.to_mirror(self) -> Mirror {
  name = read_name(@name) else fail Mistake.name
  source = read_name(@source) else fail Mistake.source
  schedule = @to_schedule()
  allowance = read_allowance(@allowance)
  if allowance is some(own) and schedule.duration + own > schedule.interval {
    fail Mistake.late_overlap
  }

  Mirror {
    name,
    source,
    schedule,
    limit: read_limit(@limit),
    volunteer: one_line(@volunteer),
    is_locked: @is_locked,
    allowance,
  }
}

// The starting time may be that of any copy in the day.
pub fn Entry.to_schedule(self) -> Schedule {
  interval = Interval.of(@interval.trim().to_int() else 0) else fail Mistake.interval
  start = clock.read(@start) else fail Mistake.start
  duration = @duration.trim().to_int() else fail Mistake.duration
  if duration < 1 { fail Mistake.duration }
  if duration > interval { fail Mistake.overlap }
  Schedule { interval, start: start % interval, duration }
}

fn one_line(text: Str) -> Text { unicode.trim(text).words().list().join(" ") }

fn read_name(text: Str) -> Name? { Name.of(one_line(text)) }

fn read_limit(text: Str) -> Limit? {
  if text.is_blank() { return none }
  Limit.of(text.trim().to_int() else fail Mistake.limit) else fail Mistake.limit
}

pub fn read_tree_allowance(text: Str) -> Allowance { read_allowance(text) else 0 }

fn read_allowance(text: Str) -> Allowance? {
  if text.is_blank() { return none }
  Allowance.of(text.trim().to_int() else fail Mistake.allowance) else fail Mistake.allowance
}

fn number_or_blank(optional: Int?) -> Text {
  if optional is some(number) { "{number}" } else { "" }
}
