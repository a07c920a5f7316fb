// Where things go on the timeline, which has a lane for each mirror.
import ./clock { day, hour }
import ./report { Stop }
import ./schedule { Interval, Schedule }

const tick_steps: List<Int> = [
  5,
  10,
  15,
  30,
  hour,
  2 * hour,
  3 * hour,
  4 * hour,
  6 * hour,
  12 * hour,
  day,
]

const most_ticks = 9

// More copies than this can't be told apart in one lane.
const most_copies = 150

// A stretch of time, from `from` until just before `to`.
pub data Stretch { from: Int, to: Int }

pub fn Stretch.minutes(self) -> Int { @to - @from }

// What to show of a release that takes up to `longest` to arrive. There's room before it for the
// copies that just missed it, and room after for the last label.
pub fn window(release: Int, longest: Int) -> Stretch {
  reach = max(longest, 30)
  Stretch { from: release - reach / 12, to: release + reach + reach / 8 }
}

// How far across the window a minute is.
pub fn Stretch.percent(self, minute: Int) -> F64 { F64(minute - @from) * 100.0 / F64(@minutes()) }

// The round times to label.
pub fn Stretch.ticks(self) -> List<Int> {
  step = tick_steps.first_where(it => @minutes() <= it * most_ticks)
    else day * @minutes().ceil_div(day * most_ticks)
  var ticks = List<Int>()
  for minute in @from.ceil_div(step) * step..@to by step { ticks.push(minute) }
  ticks
}

// What to call the day that begins at this tick, if one does. Days count from the release's.
pub fn new_day(tick: Int) -> Text? {
  if tick % day != 0 { return none }
  days = tick / day
  if days == 0 { return "Release day" }
  "{if days > 0 { "+" } else { "−" }}{days.abs().with_noun("day", "days")}"
}

// The copies that show in the window, or one long band if there are too many to draw.
pub fn Stretch.copies(self, schedule: Schedule) -> List<Stretch> {
  if @is_band(schedule) { return [self] }
  starts = schedule.starts(@from - schedule.duration + 1, @to)
  starts.map(start => Stretch { from: start, to: start + schedule.duration })
}

// The part of each of those copies that comes after its usual duration. A band has none.
pub fn Stretch.late_parts(self, schedule: Schedule, usual_duration: Int) -> List<Stretch> {
  if schedule.duration == usual_duration or @is_band(schedule) { return [] }
  @copies(schedule).map(it => Stretch { ..it, from: it.from + usual_duration })
}

fn Stretch.is_band(self, schedule: Schedule) -> Bool {
  @minutes() > most_copies * schedule.interval
}

// A line runs down from where a host gets the release to each mirror that it feeds.
pub data Lane {
  stop: Stop,
  // When the lines that only pass through this lane do so, on their way to later ones.
  passing: List<Int>,
  has_next_sibling: Bool,
}

// A lane for each stop, by its mirror's name. Siblings are drawn in the order of their stops.
pub fn lanes(origin: Str, stops: [Stop]) -> Map<Text, Lane> {
  claim are_drawn_from(result, stops)

  var found = Map<Text, Lane>()
  add_lanes(edit found, stops, origin, [])
  found
}

// No mirror's lane shows another's stop.
spec fn are_drawn_from(lanes: Map<Text, Lane>, stops: [Stop]) -> Bool {
  every name, lane in lanes { lane.stop.mirror.name == name and stops.has(lane.stop) }
}

fn add_lanes(edit found: Map<Text, Lane>, stops: [Stop], source: Str, passing: [Int]) {
  claim if are_drawn_from(old found, stops) { are_drawn_from(found, stops) }

  siblings = stops.filter(it => it.mirror.source == source)
  for at, stop in siblings {
    has_next_sibling = at + 1 < siblings.size
    found[stop.mirror.name] = Lane { stop, passing, has_next_sibling }
    below: List<Int> = if has_next_sibling { passing + [stop.hop.ready] } else { copy passing }
    add_lanes(edit found, stops, stop.mirror.name, below)
  }
}

// Where a copy that's dragged to `minute` lands. Within `reach` of the moment that its source is
// ready, it lands on exactly that, and otherwise on a round five minutes.
pub fn snap(minute: Int, ready: Int, interval: Interval, reach: Int) -> Int {
  past_ready = (minute - ready).floor_mod(interval)
  if min(past_ready, interval - past_ready) <= reach {
    ready
  } else {
    (minute + 2).floor_div(5) * 5
  }
}
