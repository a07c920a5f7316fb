// Inputs for the tests. The random ones are repeatable from a seed.
import random
import ../search/goal { Options }
import ../search/search { Search }
import ./clock { day }
import ./network { Limit, Mirror, Name, Network, Origin }
import ./plan { Plan }
import ./schedule { Allowance, Interval, Schedule }

const intervals: List<Interval> = [15, 45, 60, 90, 120, 180, 240, 360, 480, 720, 1440]

fn any_schedule(edit rng: random.Rng) -> Schedule {
  interval = intervals[rng.below(intervals.size)]
  longest = if rng.below(8) == 0 { interval } else { interval / 4 }
  Schedule { interval, start: rng.below(interval), duration: 1 + rng.below(longest) }
}

pub fn route(seed: u16) -> List<Schedule> {
  var rng = random.new(seed), schedules = List<Schedule>()
  for _ in 0..1 + rng.below(4) { schedules.push(any_schedule(edit rng)) }
  schedules
}

// Unlike `route`, this has every interval that's allowed, down to a minute.
pub fn odd_route(seed: u16) -> List<Schedule> { odd_network(seed).mirrors.map(it => it.schedule) }

pub fn mirror(
  name: Name,
  source: Name,
  interval: Interval = 60,
  start: Int = 0,
  duration: Int = 10,
) -> Mirror {
  Mirror { name, source, schedule: Schedule { interval, start, duration } }
}

pub fn under_top(mirrors: List<Mirror>, limit: Limit? = none, allowance: Allowance = 0) -> Network {
  Network(Origin { name: "top", limit, allowance }, mirrors)
}

// A plan between two trees under "top", which has that limit and allowance in both.
pub fn plan_by_hand(
  before: List<Mirror>,
  after: List<Mirror>,
  limit: Limit? = none,
  allowance: Allowance = 0,
  may_change_sources: Bool = true,
) -> Plan {
  Plan.checked(
    under_top(before, limit: limit, allowance: allowance),
    under_top(after, limit: limit, allowance: allowance),
    may_change_sources,
  ) else panic("the plan is refused")
}

pub fn finished_search(today: Network, options: Options = Options {}) -> Search {
  var searcher = Search(today, options)
  while searcher.step() {}
  searcher
}

pub fn suggest(today: Network, options: Options = Options {}) -> Plan {
  finished_search(today, options: options).plan()
}

// Unlike `network`, this has every interval that's allowed, and hosts that may feed none.
pub fn odd_network(seed: u16) -> Network {
  var rng = random.new(seed)
  usual = network(seed, most_mirrors: 5)
  Network(usual.origin, usual.mirrors.map(it => {
    interval = all_intervals()[rng.below(all_intervals().size)]
    duration = 1 + rng.below(1 + rng.below(interval))
    Mirror {
      ..it,
      schedule: Schedule { interval, start: rng.below(interval), duration },
      limit: if rng.below(5) == 0 { 0 } else { it.limit },
    }
  }))
}

pub fn all_intervals() -> List<Interval> {
  List.filled_by(day, i => i + 1).filter_map(it => Interval.of(it))
}

fn any_limit(edit rng: random.Rng) -> Limit? {
  if rng.below(4) == 0 { none } else { 1 + rng.below(3) }
}

// The mirrors are listed in no order, some are locked, and some hosts may be over their limits.
pub fn network(seed: u16, most_mirrors: Int = 7) -> Network {
  var rng = random.new(seed), mirrors = List<Mirror>()
  for number in 1..=1 + rng.below(most_mirrors) {
    mirrors.push(Mirror {
      name: "m{number}",
      source: "m{rng.below(number)}",
      schedule: any_schedule(edit rng),
      limit: any_limit(edit rng),
      volunteer: "v{rng.below(3)}",
      is_locked: rng.below(4) == 0,
    })
  }

  rng.shuffle(edit mirrors)
  Network(Origin { name: "m0", limit: any_limit(edit rng) }, mirrors)
}

// The same tree with allowances. Some mirrors have their own, and some cut the tree's short.
pub fn with_allowances(punctual: Network, seed: u16) -> Network {
  var rng = random.new(seed)
  allowance: Allowance = rng.below(if rng.below(8) == 0 { day + 1 } else { 20 })
  Network(Origin { ..punctual.origin, allowance }, punctual.mirrors.map(it => {
    room = it.schedule.interval - it.schedule.duration
    if rng.below(3) == 0 { Mirror { ..it, allowance: rng.below(1 + min(room, 30)) } } else { it }
  }))
}

pub fn late_network(seed: u16) -> Network {
  with_allowances(if seed % 4 == 0 { odd_network(seed) } else { network(seed) }, seed)
}

// A tree with one connection at each host, beside a branch whose overload a plan can always clear.
pub fn beside_an_overload(seed: u16) -> Network {
  lab = Mirror { ..mirror("lab", "m0", interval: day, start: 1430), limit: 1, is_locked: true }
  x = Mirror { ..mirror("x", "lab", interval: day), limit: 0, is_locked: true }
  narrow = network(seed).mirrors.map(it => Mirror { ..it, limit: 1 })
  Network(
    Origin { name: "m0", limit: 1 },
    narrow + [lab, x, Mirror { ..x, name: "y", is_locked: false }],
  )
}
