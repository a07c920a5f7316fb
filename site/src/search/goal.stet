// What the search is aiming for.
import ../rules/network { Network }
import ./draft { Draft, Place }

// Each change is a favor to ask, so it has a price, in seconds of delay that it has to save.
pub table Effort | label: Str     | hint: Str                            | price: Int {
  few            | "Few changes"  | "Ask only for what saves hours"      | 120 * 60
  balanced       | "Balanced"     | "Leave out changes that save little" | 15 * 60
  all_out        | "Every minute" | "Ask for anything that helps"        | 1
}

pub data Options { effort: Effort = :balanced, may_change_sources: Bool = true }

// `harm` is how many minutes longer than today the worst delays are. It outweighs any `seconds`.
pub data Cost { harm: Int = 0, seconds: Int = 0 }
pub Cost is Ordered

pub fn Cost.plus(self, other: Cost) -> Cost {
  Cost { harm: @harm + other.harm, seconds: @seconds + other.seconds }
}

pub type Goal { pub readonly today: Draft, pub readonly options: Options, locked: List<Bool> }

pub fn Goal.new(network: Network, options: Options) -> Goal {
  Goal { today: Draft(network), options, locked: [true] + network.mirrors.map(it => it.is_locked) }
}

pub fn Goal.may_move(self, host: Int) -> Bool { not @locked[host] }

pub fn Goal.delay_cost(self, mirror: Int, worst: Int) -> Cost {
  Cost { harm: max(0, worst - @today.hosts[mirror].worst), seconds: worst * 60 }
}

// A new source is more to ask than a new starting time.
pub fn Goal.change_cost(self, mirror: Int, place: Place) -> Cost {
  home = @today.place_of(mirror)
  favors = if place.source != home.source { 2 } else if place != home { 1 } else { 0 }
  Cost { seconds: favors * @options.effort.price }
}

pub fn Goal.total_cost(self, draft: Draft) -> Cost {
  var total = Cost {}
  for mirror, host in draft.hosts {
    place = host.place else continue
    total = total.plus(@delay_cost(mirror, host.worst)).plus(@change_cost(mirror, place))
  }

  total
}
