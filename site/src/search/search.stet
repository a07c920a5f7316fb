// Looks for better starts and sources. It lifts a few mirrors out, puts each back in its best
// place, and keeps the result if that's better. So it finds good plans, but not always the best.
import ../rules/network { Mirror, Network }
import ../rules/plan { Plan }
import ./draft { Draft }
import ./goal { Goal, Options }
import ./placing

const most_rounds = 6
const most_rivals = 4
const most_followers = 10

// The work comes in small steps, so that the page can stay responsive.
pub type Search {
  network: Network,
  goal: Goal,
  draft: Draft,
  // The mirrors that this round has yet to visit, with the next one last.
  waiting: List<Int> = [],
  round: Int = 0,
  has_improved: Bool = true,
}

pub fn Search.new(network: Network, options: Options) -> Search {
  claim result.network == network and result.goal.options == options

  Search { network, goal: Goal(network, options), draft: Draft(network) }
}

// Tries to improve one mirror's place. Returns false once there's nothing more to try.
pub fn Search.step(edit self) -> Bool {
  claim @network == old @network and @goal.options == old @goal.options

  if @waiting.is_empty() and @has_improved and @round < most_rounds {
    @waiting = @draft.under(draft.origin).filter(it => @goal.may_move(it)).reversed()
    @round += 1
    @has_improved = false
  }

  mirror = @waiting.pop() else return false
  @try_moving([mirror])
  if not @draft.hosts[mirror].fed.is_empty() { @try_moving(@with_followers([mirror])) }
  for rival in @rivals(mirror) { @try_moving(@with_followers([mirror, rival])) }
  true
}

pub fn Search.plan(self) -> Plan {
  claim result.before == @network
  claim result.may_change_sources == @goal.options.may_change_sources

  names = @network.hosts()
  mirrors = List.filled_by(@network.mirrors.size, at => {
    (was, place) = (@network.mirrors[at], @draft.place_of(at + 1))
    schedule = was.schedule.through(place.schedule.start)
    Mirror { ..was, source: names[place.source], schedule }
  })

  after = Network(@network.origin, mirrors) catch _ { panic("the search made a loop") }
  Plan.checked(@network, after, @goal.options.may_change_sources)
    else panic("the search broke a rule")
}

// A mirror is only ever put where there's a free connection. So if one of these was crowded, the
// move eases an overload, which matters more than any delay.
fn Search.try_moving(edit self, mirrors: [Int]) {
  var candidate = copy @draft
  for mirror in mirrors { candidate.lift(mirror) }
  for at, mirror in mirrors {
    weight = 1 + mirrors[at + 1..].count(it => @draft.above(it).has(mirror))
    candidate.put(mirror, placing.best_place(@goal, candidate, mirror, weight) else return)
  }

  cost = @goal.total_cost(@draft)
  eases_overload = mirrors.any(it => @draft.is_crowded(it))
  if not eases_overload and @goal.total_cost(candidate) >= cost { return }
  @give_routes_back(edit candidate)
  if eases_overload or @goal.total_cost(candidate) < cost {
    @draft = candidate
    @has_improved = true
  }
}

// A mirror may only be slowed if it can't have its old route back. Each pass leaves fewer mirrors
// changed, so this ends.
fn Search.give_routes_back(self, edit candidate: Draft) {
  while @route_to_give_back(candidate) is some(moved) {
    for mirror in moved { candidate.lift(mirror) }
    for mirror in moved { candidate.put(mirror, @goal.today.place_of(mirror)) }
  }
}

// The mirrors to move back, for the first slowed mirror whose old route is still free.
fn Search.route_to_give_back(self, candidate: Draft) -> List<Int>? {
  for mirror, host in candidate.hosts {
    if host.worst <= @goal.today.hosts[mirror].worst { continue }
    if candidate.free_route_back(mirror, @goal.today) is some(moved) { return moved }
  }

  none
}

// Moving a mirror may only pay if those under it move too. A crowded one is left out, since it may
// have nowhere to go, which would spoil the whole move.
fn Search.with_followers(self, leaders: [Int]) -> List<Int> {
  var group: List<Int> = copy leaders
  for leader in leaders {
    free = @draft.under(leader).filter(it => @goal.may_move(it) and not group.has(it))
    group.extend(free[..min(free.size, most_followers)].filter(it => not @draft.is_crowded(it)))
  }

  group
}

// A few mirrors that hold connections which this one could use. Each round takes different ones.
fn Search.rivals(self, mirror: Int) -> List<Int> {
  above = @draft.above(mirror)
  sources = if @goal.options.may_change_sources { above[..] } else { above[..1] }
  limited = sources.filter(it => @draft.hosts[it].limit is not none)
  all = limited
    .flat_map(it => @draft.hosts[it].fed)
    .filter(it => it != mirror and @goal.may_move(it))
  List.filled_by(min(all.size, most_rivals), i => all[((@round - 1) * most_rivals + i) % all.size])
}
