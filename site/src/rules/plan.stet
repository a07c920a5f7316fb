// What a suggestion may do. The search only proposes, and nothing is shown unless it's a Plan.
// Delays and connections are judged with every copy at its longest.
//
// Each rule is a spec function, which never runs. `check_RULE` works out the rule of that name, and
// is proved to agree with it.
import ./clock { TimeOfDay, day }
import ./connections { is_over_limit, keeps_limits, load, may_be_copying }
import ./network { Mirror, Network }
import ./route

pub type Plan {
  pub readonly before: Network,
  pub readonly after: Network,
  pub readonly may_change_sources: Bool,
}
  claim changes_only_what_it_may(@before, @after)
  claim @may_change_sources or keeps_sources(@before, @after)
  claim finds_free_connections(@before, @after)
  claim if keeps_limits(@before) { slows_no_mirror(@before, @after) }
  claim slows_no_mirror(@before, @after) or eases_an_overload(@before, @after)
  claim slows_only_the_displaced(@before, @after)

// A locked mirror stays just as it is. Of any other, only the source and the start may change.
spec fn changes_only_what_it_may(before: Network, after: Network) -> Bool {
  after.origin == before.origin
    and after.mirrors.size == before.mirrors.size
    and every i, was in before.mirrors {
      now = after.mirrors[i]
      if was.is_locked {
        now == was
      } else {
        now.name == was.name
          and now.volunteer == was.volunteer
          and now.limit == was.limit
          and now.allowance == was.allowance
          and not now.is_locked
          and now.schedule.interval == was.schedule.interval
          and now.schedule.duration == was.schedule.duration
      }
    }
}

spec fn keeps_sources(before: Network, after: Network) -> Bool {
  every i, now in after.mirrors { now.source == before.mirrors[i].source }
}

spec fn finds_free_connections(before: Network, after: Network) -> Bool {
  every i, now in after.mirrors { now == before.mirrors[i] or has_connection(after, now) }
}

// Whenever the mirror is copying, its source is within its limit.
spec fn has_connection(network: Network, mirror: Mirror) -> Bool {
  every minute in 0..day {
    if may_be_copying(network, mirror, minute) { not is_over_limit(network, mirror.source, minute) }
  }
}

pub spec fn is_slowed(before: Network, after: Network, i: Int) -> Bool {
  route.delays(after.route_to(after.mirrors[i], :late)).worst.delay
    > route.delays(before.route_to(before.mirrors[i], :late)).worst.delay
}

spec fn slows_no_mirror(before: Network, after: Network) -> Bool {
  every i in 0..after.mirrors.size { not is_slowed(before, after, i) }
}

spec fn slows_only_the_displaced(before: Network, after: Network) -> Bool {
  every i in 0..after.mirrors.size {
    if is_slowed(before, after, i) { is_displaced(before, after, before.mirrors[i]) }
  }
}

// The mirror can't have its old route back, since it or one that was above it has lost its place.
pub spec fn is_displaced(before: Network, after: Network, mirror: Mirror) -> Bool {
  opaque
  any was in before.line_to(mirror) { has_lost_its_place(after, was) }
}

// The mirror was changed, and other mirrors fill its old source during one of its old copies.
pub spec fn has_lost_its_place(after: Network, was: Mirror) -> Bool {
  limit = after.limit_of(was.source) else return false
  not after.mirrors.has(was) and any minute in 0..day {
    may_be_copying(after, was, minute)
      and limit <= after.mirrors.count(
        it => it.name != was.name and it.source == was.source and may_be_copying(after, it, minute)
      )
  }
}

pub spec fn eases_an_overload(before: Network, after: Network) -> Bool {
  any host in before.hosts() { is_eased(before, after, host) }
}

// At some minute when the host was over its limit, it now has fewer connections.
pub spec fn is_eased(before: Network, after: Network, host: Str) -> Bool {
  any minute in 0..day {
    is_over_limit(before, host, minute) and load(after, host, minute) < load(before, host, minute)
  }
}

pub fn Plan.checked(before: Network, after: Network, may_change_sources: Bool) -> Plan? {
  claim (result is not none)
    == (changes_only_what_it_may(before, after)
      and (may_change_sources or keeps_sources(before, after))
      and finds_free_connections(before, after)
      and (slows_no_mirror(before, after) or eases_an_overload(before, after))
      and slows_only_the_displaced(before, after))
  claim if result is some(plan) {
    plan.before == before and plan.after == after and plan.may_change_sources == may_change_sources
  }

  if after.origin != before.origin or after.mirrors.size != before.mirrors.size { return none }
  for i, was in before.mirrors {
    now = after.mirrors[i]
    if now.source != was.source and not may_change_sources { return none }
    if now != was and not (may_become(was, now) and check_has_connection(after, now)) {
      return none
    }
  }

  slowed = slowed_positions(before, after)
  for i in slowed {
    if not check_is_displaced(before, after, before.mirrors[i]) { return none }
  }

  if not slowed.is_empty() and not check_eases_an_overload(before, after) { return none }

  prove if keeps_limits(before) { not eases_an_overload(before, after) }
  Plan { before, after, may_change_sources }
}

// One changed mirror's part of `changes_only_what_it_may`.
fn may_become(was: Mirror, now: Mirror) -> Bool {
  moved = Mirror { ..was, source: now.source, schedule: was.schedule.through(now.schedule.start) }
  not was.is_locked and now == moved
}

fn check_has_connection(network: Network, mirror: Mirror) -> Bool {
  claim result == has_connection(network, mirror)

  limit = network.limit_of(mirror.source) else return true
  for minute, count in connections.daily_load(network, mirror.source) {
    if count > limit and may_be_copying(network, mirror, minute) { return false }
  }

  true
}

fn check_is_displaced(before: Network, after: Network, mirror: Mirror) -> Bool {
  claim result == is_displaced(before, after, mirror)

  before.line_to(mirror).any(it => check_has_lost_its_place(after, it))
}

pub fn check_has_lost_its_place(after: Network, was: Mirror) -> Bool {
  claim result == has_lost_its_place(after, was)

  limit = after.limit_of(was.source) else return false
  if after.mirrors.has(was) { return false }
  others = after.mirrors.filter(it => it.name != was.name and it.source == was.source)
  for minute in 0..day {
    if may_be_copying(after, was, minute)
        and others.count(it => may_be_copying(after, it, minute)) >= limit {
      return true
    }
  }

  false
}

pub fn check_eases_an_overload(before: Network, after: Network) -> Bool {
  claim result == eases_an_overload(before, after)

  before.hosts().any(it => check_is_eased(before, after, it))
}

pub fn check_is_eased(before: Network, after: Network, host: Str) -> Bool {
  claim result == is_eased(before, after, host)

  limit = before.limit_of(host) else return false
  now = connections.daily_load(after, host)
  for minute, was in connections.daily_load(before, host) {
    if was > limit and now[minute] < was { return true }
  }

  false
}

// The positions of the mirrors for which `is_slowed` holds.
pub fn slowed_positions(before: Network, after: Network) -> List<Int> {
  require after.mirrors.size == before.mirrors.size
  claim every i in result { 0 <= i < after.mirrors.size and is_slowed(before, after, i) }
  claim every i in 0..after.mirrors.size {
    if is_slowed(before, after, i) { result.has(i) }
  }

  var slowed = List<Int>()
  for i, now in after.mirrors {
    (old_route, new_route) = (before.route_to(before.mirrors[i], :late), after.route_to(now, :late))
    if new_route == old_route { continue }
    if route.delays(new_route).worst.delay > route.delays(old_route).worst.delay { slowed.push(i) }
  }

  slowed
}

// The harm to avoid is a refused connection. No plan takes a host over its limit, or further over.
pub proof fn never_adds_to_an_overload(plan: Plan, host: Str, minute: TimeOfDay) {
  claim if is_over_limit(plan.after, host, minute) {
    load(plan.after, host, minute) <= load(plan.before, host, minute)
  }
}
