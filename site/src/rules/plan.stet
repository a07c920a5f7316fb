// What a suggestion may do. The search only proposes, and nothing is shown unless it's a Plan.
import ./clock { TimeOfDay, day }
import ./connections { is_over_limit, keeps_limits, load }
import ./network { Mirror, Network }
import ./route

pub type Plan {
  pub readonly before: Network,
  pub readonly after: Network,
  pub readonly may_change_sources: Bool,
}
  claim changes_only_what_it_may(@before, @after)
  claim @may_change_sources or keeps_sources(@before, @after)
  claim finds_free_connections(@before, @after)
  claim if keeps_limits(@before) { slows_no_mirror(@before, @after) }
  claim slows_no_mirror(@before, @after) or eases_an_overload(@before, @after)

// A locked mirror stays just as it is. Of any other, only the source and the start may change.
spec fn changes_only_what_it_may(before: Network, after: Network) -> Bool {
  after.origin == before.origin
    and after.mirrors.size == before.mirrors.size
    and every i, was in before.mirrors {
      now = after.mirrors[i]
      if was.is_locked {
        now == was
      } else {
        now.name == was.name
          and now.volunteer == was.volunteer
          and now.limit == was.limit
          and not now.is_locked
          and now.schedule.interval == was.schedule.interval
          and now.schedule.duration == was.schedule.duration
      }
    }
}

spec fn keeps_sources(before: Network, after: Network) -> Bool {
  every i, now in after.mirrors { now.source == before.mirrors[i].source }
}

// Whenever a mirror that was changed is copying, its source is within its limit.
spec fn finds_free_connections(before: Network, after: Network) -> Bool {
  every i, now in after.mirrors {
    now == before.mirrors[i] or every minute in 0..day {
      if now.schedule.is_copying(minute) { not is_over_limit(after, now.source, minute) }
    }
  }
}

spec fn slows_no_mirror(before: Network, after: Network) -> Bool {
  every i, now in after.mirrors {
    route.delays(after.route_to(now)).worst.delay
      <= route.delays(before.route_to(before.mirrors[i])).worst.delay
  }
}

// At some minute when a host was over its limit, it now has fewer connections.
pub spec fn eases_an_overload(before: Network, after: Network) -> Bool {
  any host in before.hosts() {
    any minute in 0..day {
      is_over_limit(before, host, minute) and load(after, host, minute) < load(before, host, minute)
    }
  }
}

pub fn Plan.checked(before: Network, after: Network, may_change_sources: Bool) -> Plan? {
  claim (result is not none)
    == (changes_only_what_it_may(before, after)
      and (may_change_sources or keeps_sources(before, after))
      and finds_free_connections(before, after)
      and (slows_no_mirror(before, after) or eases_an_overload(before, after)))
  claim if result is some(plan) {
    plan.before == before and plan.after == after and plan.may_change_sources == may_change_sources
  }

  if after.origin != before.origin or after.mirrors.size != before.mirrors.size { return none }
  for i, was in before.mirrors {
    now = after.mirrors[i]
    if now.source != was.source and not may_change_sources { return none }
    if now != was and not (may_become(was, now) and has_connection(after, now)) { return none }
  }

  if slows_a_mirror(before, after) and not before.hosts().any(it => is_eased(before, after, it)) {
    return none
  }

  Plan { before, after, may_change_sources }
}

fn may_become(was: Mirror, now: Mirror) -> Bool {
  moved = Mirror { ..was, source: now.source, schedule: was.schedule.through(now.schedule.start) }
  not was.is_locked and now == moved
}

fn has_connection(network: Network, mirror: Mirror) -> Bool {
  claim result == every minute in 0..day {
    if mirror.schedule.is_copying(minute) { not is_over_limit(network, mirror.source, minute) }
  }

  limit = network.limit_of(mirror.source) else return true
  for minute, count in connections.daily_load(network, mirror.source) {
    if count > limit and mirror.schedule.is_copying(minute) { return false }
  }

  true
}

fn is_eased(before: Network, after: Network, host: Str) -> Bool {
  claim result == any minute in 0..day {
    is_over_limit(before, host, minute) and load(after, host, minute) < load(before, host, minute)
  }

  limit = before.limit_of(host) else return false
  now = connections.daily_load(after, host)
  for minute, was in connections.daily_load(before, host) {
    if was > limit and now[minute] < was { return true }
  }

  false
}

fn slows_a_mirror(before: Network, after: Network) -> Bool {
  require after.mirrors.size == before.mirrors.size
  claim result == not slows_no_mirror(before, after)

  for i, now in after.mirrors {
    was = route.delays(before.route_to(before.mirrors[i]))
    if route.delays(after.route_to(now)).worst.delay > was.worst.delay { return true }
  }

  false
}

// The harm to avoid is a refused connection. No plan takes a host over its limit, or further over.
pub proof fn never_adds_to_an_overload(plan: Plan, host: Str, minute: TimeOfDay) {
  claim if is_over_limit(plan.after, host, minute) {
    load(plan.after, host, minute) <= load(plan.before, host, minute)
  }
}
