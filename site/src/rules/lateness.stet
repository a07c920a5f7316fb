// The page only works out two cases: every copy on time, and every copy at its longest. These
// proofs show that those cover every mix of late and punctual copies.
//
// `takes(mirror, begin)` is how long the mirror's copy that begins at that minute really takes.
import ./clock { TimeOfDay }
import ./connections { is_over_limit, load, may_be_copying }
import ./network { Mirror, Network }
import ./plan { Plan }
import ./report { Standing }
import ./route { arrival }
import ./schedule { Schedule }

// This goes by the tree's and the mirrors' own fields, and not by the functions that combine them.
spec fn keeps_allowances(network: Network, takes: fn(Mirror, Int) -> Int) -> Bool {
  every mirror in network.mirrors {
    allowance = mirror.allowance else network.origin.allowance
    every begin: Int {
      mirror.schedule.duration <= takes(mirror, begin) <= mirror.schedule.duration + allowance
        and takes(mirror, begin) <= mirror.schedule.interval
    }
  }
}

// The copying rule, as in `route.has_release`, but with each copy taking its own time.
spec fn has_release(
  line: [Mirror],
  takes: fn(Mirror, Int) -> Int,
  release: Int,
  minute: Int,
) -> Bool {
  last = line.last() else return minute >= release
  any begin: Int {
    last.schedule.begins_at(begin)
      and begin + takes(last, begin) <= minute
      and has_release(line[..line.size - 1], takes, release, begin)
  }
}

// Whichever copies run late, no release takes longer than a mirror's worst delay, or less than its
// best. `report.standings` and `changes.outcomes` claim that all their standings are exact.
pub proof fn delays_cover_any_lateness(
  network: Network,
  standing: Standing,
  takes: fn(Mirror, Int) -> Int,
  release: Int,
  minute: Int,
) {
  require standing.is_exact(network) and keeps_allowances(network, takes)
  require Int.min_value() <= release <= Int.max_value() and minute <= Int.max_value()

  spec mirror = standing.mirror
  spec line = network.line_to(mirror)
  spec delays = standing.delays
  claim if minute >= release + delays.worst.delay { has_release(line, takes, release, minute) }
  claim if minute < release + delays.best.delay { not has_release(line, takes, release, minute) }

  arrives_by_the_slowest(line, takes, network.route_to(mirror, :late), release, minute)
  waits_for_the_quickest(line, takes, network.route_to(mirror, :on_time), release, minute)
}

spec fn begin_together(a: Schedule, b: Schedule) -> Bool {
  a.interval == b.interval and a.start == b.start
}

proof fn never_early(schedules: [Schedule], release: Int) {
  claim arrival(schedules, release) >= release

  if not schedules.is_empty() { never_early(schedules[..schedules.size - 1], release) }
}

proof fn arrives_by_the_slowest(
  line: [Mirror],
  takes: fn(Mirror, Int) -> Int,
  slowest: [Schedule],
  release: Int,
  minute: Int,
) {
  require slowest.size == line.size
  require Int.min_value() <= release and minute <= Int.max_value()
  require every i, mirror in line {
    begin_together(mirror.schedule, slowest[i])
      and every begin: Int { takes(mirror, begin) <= slowest[i].duration }
  }

  claim if minute >= arrival(slowest, release) { has_release(line, takes, release, minute) }

  last = slowest.last() else return
  above = line.size - 1
  ready = arrival(slowest[..above], release)
  began = ready + (last.start - ready).floor_mod(last.interval)
  if minute < arrival(slowest, release) { return }
  never_early(slowest[..above], release)
  arrives_by_the_slowest(line[..above], takes, slowest[..above], release, began)
}

proof fn waits_for_the_quickest(
  line: [Mirror],
  takes: fn(Mirror, Int) -> Int,
  quickest: [Schedule],
  release: Int,
  minute: Int,
) {
  require quickest.size == line.size
  require every i, mirror in line {
    begin_together(mirror.schedule, quickest[i])
      and every begin: Int { takes(mirror, begin) >= quickest[i].duration }
  }

  claim if has_release(line, takes, release, minute) { minute >= arrival(quickest, release) }

  if line.is_empty() { return }
  above = line.size - 1
  prove every begin: Int {
    if has_release(line[..above], takes, release, begin) {
      begin >= arrival(quickest[..above], release)
    }
  } by {
    waits_for_the_quickest(line[..above], takes, quickest[..above], release, begin)
  }
}

spec fn is_copying(mirror: Mirror, takes: fn(Mirror, Int) -> Int, minute: Int) -> Bool {
  any begin: Int {
    mirror.schedule.begins_at(begin) and begin <= minute < begin + takes(mirror, begin)
  }
}

spec fn real_load(network: Network, takes: fn(Mirror, Int) -> Int, host: Str, minute: Int) -> Int {
  network.mirrors.count(it => it.source == host and is_copying(it, takes, minute))
}

// However late copies run, no plan takes a host over its limit, or further over.
pub proof fn plans_cover_any_lateness(
  plan: Plan,
  takes: fn(Mirror, Int) -> Int,
  host: Str,
  minute: TimeOfDay,
) {
  require keeps_allowances(plan.after, takes)

  spec now = real_load(plan.after, takes, host, minute)
  claim if plan.after.limit_of(host) is some(limit) and now > limit {
    now <= real_load(plan.before, takes, host, minute)
  }

  prove every mirror in plan.after.mirrors {
    if is_copying(mirror, takes, minute) { may_be_copying(plan.after, mirror, minute) }
  }

  if not is_over_limit(plan.after, host, minute) { return }

  // A changed mirror has a free connection even at its longest, so only unchanged ones are copying.
  prove every i, mirror in plan.after.mirrors {
    if mirror.source == host and is_copying(mirror, takes, minute) {
      mirror == plan.before.mirrors[i]
    }
  }
}
