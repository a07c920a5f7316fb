// The figures that the page shows about a whole network.
import ./network { Mirror, Network }
import ./risk
import ./route { Case, Delays, Hop }
import ./schedule { Pace, Schedule }

// A copy that begins this shortly before its source finishes is worth pointing out.
const near_miss_minutes = 15

// In `delays`, the worst is with every copy at its longest, and the others with every copy on time.
// `spare` is none unless the mirror is at risk.
pub data Standing { mirror: Mirror, delays: Delays, worst_on_time: Case, spare: Int? }

// In this network, each of its cases really happens, and no release does better or worse.
pub spec fn Standing.is_exact(self, network: Network) -> Bool {
  opaque
  route.is_best(network.route_to(@mirror, :on_time), @delays.best)
    and route.is_worst(network.route_to(@mirror, :on_time), @worst_on_time)
    and route.is_worst(network.route_to(@mirror, :late), @delays.worst)
}

pub fn standings(network: Network) -> List<Standing> {
  claim result.size == network.mirrors.size
  claim every i, standing in result {
    standing.mirror == network.mirrors[i] and standing.is_exact(network)
  }

  claim every standing in result {
    standing.delays.worst == route.delays(network.route_to(standing.mirror, :late)).worst
      and standing.delays.average
        == route.delays(network.route_to(standing.mirror, :on_time)).average
  }

  claim every standing in result {
    standing.spare == risk.minutes_to_spare(network, standing.mirror)
  }

  network.mirrors.map(mirror => standing_of(network, mirror))
}

fn standing_of(network: Network, mirror: Mirror) -> Standing {
  claim result.mirror == mirror and result.is_exact(network)
  claim result.delays.worst == route.delays(network.route_to(mirror, :late)).worst
  claim result.delays.average == route.delays(network.route_to(mirror, :on_time)).average
  claim result.spare == risk.minutes_to_spare(network, mirror)

  (quickest, slowest) = (network.route_to(mirror, :on_time), network.route_to(mirror, :late))
  on_time = route.delays(quickest)
  worst = if slowest == quickest { on_time.worst } else { route.delays(slowest).worst }
  spare = risk.minutes_to_spare(network, mirror)
  Standing { mirror, delays: Delays { ..on_time, worst }, worst_on_time: on_time.worst, spare }
}

pub fn stalest(all: [Standing]) -> Standing? {
  claim (result is none) == all.is_empty()
  claim if result is some(found) {
    all.has(found) and all.all(it => it.delays.worst.delay <= found.delays.worst.delay)
  }

  all.max_by(it => it.delays.worst.delay)
}

pub fn longest(all: [Standing]) -> Int {
  claim all.all(it => it.delays.worst.delay <= result)
  claim if all.is_empty() { result == 0 } else { all.any(it => it.delays.worst.delay == result) }

  stalest(all)?.delays.worst.delay else 0
}

// The mean of the mirrors' worst delays, to the nearest minute.
pub fn average_worst(all: [Standing]) -> Int {
  spec total = all.sum(it => it.delays.worst.delay)
  claim if total >= 0 { 2 * (result * all.size - total).abs() <= all.size }

  if all.is_empty() { return 0 }
  (all.sum(it => it.delays.worst.delay) + all.size / 2) / all.size
}

// Where one release meets one mirror. `schedule` is the mirror's at the pace that's being traced.
pub type Stop {
  pub readonly mirror: Mirror,
  pub readonly schedule: Schedule,
  pub readonly hop: Hop,
}
  claim @schedule.interval == @mirror.schedule.interval
    and @schedule.start == @mirror.schedule.start
  claim @hop.follows(@schedule)

pub spec fn Stop.is_arrival(self, network: Network, release: Int, pace: Pace) -> Bool {
  @schedule == network.schedule_of(@mirror, pace)
    and @hop.finished == route.arrival(network.route_to(@mirror, pace), release)
}

// The stops on a release's way to this mirror, whose own comes last.
pub fn journey(network: Network, mirror: Mirror, release: Int, pace: Pace) -> List<Stop> {
  claim result.size == network.line_to(mirror).size
  claim every i, stop in result {
    stop.mirror == network.line_to(mirror)[i]
      and stop.hop.ready == if i == 0 { release } else { result[i - 1].hop.finished }
  }

  claim every stop in result { stop.is_arrival(network, release, pace) }

  line = network.line_to(mirror)
  schedules = network.route_to(mirror, pace)
  hops = route.trace(schedules, release)
  prove every i in 0..line.size {
    hops[i].finished == route.arrival(network.route_to(line[i], pace), release)
  } by {
    network.shares_the_route(mirror, pace, i)
  }

  List.filled_by(line.size, i => Stop { mirror: line[i], schedule: schedules[i], hop: hops[i] })
}

// Every mirror's stop, in the network's order.
pub fn stops(network: Network, release: Int, pace: Pace) -> List<Stop> {
  claim result.size == network.mirrors.size
  claim every i, stop in result {
    stop.mirror == network.mirrors[i] and stop.is_arrival(network, release, pace)
  }

  // No mirror gets a release from a source that doesn't have it yet, or waits on one that does.
  claim every stop in result {
    if stop.mirror.source == network.origin.name { stop.hop.ready == release }
  }

  claim every stop in result {
    every source in result {
      if stop.mirror.source == source.mirror.name { stop.hop.ready == source.hop.finished }
    }
  }

  network.mirrors.map(
    mirror => journey(network, mirror, release, pace).last() else panic("a line ends at its mirror")
  )
}

// By the copying rule, a stop's mirror lacks the release until its hop ends, and has it from then
// on.
pub proof fn trace_follows_the_rule(
  network: Network,
  release: Int,
  pace: Pace,
  stop: Stop,
  minute: Int,
) {
  require stop.is_arrival(network, release, pace)
  claim route.has_release(network.route_to(stop.mirror, pace), release, minute)
    == (minute >= stop.hop.finished)

  route.arrival_follows_the_rule(network.route_to(stop.mirror, pace), release, minute)
}

// Tracing a mirror's worst release late shows its worst delay, and no late trace shows a longer
// one.
pub proof fn trace_bears_out_the_worst(network: Network, release: Int, at: Int) {
  require 0 <= at < network.mirrors.size

  spec worst = standings(network)[at].delays.worst
  claim stops(network, worst.release, :late)[at].hop.finished == worst.release + worst.delay
  claim stops(network, release, :late)[at].hop.finished <= release + worst.delay
}

// How many minutes too early the mirror's previous copy began, if that was a near miss. A mirror
// that copies often loses little by one, so it has to be small beside the interval too.
pub fn Stop.missed_by(self) -> Int? {
  claim if result is some(early) {
    1 <= early <= near_miss_minutes and @mirror.schedule.begins_at(@hop.ready - early)
  }

  interval = @mirror.schedule.interval
  early = @hop.ready - (@hop.began - interval)
  if early <= near_miss_minutes and early * 4 <= interval { early } else { none }
}
