// The figures that the page shows about a whole network.
import ./network { Mirror, Network }
import ./route { Delays, Hop }

// A copy that begins this shortly before its source finishes is worth pointing out.
const near_miss_minutes = 15

pub data Standing { mirror: Mirror, delays: Delays }

pub fn standings(network: Network) -> List<Standing> {
  claim result.size == network.mirrors.size
  claim every i, standing in result {
    standing.mirror == network.mirrors[i]
      and route.are_extremes(
        network.route_to(standing.mirror),
        standing.delays.best,
        standing.delays.worst,
      )
  }

  network.mirrors.map(mirror => Standing { mirror, delays: route.delays(network.route_to(mirror)) })
}

pub fn stalest(all: [Standing]) -> Standing? {
  claim (result is none) == all.is_empty()
  claim if result is some(found) {
    all.has(found) and all.all(it => it.delays.worst.delay <= found.delays.worst.delay)
  }

  all.max_by(it => it.delays.worst.delay)
}

pub fn longest(all: [Standing]) -> Int { stalest(all)?.delays.worst.delay else 0 }

// The mean of the mirrors' worst delays, to the nearest minute.
pub fn average_worst(all: [Standing]) -> Int {
  if all.is_empty() { return 0 }
  (all.sum(it => it.delays.worst.delay) + all.size / 2) / all.size
}

// Where one release meets one mirror.
pub data Stop { mirror: Mirror, hop: Hop }

// The stops on a release's way to this mirror, whose own comes last.
pub fn journey(network: Network, mirror: Mirror, release: Int) -> List<Stop> {
  line = network.line_to(mirror)
  hops = route.trace(network.route_to(mirror), release)
  List.filled_by(line.size, i => Stop { mirror: line[i], hop: hops[i] })
}

// Every mirror's stop, in the network's order.
pub fn stops(network: Network, release: Int) -> List<Stop> {
  network.mirrors.map(
    mirror => journey(network, mirror, release).last() else panic("a line ends at its mirror")
  )
}

// How many minutes too early the mirror's previous copy began, if that was a near miss. A mirror
// that copies often loses little by one, so it has to be small beside the interval too.
pub fn Stop.missed_by(self) -> Int? {
  interval = @mirror.schedule.interval
  early = @hop.ready - (@hop.began - interval)
  if early <= near_miss_minutes and early * 4 <= interval { early } else { none }
}
