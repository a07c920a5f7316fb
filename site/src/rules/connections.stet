// How many mirrors copy from a host at once.
import ./clock { TimeOfDay, day }
import ./network { Network }

pub fn load(network: Network, host: Str, minute: TimeOfDay) -> Int {
  network.mirrors.count(it => it.source == host and it.schedule.is_copying(minute))
}

pub fn is_over_limit(network: Network, host: Str, minute: TimeOfDay) -> Bool {
  network.limit_of(host) is some(limit) and load(network, host, minute) > limit
}

// The load at each minute of the day.
pub fn daily_load(network: Network, host: Str) -> List<Int> {
  claim result.size == day
  claim every minute in 0..day { result[minute] == load(network, host, minute) }

  fed = network.fed_by(host)
  List.filled_by(day, minute => Int(fed.count(it => it.schedule.is_copying(minute))))
}

// A host that is asked for more connections than it allows. `at` is when it first has its `peak`.
pub data Overload { key host: Text, limit: Int, peak: Int, at: TimeOfDay }

pub fn overload(network: Network, host: Str) -> Overload? {
  claim (result is none) == every minute in 0..day { not is_over_limit(network, host, minute) }
  claim if result is some(found) { load(network, host, found.at) == found.peak > found.limit }

  limit = try network.limit_of(host)
  loads = daily_load(network, host)
  peak = try loads.max()
  if peak > limit { Overload { host, limit, peak, at: try loads.find(peak) } } else { none }
}

pub fn overloads(network: Network) -> List<Overload> {
  network.hosts().filter_map(host => overload(network, host))
}
