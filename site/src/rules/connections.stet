// How many mirrors copy from a host at once. A late copy keeps its connection, so limits are
// judged with every copy at its longest.
import ./clock { TimeOfDay, day }
import ./network { Limit, Mirror, Network }

pub fn may_be_copying(network: Network, mirror: Mirror, minute: TimeOfDay) -> Bool {
  network.schedule_of(mirror, :late).is_copying(minute)
}

pub fn load(network: Network, host: Str, minute: TimeOfDay) -> Int {
  network.mirrors.count(it => it.source == host and may_be_copying(network, it, minute))
}

pub fn is_over_limit(network: Network, host: Str, minute: TimeOfDay) -> Bool {
  network.limit_of(host) is some(limit) and load(network, host, minute) > limit
}

// The load at each minute of the day.
pub fn daily_load(network: Network, host: Str) -> List<Int> {
  claim result.size == day
  claim every minute in 0..day { result[minute] == load(network, host, minute) }

  fed = network.fed_by(host).map(it => network.schedule_of(it, :late))
  List.filled_by(day, minute => Int(fed.count(it => it.is_copying(minute))))
}

// A host that is asked for more connections than it allows. `at` is when it first has its `peak`.
pub data Overload {
  key host: Text,
  limit: Int,
  peak: Int,
  at: TimeOfDay,
  fits_on_time: Bool = false,
}

// Words to end a sentence about the overload with.
pub fn Overload.cause(self) -> Text {
  if @fits_on_time { ", only because of late copies" } else { "" }
}

pub spec fn is_accurate(network: Network, found: Overload) -> Bool {
  network.limit_of(found.host) == found.limit
    and load(network, found.host, found.at) == found.peak > found.limit
    and (every minute in 0..day { load(network, found.host, minute) <= found.peak })
    and (every minute in 0..found.at { load(network, found.host, minute) < found.peak })
    and found.fits_on_time == has_room_on_time(network, found.host, found.limit)
}

spec fn has_room_on_time(network: Network, host: Str, limit: Int) -> Bool {
  every minute in 0..day {
    network.mirrors.count(it => it.source == host and it.schedule.is_copying(minute)) <= limit
  }
}

fn fits_on_time(network: Network, host: Str, limit: Int) -> Bool {
  claim result == has_room_on_time(network, host, limit)

  fed = network.fed_by(host)
  for minute in 0..day {
    if fed.count(it => it.schedule.is_copying(minute)) > limit { return false }
  }

  true
}

// This goes by the origin's and the mirrors' own fields, and not by the functions that look them
// up.
pub spec fn keeps_limits(network: Network) -> Bool {
  has_room(network, network.origin.name, network.origin.limit)
    and every mirror in network.mirrors { has_room(network, mirror.name, mirror.limit) }
}

spec fn has_room(network: Network, host: Str, limit: Limit?) -> Bool {
  allowed = limit else return true
  every minute in 0..day {
    network.mirrors.count(it => it.source == host and may_be_copying(network, it, minute))
      <= allowed
  }
}

pub fn overload(network: Network, host: Str) -> Overload? {
  claim (result is none) == every minute in 0..day { not is_over_limit(network, host, minute) }
  claim if result is some(found) { found.host == host and is_accurate(network, found) }

  limit = try network.limit_of(host)
  loads = daily_load(network, host)
  peak = try loads.max()
  if peak <= limit { return none }
  at = try loads.find(peak)
  Overload { host, limit, peak, at, fits_on_time: fits_on_time(network, host, limit) }
}

pub fn overloads(network: Network) -> List<Overload> {
  claim result.is_empty() == keeps_limits(network)
  claim every found in result { is_accurate(network, found) }
  claim every host in network.hosts() {
    every minute in 0..day {
      if is_over_limit(network, host, minute) { result.any(it => it.host == host) }
    }
  }

  // The page counts these, so no host is listed twice.
  claim every later in 0..result.size {
    every earlier in 0..later { result[earlier].host != result[later].host }
  }

  hosts = network.hosts()
  var all = List<Overload>()
  for at, host in hosts {
    invariant every found in all { hosts[..at].has(found.host) }
    invariant all.is_empty()
      == every done in hosts[..at] { has_room(network, done, network.limit_of(done)) }

    if overload(network, host) is some(found) { all.push(found) }
  }

  all
}
