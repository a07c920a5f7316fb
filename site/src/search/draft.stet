// A network that the search is rearranging. Hosts are numbered, and the origin is 0. A mirror can
// be lifted out, which cuts off those under it until it's put back somewhere. Putting it under
// one of those makes a loop, and they all stay cut off.
import ../rules/network { Network }
import ../rules/schedule { Schedule }
import ./busy { Load }
import ./waves { Wave }

pub const origin = 0

// The schedule has every copy at its longest, which is all that the search knows of allowances.
pub data Place { source: Int, schedule: Schedule }

pub data Host {
  limit: Int?,
  // This is none for the origin, and for a mirror that's lifted out.
  place: Place? = none,
  fed: List<Int> = [],
  load: Frozen<Load>,
  // This is none while no release can reach the host.
  waves: Frozen<List<Wave>>? = none,
  worst: Int = 0,
}

pub type Draft { pub readonly hosts: List<Host> }

pub fn Draft.new(network: Network) -> Draft {
  names = network.hosts()
  var draft = Draft {
    hosts: names.map(name => {
      limit: Int? = network.limit_of(name)
      Host { limit, load: Frozen.of(Load(limit)) }
    }),
  }

  draft.hosts[origin].waves = Frozen.of(waves.at_origin)
  for at, mirror in network.mirrors {
    source = names.find(mirror.source) else panic("a network has every source")
    draft.put(at + 1, Place { source, schedule: network.schedule_of(mirror, :late) })
  }

  draft
}

pub fn Draft.place_of(self, mirror: Int) -> Place {
  @hosts[mirror].place else panic("only a mirror that's in the tree has a place")
}

pub fn Draft.put(edit self, mirror: Int, place: Place) {
  @hosts[mirror].place = place
  @hosts[place.source].fed.push(mirror)
  @hosts[place.source].load = Frozen.of(@hosts[place.source].load.plus(place.schedule))
  @spread(mirror)
}

pub fn Draft.lift(edit self, mirror: Int) {
  Place { source, schedule } = @place_of(mirror)
  @hosts[mirror].place = none
  @hosts[source].fed.retain(it => it != mirror)
  @hosts[source].load = Frozen.of(@hosts[source].load.minus(schedule))
  if @hosts[mirror].waves is not none { @spread(mirror) }
}

pub fn Draft.move(edit self, mirror: Int, place: Place) {
  @lift(mirror)
  @put(mirror, place)
}

// Whether the mirror's source is over its limit during any of its copies.
pub fn Draft.is_crowded(self, mirror: Int) -> Bool {
  place = @place_of(mirror)
  not busy.fits(place.schedule, @hosts[place.source].load.over)
}

// Whether the other mirrors leave a connection free for this one at that place.
pub fn Draft.has_room(self, mirror: Int, place: Place) -> Bool {
  load = @hosts[place.source].load
  if busy.fits(place.schedule, load.busy) { return true }
  @hosts[mirror].place is some(own)
    and own.source == place.source
    and busy.fits(place.schedule, load.minus(own.schedule).busy)
}

// If the route that a mirror has in `today` is still free, this gives the mirrors on it that have
// moved, each of which has room to go back.
pub fn Draft.free_route_back(self, mirror: Int, today: Draft) -> List<Int>? {
  moved = ([mirror] + today.above(mirror)).filter(it => @differs_from(today, it))
  if moved.all(it => @has_room(it, today.place_of(it))) { moved } else { none }
}

// Whether a host has another place in the other draft.
pub fn Draft.differs_from(self, other: Draft, host: Int) -> Bool {
  @hosts[host].place != other.hosts[host].place
}

// The mirrors under a host, nearest first. One that's on a loop is under itself.
pub fn Draft.under(self, host: Int) -> List<Int> {
  var found = @hosts[host].fed, done = 0
  while done < found.size {
    if found[done] != host { found.extend(@hosts[found[done]].fed) }
    done += 1
  }

  found
}

// The hosts that a release passes through on its way to a mirror, nearest first.
pub fn Draft.above(self, mirror: Int) -> List<Int> {
  var found = List<Int>(), host = mirror
  while @hosts[host].place is some(place) {
    found.push(place.source)
    host = place.source
  }

  found
}

// Works out again when releases reach a mirror and those under it.
fn Draft.spread(edit self, top: Int) {
  for mirror in [top] + @under(top) {
    arriving = @arriving_at(mirror)
    @hosts[mirror].worst = if arriving is some(found) { waves.worst_delay(found) } else { 0 }
    @hosts[mirror].waves = arriving
  }
}

fn Draft.arriving_at(self, mirror: Int) -> Frozen<List<Wave>>? {
  place = try @hosts[mirror].place
  Frozen.of(waves.pass_on(try @hosts[place.source].waves, place.schedule))
}
