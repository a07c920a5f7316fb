// Finding the best place for one mirror that has been lifted out.
import ../rules/clock { day }
import ./busy
import ./draft { Draft, Place }
import ./goal { Cost, Goal }
import ./waves { Wave }

// Of the other sources, only this many of the freshest that have room are tried.
const sources_to_try = 6

// `weight` is how many mirrors' delays will depend on the choice, counting those that are still
// lifted out. The result is none if no source has a free connection for it.
pub fn best_place(goal: Goal, draft: Draft, mirror: Int, weight: Int) -> Place? {
  places_to_try(goal, draft, mirror).min_by(place => {
    upstream = draft.hosts[place.source].waves else panic("only sources that are fed are tried")
    cost = branch_cost(goal, draft, mirror, waves.pass_on(upstream, place.schedule))
    Cost { ..cost, seconds: cost.seconds * weight }.plus(goal.change_cost(mirror, place))
  })
}

// What the delays of a mirror and those under it would cost, if these were its waves.
fn branch_cost(goal: Goal, draft: Draft, mirror: Int, arriving: [Wave]) -> Cost {
  var cost = goal.delay_cost(mirror, waves.worst_delay(arriving))
  for next in draft.hosts[mirror].fed {
    passed = waves.pass_on(arriving, draft.place_of(next).schedule)
    cost = cost.plus(branch_cost(goal, draft, next, passed))
  }

  cost
}

fn places_to_try(goal: Goal, draft: Draft, mirror: Int) -> List<Place> {
  home = goal.today.place_of(mirror)
  var places = free_places(draft, mirror, home), tried = 0
  if not goal.options.may_change_sources { return places }
  for source in freshest_first(draft) {
    if tried == sources_to_try { break }
    if source == home.source { continue }
    found = free_places(draft, mirror, Place { ..home, source })
    if not found.is_empty() { tried += 1 }
    places.append(found)
  }

  places
}

fn freshest_first(draft: Draft) -> List<Int> {
  var fed = List<Int>()
  for number, host in draft.hosts {
    if host.waves is not none and host.limit != 0 { fed.push(number) }
  }

  fed.sorted_by(it => draft.hosts[it].worst)
}

// The promising starts at one source for which it has a free connection. The present start comes
// first, so that it wins a tie.
fn free_places(draft: Draft, mirror: Int, at: Place) -> List<Place> {
  source = draft.hosts[at.source]
  if source.waves is none or not busy.fits_at_some_start(at.schedule, source.load.busy) {
    return []
  }

  var places = List<Place>(), seen = Set<Int>()
  for minute in [at.schedule.start] + promising_starts(draft, mirror, at) {
    schedule = at.schedule.through(minute)
    if seen.add(schedule.start) and busy.fits(schedule, source.load.busy) {
      places.push(Place { source: at.source, schedule })
    }

    if seen.size == schedule.interval { break }
  }

  places
}

// It's best to begin just as a release arrives, or as a connection comes free after that. At the
// origin there's nothing to wait for, so it's best to end just as the next mirror begins.
fn promising_starts(draft: Draft, mirror: Int, at: Place) -> List<Int> {
  source = draft.hosts[at.source]
  freed = source.load.busy.map(it => it.to)
  if source.waves is some(arriving) and not arriving.is_empty() {
    return arriving.map(it => it.arrival) + freed
  }

  next_begins = draft.hosts[mirror].fed.flat_map(it => draft.place_of(it).schedule.starts(0, day))
  ends = next_begins + source.load.busy.map(it => it.from)
  ends.map(end => end - at.schedule.duration) + freed
}
