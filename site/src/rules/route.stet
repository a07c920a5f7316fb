// How a release travels down a route: the schedules of a line of mirrors, from the one that copies
// from the origin down to the one that is being asked about.
import ./clock { TimeOfDay, day }
import ./schedule { Interval, Schedule }

// The rule itself. The origin has a release from the minute that it's published. A mirror has it
// once it has finished a copy that began when its source already had it.
pub spec fn has_release(route: [Schedule], release: Int, minute: Int) -> Bool {
  last = route.last() else return minute >= release
  any begin: Int {
    last.begins_at(begin)
      and begin + last.duration <= minute
      and has_release(route[..route.size - 1], release, begin)
  }
}

pub spec fn arrival(route: [Schedule], release: Int) -> Int {
  last = route.last() else return release
  ready = arrival(route[..route.size - 1], release)
  ready + (last.start - ready).floor_mod(last.interval) + last.duration
}

// By the rule, the mirror lacks the release until `arrival`, and has it from then on.
pub proof fn arrival_follows_the_rule(route: [Schedule], release: Int, minute: Int) {
  claim has_release(route, release, minute) == (minute >= arrival(route, release))

  last = route.last() else return
  upstream = route[..route.size - 1]
  ready = arrival(upstream, release)
  prove every begin: Int { has_release(upstream, release, begin) == (begin >= ready) } by {
    arrival_follows_the_rule(upstream, release, begin)
  }

  prove last.begins_at(ready + (last.start - ready).floor_mod(last.interval))
}

// Every day is like the first, so trying one day's release times tries them all.
proof fn repeats_daily(route: [Schedule], release: Int, days: Int) {
  claim arrival(route, release + days * day) == arrival(route, release) + days * day

  last = route.last() else return
  upstream = route[..route.size - 1]
  repeats_daily(upstream, release, days)
  ignores_whole_days(last.start - arrival(upstream, release), last.interval, days)
}

proof fn ignores_whole_days(minutes: Int, interval: Interval, days: Int) {
  claim (minutes - days * day).floor_mod(interval) == minutes.floor_mod(interval)
}

// No release reaches a mirror sooner than all the copies on the way could be made back to back,
// and none waits a whole interval at any one mirror.
pub proof fn delay_is_within_reason(route: [Schedule], release: Int) {
  claim arrival(route, release) - release >= route.sum(it => it.duration)
  claim arrival(route, release) - release <= route.sum(it => it.duration + it.interval - 1)
}

// One mirror's part in a release's journey. `ready` is when its source had the release.
pub data Hop { ready: Int, began: Int, finished: Int }

// The hop is the first of the schedule's copies to begin once the source had the release.
pub spec fn Hop.follows(self, schedule: Schedule) -> Bool {
  @ready <= @began < @ready + schedule.interval
    and schedule.begins_at(@began)
    and @finished == @began + schedule.duration
}

pub fn trace(route: [Schedule], release: Int) -> List<Hop> {
  claim result.size == route.size
  claim every i, hop in result {
    hop.ready == arrival(route[..i], release)
      and hop.finished == arrival(route[..i + 1], release)
      and hop.follows(route[i])
  }

  var hops = List<Hop>(), ready = release
  for schedule in route {
    began = ready + schedule.wait(ready)
    hops.push(Hop { ready, began, finished: began + schedule.duration })
    ready = began + schedule.duration
  }

  hops
}

pub fn delay(route: [Schedule], release: Int) -> Int {
  claim result == arrival(route, release) - release

  var ready = release
  for schedule in route { ready += schedule.wait(ready) + schedule.duration }
  ready - release
}

// A delay, and a release time that produces it.
pub data Case { delay: Int, release: TimeOfDay }

// Such as "4 h 29 min (release at 00:11)".
pub fn Case.in_words(self) -> Text { "{clock.span(@delay)} (release at {clock.face(@release)})" }

pub data Delays { best: Case, worst: Case, average: Int }

// The case really happens, and no release on any day does better.
pub spec fn is_best(route: [Schedule], best: Case) -> Bool {
  arrival(route, best.release) == best.release + best.delay
    and every release: Int { best.delay <= arrival(route, release) - release }
}

// The case really happens, and no release on any day does worse.
pub spec fn is_worst(route: [Schedule], worst: Case) -> Bool {
  arrival(route, worst.release) == worst.release + worst.delay
    and every release: Int { arrival(route, release) - release <= worst.delay }
}

spec fn total_delay(route: [Schedule], releases: Int) -> Int {
  range_list(0, releases).sum(release => arrival(route, release) - release)
}

// Where several release times tie, this gives the earliest of the day.
pub fn delays(route: [Schedule]) -> Delays {
  claim is_best(route, result.best) and is_worst(route, result.worst)

  // The average is over the day's release times, to the nearest minute.
  claim (result.average * day - total_delay(route, day)).abs() <= day / 2

  midnight = Case { delay: delay(route, 0), release: 0 }
  var best = midnight, worst = midnight, total = 0
  for release in 0..day {
    invariant arrival(route, best.release) == best.release + best.delay
    invariant arrival(route, worst.release) == worst.release + worst.delay
    invariant total == total_delay(route, release) and total >= 0
    invariant every tried in 0..release {
      best.delay <= arrival(route, tried) - tried <= worst.delay
    }

    minutes = delay(route, release)
    if minutes < best.delay { best = Case { delay: minutes, release } }
    if minutes > worst.delay { worst = Case { delay: minutes, release } }
    total += minutes
  }

  prove every release: Int {
    best.delay <= arrival(route, release) - release <= worst.delay
  } by {
    repeats_daily(route, release.floor_mod(day), release.floor_div(day))
  }

  Delays { best, worst, average: (total + day / 2) / day }
}
