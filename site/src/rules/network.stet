// The tree of mirrors. A host is the origin or a mirror, and is known by its name.
import json { Json }
import ./schedule { Allowance, Pace, Schedule }

// Beyond this, the page would be too slow to use.
pub const max_mirrors = 500

pub type Name = Text where not it.is_empty()

// How many mirrors may copy from a host at the same time.
pub type Limit = Int where it >= 0

// The origin makes no copies, so its allowance is the tree's.
pub data Origin { name: Name, limit: Limit? = none, allowance: Allowance = 0 }

pub data Mirror {
  key name: Name,
  source: Name,
  schedule: Schedule,
  limit: Limit? = none,
  volunteer: Text = "",
  is_locked: Bool = false,
  // With none, it has the tree's.
  allowance: Allowance? = none,
} where (allowance else 0) <= schedule.interval - schedule.duration

pub type Network { pub readonly origin: Origin, pub readonly mirrors: List<Mirror> }
  claim every mirror in @mirrors { mirror.name != @origin.name }
  // allow(slow-guard): it's only read from the page's own storage, and has at most `max_mirrors`.
  claim every later in 0..@mirrors.size {
    every earlier in 0..later { @mirrors[earlier].name != @mirrors[later].name }
  }
  // Every mirror is fed from the origin, so there are no loops.
  // allow(slow-guard): as above.
  claim every mirror in @mirrors { find_line(@origin, @mirrors, mirror.name) is not none }

pub Network is Json

pub type Flaw = same_name(Text) | cut_off(Text) | too_many

pub Flaw is Shown {
  fn text(self) -> LogLine {
    match self {
      :same_name(name) => "There's already a server called {name}."
      :cut_off(name) => "No release could reach {name}, since its sources don't lead to the origin."
      :too_many => "This page holds up to {max_mirrors} mirrors."
    }
  }
}

pub fn Network.new(take origin: Origin, take mirrors: List<Mirror>) -> Network {
  claim if succeeds { result.origin == origin and result.mirrors == mirrors }

  if mirrors.size > max_mirrors { fail Flaw.too_many }
  for at, mirror in mirrors {
    if mirror.name == origin.name or mirrors[..at].any(it => it.name == mirror.name) {
      fail Flaw.same_name(mirror.name)
    }
  }

  for mirror in mirrors {
    if find_line(origin, mirrors, mirror.name) is none { fail Flaw.cut_off(mirror.name) }
  }

  Network { origin, mirrors }
}

// Each mirror in `line` copies from the one before it, from the origin down to the host `name`.
pub spec fn is_line(origin: Origin, mirrors: [Mirror], line: [Mirror], name: Str) -> Bool {
  (every mirror in line { mirrors.has(mirror) })
    and (every i in 1..line.size { line[i].source == line[i - 1].name })
    and if line.is_empty() {
      name == origin.name
    } else {
      line[0].source == origin.name and line[line.size - 1].name == name
    }
}

fn find_line(origin: Origin, mirrors: [Mirror], name: Str) -> List<Mirror>? {
  claim if result is some(line) { is_line(origin, mirrors, line, name) }

  var line = List<Mirror>(), top: Text = name
  while top != origin.name {
    // What has been found so far is an unbroken line from `top` down to `name`.
    invariant every i in 1..line.size { line[i].source == line[i - 1].name }
    invariant if line.is_empty() {
      top == name
    } else {
      line[0].source == top and line[line.size - 1].name == name
    }

    // A line that's longer than the list has gone round a loop.
    if line.size == mirrors.size { return none }
    mirror = try mirrors.first_where(it => it.name == top)
    line.insert(0, mirror)
    top = mirror.source
  }

  line
}

// The mirrors that a release passes through to reach this one, which comes last.
pub fn Network.line_to(self, mirror: Mirror) -> List<Mirror> {
  claim is_line(@origin, @mirrors, result, mirror.name)
  claim if @mirrors.has(mirror) { result.last() == mirror }

  find_line(@origin, @mirrors, mirror.name) else panic("the mirror is from another network")
}

// How late the mirror's copies may run.
pub fn Network.allowance_of(self, mirror: Mirror) -> Allowance {
  // Only the tree's is ever cut short, and only as far as it has to be.
  claim if mirror.allowance is some(own) { result == own }
  claim mirror.schedule.duration + result <= mirror.schedule.interval
  claim if mirror.allowance is none and result != @origin.allowance {
    result < @origin.allowance and mirror.schedule.duration + result == mirror.schedule.interval
  }

  mirror.allowance else min(@origin.allowance, mirror.schedule.interval - mirror.schedule.duration)
}

pub fn Network.can_run_late(self) -> Bool { @mirrors.any(it => @allowance_of(it) > 0) }

// The mirror's schedule, with each copy taking as long as it does at that pace.
pub fn Network.schedule_of(self, mirror: Mirror, pace: Pace) -> Schedule {
  usual = mirror.schedule
  match pace {
    :on_time => usual
    :late => Schedule { ..usual, duration: usual.duration + @allowance_of(mirror) }
  }
}

pub fn Network.route_to(self, mirror: Mirror, pace: Pace) -> List<Schedule> {
  claim result.size == @line_to(mirror).size
  claim every i, step in @line_to(mirror) { result[i] == @schedule_of(step, pace) }

  @line_to(mirror).map(it => @schedule_of(it, pace))
}

// The route to a mirror on the way is the start of the whole route.
pub proof fn Network.shares_the_route(self, mirror: Mirror, pace: Pace, at: Int) {
  require 0 <= at < @line_to(mirror).size
  claim @line_to(@line_to(mirror)[at]) == @line_to(mirror)[..at + 1]
  claim @route_to(@line_to(mirror)[at], pace) == @route_to(mirror, pace)[..at + 1]

  line = @line_to(mirror)
  only_one_line(self, @line_to(line[at]), line[..at + 1], line[at].name)
}

proof fn never_feeds_itself(network: Network, mirror: Mirror) {
  require network.mirrors.has(mirror)
  claim mirror.source != mirror.name

  line = find_line(network.origin, network.mirrors, mirror.name) else return
  if mirror.source == mirror.name {
    only_one_line(network, line, line[..line.size - 1], mirror.name)
  }
}

proof fn only_one_line(network: Network, a: [Mirror], b: [Mirror], name: Str) {
  require is_line(network.origin, network.mirrors, a, name)
  require is_line(network.origin, network.mirrors, b, name)
  claim a == b

  last = a.last() else return
  if b.is_empty() { return }
  only_one_line(network, a[..a.size - 1], b[..b.size - 1], last.source)
}

pub fn Network.mirror(self, name: Str) -> Mirror? {
  claim every mirror in @mirrors { (mirror.name == name) == (result == mirror) }
  claim if result is some(found) { @mirrors.has(found) }

  @mirrors.first_where(it => it.name == name)
}

// The origin comes first, and then the mirrors in their order.
pub fn Network.hosts(self) -> List<Name> {
  claim result.size == @mirrors.size + 1 and result[0] == @origin.name
  claim every i, mirror in @mirrors { result[i + 1] == mirror.name }
  claim every mirror in @mirrors { result.has(mirror.source) }
  claim every later in 0..result.size {
    every earlier in 0..later { result[earlier] != result[later] }
  }

  [@origin.name] + @mirrors.map(it => it.name)
}

pub fn Network.limit_of(self, host: Str) -> Limit? {
  claim if host == @origin.name { result == @origin.limit }
  claim every mirror in @mirrors {
    if host == mirror.name { result == mirror.limit }
  }

  claim if result is not none { host == @origin.name or @mirrors.any(it => it.name == host) }

  if host == @origin.name { @origin.limit } else { (try @mirror(host)).limit }
}

pub fn Network.fed_by(self, host: Str) -> List<Mirror> { @mirrors.filter(it => it.source == host) }

// The hosts that a mirror could copy from without making a loop.
pub fn Network.possible_sources(self, name: Str) -> List<Name> {
  outside = @mirrors.filter(mirror => not @line_to(mirror).any(it => it.name == name))
  [@origin.name] + outside.map(it => it.name)
}

pub fn Network.adding(self, mirror: Mirror) -> Network {
  claim if succeeds {
    result.origin == @origin and result.mirrors == @mirrors + [mirror]
  }

  Network(@origin, @mirrors + [mirror])
}

// An edit to another host leaves this mirror its name, schedule, limit, volunteer and lock. It
// keeps its source too, unless that was `from`.
pub spec fn is_kept(was: Mirror, now: Mirror, from: Str, to: Str) -> Bool {
  Mirror { ..now, source: was.source } == was
    and if was.source == from { now.source == to } else { now.source == was.source }
}

// If the name changes, the mirrors that copied from the old one follow it.
pub fn Network.replacing(self, name: Str, replacement: Mirror) -> Network {
  claim if succeeds {
    result.origin == @origin and result.mirrors.size == @mirrors.size
  }

  claim if succeeds {
    every i, was in @mirrors {
      now = result.mirrors[i]
      if was.name == name { now == replacement } else { is_kept(was, now, name, replacement.name) }
    }
  }

  mirrors = @mirrors.map(it => if it.name == name { replacement } else { it })
  edited = Network(@origin, redirect(mirrors, name, replacement.name))

  // So the replacement's own source wasn't redirected.
  prove every mirror in edited.mirrors { mirror.source != mirror.name } by {
    never_feeds_itself(edited, mirror)
  }

  edited
}

pub fn Network.with_origin(self, origin: Origin) -> Network {
  claim if succeeds {
    result.origin == origin and result.mirrors.size == @mirrors.size
  }

  claim if succeeds {
    every i, was in @mirrors { is_kept(was, result.mirrors[i], @origin.name, origin.name) }
  }

  Network(origin, redirect(@mirrors, @origin.name, origin.name))
}

// The mirror is listed just before the one called `before`, or else last.
pub fn Network.moving(self, moved: Mirror, source: Name, before: Str?) -> Network {
  claim if succeeds {
    result.origin == @origin and result.mirrors.has(Mirror { ..moved, source })
  }

  claim if succeeds { result.all_but(moved.name) == @all_but(moved.name) }

  var others = @mirrors.filter(it => it.name != moved.name)
  position = others.find_where(it => before == it.name) else others.size
  others.insert(position, Mirror { ..moved, source })
  Network(@origin, others)
}

// The mirrors that copied from the removed one move up to its source.
pub fn Network.without(self, removed: Mirror) -> Network {
  claim if succeeds {
    result.origin == @origin and result.mirrors.size == @all_but(removed.name).size
  }

  claim if succeeds {
    every i, was in @all_but(removed.name) {
      is_kept(was, result.mirrors[i], removed.name, removed.source)
    }
  }

  others = @mirrors.filter(it => it.name != removed.name)
  Network(@origin, redirect(others, removed.name, removed.source))
}

pub spec fn Network.all_but(self, name: Str) -> [Mirror] { @mirrors.filter(it => it.name != name) }

fn redirect(mirrors: [Mirror], from: Str, to: Name) -> List<Mirror> {
  mirrors.map(it => if it.source == from { Mirror { ..it, source: to } } else { it })
}
