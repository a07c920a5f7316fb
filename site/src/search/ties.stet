// Finds the changes that have to be left out, or put back, together with the one that's asked for.
// This only proposes which they are, and `Selection.without` decides whether that will do.
import ../rules/connections { may_be_copying }
import ../rules/network { Mirror, Name, Network }
import ../rules/plan { Plan }
import ../rules/selection { Selection }

pub table Move | label: Str  | done: Str {
  leave_out    | "Leave out" | "left out"
  put_back     | "Put back"  | "put back"
}

pub type Harm = cut_off(Name) | crowded(Name) | slowed(Name)

pub fn Harm.in_words(self) -> Text {
  match self {
    :cut_off(name) => "no release could reach {name}, since its sources would make a loop"
    :crowded(host) => "{host} would be over its connection limit"
    :slowed(name) => "{name}'s worst delay would be longer than it is today"
  }
}

// `harm` is what the move would do by itself, and `others` are the changes that avoid it by moving
// too.
pub data Proposal { selection: Selection, harm: Harm? = none, others: List<Name> = [] }

// A broken rule, with mirrors that haven't moved yet and may mend it by moving.
data Snag { harm: Harm, culprits: List<Name> }

pub fn propose(current: Selection, move: Move, name: Name) -> Proposal {
  var moved: List<Name> = [name], harm: Harm? = none

  // Each round moves more mirrors. That ends, at the latest, with today's tree or the full plan.
  var found = attempt(current, move, moved)
  while found is none {
    snags = snags_after(current, move, moved)
    first = snags.first() else panic("a refused plan breaks a rule")
    if harm is none { harm = first.harm }
    for culprit in snags.flat_map(it => it.culprits) {
      if not moved.has(culprit) { moved.push(culprit) }
    }

    found = attempt(current, move, moved)
  }

  // A later culprit may have made an earlier one needless.
  for other in moved[1..].reversed() {
    fewer = moved.filter(it => it != other)
    if attempt(current, move, fewer) is some(smaller) { (moved, found) = (fewer, smaller) }
  }

  Proposal { selection: found else panic("the loop ends with one"), harm, others: moved[1..] }
}

fn left_out_after(current: Selection, move: Move, moved: [Name]) -> List<Name> {
  match move {
    :leave_out => current.left_out() + moved
    :put_back => current.left_out().filter(it => not moved.has(it))
  }
}

fn attempt(current: Selection, move: Move, moved: [Name]) -> Selection? {
  Selection.without(current.full, left_out_after(current, move, moved))
}

fn snags_after(current: Selection, move: Move, moved: [Name]) -> List<Snag> {
  before = current.full.before
  goal = match move {
    :leave_out => before
    :put_back => current.full.after
  }

  mirrors = selection.mirrors_without(current.full, left_out_after(current, move, moved))
  after = Network(before.origin, mirrors) catch flaw {
    :cut_off(name) = flaw else panic("a plan keeps the tree's names")
    return [loop_above(name, mirrors, goal)]
  }

  crowds = after.hosts().filter_map(host => crowd_at(host, before, after, goal))
  if crowds.is_empty() { slowdowns(current.full, after, goal) } else { crowds }
}

// The goal has no loop, so some mirror on this one has another source there.
fn loop_above(name: Name, mirrors: [Mirror], goal: Network) -> Snag {
  var line = List<Mirror>(), top = name
  while not line.any(it => it.name == top) {
    mirror = mirrors.first_where(it => it.name == top) else panic("the line is cut off by a loop")
    line.push(mirror)
    top = mirror.source
  }

  culprit = line.last_where(it => goal.mirror(it.name)?.source != it.source)
    else panic("the goal has no loop")
  Snag { harm: :cut_off(top), culprits: [culprit.name] }
}

// The first minute at which a changed mirror has no free connection at this host.
fn crowd_at(host: Name, before: Network, after: Network, goal: Network) -> Snag? {
  limit = try after.limit_of(host)
  fed = after.fed_by(host)
  for minute, count in connections.daily_load(after, host) {
    if count <= limit { continue }
    copying = fed.filter(it => may_be_copying(after, it, minute))
    if copying.all(it => before.mirrors.has(it)) { continue }
    culprit = copying.first_where(it => not goal.mirrors.has(it)) else panic("the goal has room")
    return Snag { harm: :crowded(host), culprits: [culprit.name] }
  }

  none
}

// Mending a mirror may mend those under it, so they wait for the next round.
fn slowdowns(full: Plan, after: Network, goal: Network) -> List<Snag> {
  before = full.before
  beyond_the_plan = plan.slowed_positions(full.after, after)
  eases = before.hosts().any(it => plan.is_eased(before, after, it))
  slowed = plan.slowed_positions(before, after)
    .filter(
      i => beyond_the_plan.has(i)
        or not (eases and plan.cannot_have_its_route_back(before, after, before.mirrors[i]))
    )
    .map(i => after.mirrors[i])
  highest = slowed.filter(mirror => after.line_to(mirror).count(it => slowed.has(it)) == 1)
  highest.map(mirror => {
    // With its whole line as the full plan has it, any other change may be the one that excuses it.
    culprits = if after.line_to(mirror).last_where(it => not goal.mirrors.has(it))
        is some(nearest) {
      [nearest]
    } else {
      after.mirrors.filter(it => not goal.mirrors.has(it))
    }

    Snag { harm: :slowed(mirror.name), culprits: culprits.map(it => it.name) }
  })
}
