// Finds the changes that have to be left out, or put back, together with the one that's asked for.
// This only proposes which they are, and `Selection.without` decides whether that will do.
import ../rules/clock { TimeOfDay }
import ../rules/network { Name }
import ../rules/selection { Selection }
import ./draft { Draft }

pub table Move | label: Str  | done: Str {
  leave_out    | "Leave out" | "left out"
  put_back     | "Put back"  | "put back"
}

pub type Harm = cut_off(Name) | crowded(Name) | slowed(Name)

pub fn Harm.in_words(self) -> Text {
  match self {
    :cut_off(name) => "no release could reach {name}, since its sources would make a loop"
    :crowded(host) => "{host} would be over its connection limit"
    :slowed(name) => "{name}'s worst delay would be longer than it is today"
  }
}

// `harm` is what the move would do by itself, and `others` are the changes that avoid it by moving
// too.
pub data Proposal { selection: Selection, harm: Harm? = none, others: List<Name> = [] }

// A broken rule, with mirrors that haven't moved yet and may mend it by moving.
data Snag { harm: Harm, culprits: List<Int> }

// A press can try a thousand sets of changes, which is too many to check as plans. So they're tried
// in a draft, where a move only costs what it affects. A mirror moves to its place in `goal`.
type Trial { names: List<Name>, today: Draft, planned: Draft, goal: Draft, draft: Draft }

pub fn propose(current: Selection, move: Move, name: Name) -> Proposal {
  var trial = Trial(current, move)
  pressed = trial.names.find(name) else panic("only a mirror in the plan has a button")
  shown = copy trial.draft
  trial.advance(pressed)

  // Each round moves more mirrors. That ends, at the latest, with today's tree or the full plan.
  var snags = trial.snags(), moved = List<Int>()
  harm = snags.first()?.harm
  while not snags.is_empty() {
    for culprit in snags.flat_map(it => it.culprits) {
      if moved.has(culprit) { continue }
      moved.push(culprit)
      trial.advance(culprit)
    }

    snags = trial.snags()
  }

  // A later culprit may have made an earlier one needless.
  for other in moved.reversed() {
    trial.draft.move(other, shown.place_of(other))
    if trial.snags().is_empty() { moved.retain(it => it != other) } else { trial.advance(other) }
  }

  others = moved.map(it => trial.names[it])
  left_out = match move {
    :leave_out => current.left_out() + [name] + others
    :put_back => current.left_out().filter(it => it != name and not others.has(it))
  }

  selection = Selection.without(current.full, left_out) else panic("the trial missed a broken rule")
  Proposal { selection, harm, others }
}

fn Trial.new(current: Selection, move: Move) -> Trial {
  (today, planned) = (Draft(current.full.before), Draft(current.full.after))
  goal = if move == :leave_out { today } else { planned }
  Trial {
    names: current.full.before.hosts(),
    today,
    planned,
    goal,
    draft: Draft(current.plan.after),
  }
}

fn Trial.advance(edit self, mirror: Int) { @draft.move(mirror, @goal.place_of(mirror)) }

fn Trial.can_advance(self, host: Int) -> Bool { @draft.differs_from(@goal, host) }

fn Trial.hosts(self) -> List<Int> { List.filled_by(@names.size, host => host) }

fn Trial.snags(self) -> List<Snag> {
  if @draft.hosts.find_where(it => it.waves is none) is some(cut_off) {
    return [@loop_above(cut_off)]
  }

  crowds = @hosts().filter_map(host => @crowd_at(host))
  if crowds.is_empty() { @slowdowns() } else { crowds }
}

// The goal has no loop, so some mirror on this one has another source there.
fn Trial.loop_above(self, mirror: Int) -> Snag {
  var line = List<Int>(), top = mirror
  while not line.has(top) {
    line.push(top)
    top = @draft.place_of(top).source
  }

  culprit = line.last_where(it => @goal.place_of(it).source != @draft.place_of(it).source)
    else panic("the goal has no loop")
  Snag { harm: :cut_off(@names[top]), culprits: [culprit] }
}

// The first minute at which a changed mirror has no free connection at this host.
fn Trial.crowd_at(self, host: Int) -> Snag? {
  source = @draft.hosts[host]
  crowded = source.fed.filter(it => @draft.is_crowded(it) and @draft.differs_from(@today, it))
  if crowded.is_empty() { return none }
  for stretch in source.load.over {
    for minute in stretch.from..stretch.to {
      if not crowded.any(it => @is_copying(it, minute)) { continue }
      culprit = source.fed.filter(it => @is_copying(it, minute) and @can_advance(it)).min()
        else panic("the goal has room")
      return Snag { harm: :crowded(@names[host]), culprits: [culprit] }
    }
  }

  panic("a crowded mirror copies while its source is over its limit")
}

fn Trial.is_copying(self, mirror: Int, minute: TimeOfDay) -> Bool {
  @draft.place_of(mirror).schedule.is_copying(minute)
}

// Mending a mirror may mend those under it, so they wait for the next round.
fn Trial.slowdowns(self) -> List<Snag> {
  eases = @hosts().any(it => @today.hosts[it].load.is_eased_in(@draft.hosts[it].load))
  var highest = List<Int>(), waiting: List<Int> = [draft.origin]
  while waiting.pop() is some(host) {
    if @is_too_slow(host, eases) {
      highest.push(host)
    } else {
      waiting.extend(@draft.hosts[host].fed)
    }
  }

  highest.sorted().map(mirror => {
    // With its whole line as the full plan has it, any other change may be the one that excuses it.
    nearest = ([mirror] + @draft.above(mirror)).first_where(it => @can_advance(it))
    culprits = if nearest is some(it) { [it] } else { @hosts().filter(it => @can_advance(it)) }
    Snag { harm: :slowed(@names[mirror]), culprits }
  })
}

// A mirror may only be slowed while an overload is eased and it can't have its old route back, and
// then no further than in the full plan.
fn Trial.is_too_slow(self, host: Int, eases: Bool) -> Bool {
  worst = @draft.hosts[host].worst
  if worst <= @today.hosts[host].worst { return false }
  if worst > @planned.hosts[host].worst or not eases { return true }
  @draft.free_route_back(host, @today) is not none
}
