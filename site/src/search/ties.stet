// Finds the changes that have to be left out, or put back, together with the one that's asked for.
// This only proposes which they are, and `Selection.without` decides whether that will do.
import ../rules/clock { TimeOfDay }
import ../rules/network { Name }
import ../rules/selection { Selection }
import ./draft { Draft }

pub table Move | label: Str  | done: Str {
  leave_out    | "Leave out" | "left out"
  put_back     | "Put back"  | "put back"
}

pub type Harm = cut_off(Name) | crowded(Name) | slowed(Name)

pub fn Harm.in_words(self) -> Text {
  match self {
    :cut_off(name) => "no release could reach {name}, since its sources would make a loop"
    :crowded(host) => "{host} would be over its connection limit"
    :slowed(name) => "{name}'s worst delay would be longer than it is today"
  }
}

// `harm` is what the move would do by itself, and `others` are the changes that avoid it by moving
// too.
pub data Proposal { selection: Selection, harm: Harm? = none, others: List<Name> = [] }

// A broken rule, with mirrors that haven't moved yet and may mend it by moving.
data Snag { harm: Harm, culprits: List<Int> }

// A press of Leave out or Put back, while it's being worked out. It can try a thousand sets of
// changes, which is too many to check as plans. So they're tried in `draft`, where a move only
// costs what it affects.
type Press {
  names: List<Name>,
  today: Draft,
  planned: Draft,
  // A mirror advances from its place in `shown` to its place in `destination`, which is today's
  // tree for Leave out, and the full plan's for Put back.
  shown: Draft,
  destination: Draft,
  draft: Draft,
}

pub fn propose(current: Selection, move: Move, name: Name) -> Proposal {
  var press = Press(current, move)
  press.advance(press.names.find(name) else panic("only a mirror in the plan has a button"))
  snags = press.snags()
  harm = snags.first()?.harm
  culprits = press.advance_culprits(snags)
  others = press.drop_needless(culprits).map(it => press.names[it])
  Proposal { selection: after_moving(current, move, [name] + others), harm, others }
}

fn after_moving(current: Selection, move: Move, names: [Name]) -> Selection {
  left_out = match move {
    :leave_out => current.left_out() + names
    :put_back => current.left_out().filter(it => not names.has(it))
  }

  Selection.without(current.full, left_out) else panic("the draft missed a broken rule")
}

fn Press.new(current: Selection, move: Move) -> Press {
  (today, planned) = (Draft(current.full.before), Draft(current.full.after))
  shown = Draft(current.plan.after)
  destination = if move == :leave_out { today } else { planned }
  Press { names: current.full.before.hosts(), today, planned, shown, destination, draft: shown }
}

// Advances the culprits of these snags, and of any that follow, and returns them in that order.
// Each round moves more mirrors, so this ends, at the latest, at the destination.
fn Press.advance_culprits(edit self, take snags: List<Snag>) -> List<Int> {
  var advanced = List<Int>()
  while not snags.is_empty() {
    for culprit in snags.flat_map(it => it.culprits) {
      if advanced.has(culprit) { continue }
      advanced.push(culprit)
      @advance(culprit)
    }

    snags = @snags()
  }

  advanced
}

// A later culprit may have made an earlier one needless. This moves those back, and returns the
// rest.
fn Press.drop_needless(edit self, culprits: [Int]) -> List<Int> {
  var needed = List<Int>()
  for culprit in reverse culprits {
    @draft.move(culprit, @shown.place_of(culprit))
    if @snags().is_empty() { continue }
    @advance(culprit)
    needed.push(culprit)
  }

  needed.reversed()
}

fn Press.advance(edit self, mirror: Int) { @draft.move(mirror, @destination.place_of(mirror)) }

fn Press.can_advance(self, host: Int) -> Bool { @draft.differs_from(@destination, host) }

fn Press.hosts(self) -> List<Int> { List.filled_by(@names.size, host => host) }

fn Press.snags(self) -> List<Snag> {
  if @draft.hosts.find_where(it => it.waves is none) is some(cut_off) {
    return [@loop_above(cut_off)]
  }

  crowds = @hosts().filter_map(host => @crowd_at(host))
  if crowds.is_empty() { @slowdowns() } else { crowds }
}

// The destination has no loop, so some mirror on this one has another source there.
fn Press.loop_above(self, mirror: Int) -> Snag {
  var line = List<Int>(), top = mirror
  while not line.has(top) {
    line.push(top)
    top = @draft.place_of(top).source
  }

  culprit = line.last_where(it => @destination.place_of(it).source != @draft.place_of(it).source)
    else panic("the destination has no loop")
  Snag { harm: :cut_off(@names[top]), culprits: [culprit] }
}

// The first minute at which a changed mirror has no free connection at this host.
fn Press.crowd_at(self, host: Int) -> Snag? {
  source = @draft.hosts[host]
  crowded = source.fed.filter(it => @draft.is_crowded(it) and @draft.differs_from(@today, it))
  if crowded.is_empty() { return none }
  for stretch in source.load.over {
    for minute in stretch.from..stretch.to {
      if not crowded.any(it => @is_copying(it, minute)) { continue }
      culprit = source.fed.filter(it => @is_copying(it, minute) and @can_advance(it)).min()
        else panic("the destination has room")
      return Snag { harm: :crowded(@names[host]), culprits: [culprit] }
    }
  }

  panic("a crowded mirror copies while its source is over its limit")
}

fn Press.is_copying(self, mirror: Int, minute: TimeOfDay) -> Bool {
  @draft.place_of(mirror).schedule.is_copying(minute)
}

// Mending a mirror may mend those under it, so they wait for the next round.
fn Press.slowdowns(self) -> List<Snag> {
  eases = @hosts().any(it => @today.hosts[it].load.is_eased_in(@draft.hosts[it].load))
  var highest = List<Int>(), waiting: List<Int> = [draft.origin]
  while waiting.pop() is some(host) {
    if @is_too_slow(host, eases) {
      highest.push(host)
    } else {
      waiting.extend(@draft.hosts[host].fed)
    }
  }

  highest.sorted().map(mirror => {
    // With its whole line as the full plan has it, any other change may be the one that excuses it.
    nearest = ([mirror] + @draft.above(mirror)).first_where(it => @can_advance(it))
    culprits = if nearest is some(it) { [it] } else { @hosts().filter(it => @can_advance(it)) }
    Snag { harm: :slowed(@names[mirror]), culprits }
  })
}

// A mirror may only be slowed while an overload is eased and it can't have its old route back, and
// then no further than in the full plan.
fn Press.is_too_slow(self, host: Int, eases: Bool) -> Bool {
  worst = @draft.hosts[host].worst
  if worst <= @today.hosts[host].worst { return false }
  if worst > @planned.hosts[host].worst or not eases { return true }
  @draft.free_route_back(host, @today) is not none
}
