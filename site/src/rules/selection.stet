// A plan with some of its changes left out. What's left is a Plan too, so it keeps every rule.
import ./network { Mirror, Name, Network }
import ./plan { Plan, is_slowed }

pub type Selection { pub readonly full: Plan, pub readonly plan: Plan }
  claim @plan.before == @full.before and @plan.may_change_sources == @full.may_change_sources
  // Each mirror is just as it is today, or just as the full plan has it.
  claim every i, now in @plan.after.mirrors {
    now == @full.before.mirrors[i] or now == @full.after.mirrors[i]
  }
  // No mirror's worst delay is longer than both today's and the full plan's.
  claim every i in 0..@plan.after.mirrors.size {
    not (is_slowed(@full.before, @plan.after, i) and is_slowed(@full.after, @plan.after, i))
  }

pub fn Selection.whole(full: Plan) -> Selection {
  claim result.full == full and result.plan == full

  Selection { full, plan: full }
}

pub fn Selection.is_whole(self) -> Bool { @plan == @full }

// These may have a loop, so they aren't a Network yet.
pub fn mirrors_without(full: Plan, left_out: [Name]) -> List<Mirror> {
  List.filled_by(full.before.mirrors.size, i => {
    was = full.before.mirrors[i]
    if left_out.has(was.name) { was } else { full.after.mirrors[i] }
  })
}

// This is none if the other changes would break a rule without those that are left out.
pub fn Selection.without(full: Plan, left_out: [Name]) -> Selection? {
  claim if result is some(made) {
    made.full == full and every i, was in full.before.mirrors {
      made.plan.after.mirrors[i] == if left_out.has(was.name) { was } else { full.after.mirrors[i] }
    }
  }

  after = Network(full.before.origin, mirrors_without(full, left_out)) catch _ { return none }
  rest = try Plan.checked(full.before, after, full.may_change_sources)

  // No mirror may be slower than both today and the full plan, which is Selection's last claim.
  // Unless `rest` eases an overload, none is slower than today, so the delays needn't be compared.
  if plan.check_eases_an_overload(full.before, after) {
    slower_than_today = plan.slowed_positions(full.before, after)
    if plan.slowed_positions(full.after, after).any(i => slower_than_today.has(i)) { return none }
  }

  Selection { full, plan: rest }
}

// The mirrors whose changes are left out, in the tree's order.
pub fn Selection.left_out(self) -> List<Name> {
  claim every i, planned in @full.after.mirrors {
    result.has(planned.name) == (@plan.after.mirrors[i] != planned)
  }

  claim if result.is_empty() { @plan == @full }

  var names = List<Name>()
  for i, planned in @full.after.mirrors {
    if @plan.after.mirrors[i] != planned { names.push(planned.name) }
  }

  names
}
