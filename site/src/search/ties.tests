import ../examples { Example }
import ../rules/changes
import ../rules/network { Network }
import ../rules/plan { Plan }
import ../rules/report
import ../rules/samples { mirror, plan_by_hand, suggest }
import ./goal { Options }

test "in the example, only two changes can't be left out alone" {
  whole = Selection.whole(suggest(Example.worldwide.network()))
  var tied = List<(Text, Harm, List<Name>)>()
  for outcome in changes.outcomes(whole).filter(it => it.is_changed()) {
    proposal = propose(whole, :leave_out, outcome.now.mirror.name)
    if proposal.harm is some(harm) { tied.push((outcome.now.mirror.name, harm, proposal.others)) }
  }

  expect tied.size == 2
  expect tied[0] == ("warsaw", :crowded("frankfurt"), ["denver"])
  expect tied[1] == ("osaka", :slowed("nairobi"), ["nairobi"])
}

test "a loop is broken at the change that closes it, and not at one that hangs from it" {
  daily = mirror("daily", "top", interval: 1440)
  full = plan_by_hand(
    [mirror("c", "daily"), daily, mirror("a", "daily"), mirror("b", "a")],
    [mirror("c", "b", start: 10), daily, mirror("a", "b", start: 20), mirror("b", "top")],
  )
  whole = Selection.whole(full)
  both = propose(propose(whole, :leave_out, "c").selection, :leave_out, "b")
  expect both.harm is some(:cut_off(_)) and both.others == ["a"]
  expect propose(both.selection, :put_back, "a").others == ["b"]
  expect propose(both.selection, :put_back, "b").others == []
  expect propose(whole, :leave_out, "b").others == ["a", "c"]
}

test "changes that each need the other go together, and come back together" {
  full = plan_by_hand(
    [mirror("hub", "top"), mirror("a", "hub", start: 10)],
    [mirror("hub", "top", start: 5), mirror("a", "hub", start: 15)],
  )
  whole = Selection.whole(full)
  neither = propose(whole, :leave_out, each("hub", "a")).selection
  expect neither.left_out() == ["hub", "a"]
  expect propose(neither, :put_back, each("hub", "a")).selection == whole
}

// Each line of a message that asks for something, with who it's for and the mirror that it's under.
fn favors(shown: Selection) -> List<Text> {
  var all = List<Text>()
  for list in changes.by_volunteer(changes.outcomes(shown)) {
    var heading = ""
    for line in list.message().lines() {
      if shown.plan.before.mirror(line) is not none { heading = line }
      if line.starts_with("- Let ") {
        all.push("{list.volunteer}: {line}")
      } else if line.starts_with("- ") or line.contains("cron") or line.contains("may take") {
        all.push("{list.volunteer}, {heading}: {line}")
      }
    }
  }

  all
}

fn worst_delays(network: Network) -> List<Int> {
  report.standings(network).map(it => it.delays.worst.delay)
}

// The tree with just these mirrors changed, if that's a plan in which no mirror is slower than both
// today and the full plan.
fn model(full: Plan, asked: [Name]) -> Network? {
  mirrors = full.before.mirrors.map(
    was => full.after.mirrors.first_where(it => it.name == was.name and asked.has(it.name)) else was
  )
  after = Network(full.before.origin, mirrors) catch _ { return none }
  (today, planned) = (worst_delays(full.before), worst_delays(full.after))
  for i, delay in worst_delays(after) {
    if delay > max(today[i], planned[i]) { return none }
  }

  Plan.checked(full.before, after, true)?.after
}

fn toggled(asked: [Name], names: [Name]) -> List<Name> {
  asked.filter(it => not names.has(it)) + names.filter(it => not asked.has(it))
}

test "any presses move just the mirrors named, and ask nothing new" (seed: u16, presses: [u8; 6]) {
  network =
    each(samples.network(seed), samples.late_network(seed), samples.beside_an_overload(seed))
  options = Options { effort: :all_out, may_change_sources: seed % 3 > 0 }
  whole = Selection.whole(suggest(network, options: options))
  changed = whole.full.after.mirrors.filter(it => not network.mirrors.has(it)).map(it => it.name)
  if changed.is_empty() { return }

  allowed = favors(whole)
  var current = copy whole, asked = copy changed
  for press in presses {
    name = changed[press % changed.size]
    proposal = propose(current, if asked.has(name) { :leave_out } else { :put_back }, name)
    works_alone = model(whole.full, toggled(asked, [name])) is not none
    expect proposal.others.is_empty() == works_alone and (proposal.harm is none) == works_alone
    expect proposal.others.all(it => changed.has(it) and asked.has(it) == asked.has(name))

    (current, asked) = (proposal.selection, toggled(asked, [name] + proposal.others))
    expect current.plan.after == model(whole.full, asked)
    expect current.left_out() == changed.filter(it => not asked.has(it))
    expect favors(current).all(it => allowed.has(it))
  }

  while current.left_out().first() is some(name) {
    current = propose(current, :put_back, name).selection
  }

  expect current == whole
}
