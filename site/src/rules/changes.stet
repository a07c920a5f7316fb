// A plan, as a list of things for each volunteer to do.
import unicode
import ./clock
import ./cron
import ./network { Mirror, Name }
import ./plan { Plan, check_has_lost_its_place, eases_an_overload, is_displaced, is_slowed }
import ./report { Standing }
import ./schedule { Allowance, Schedule }
import ./selection { Selection }

// A mirror before and after a plan. Its delays may change even if it doesn't.
pub type Outcome {
  pub readonly was: Standing,
  pub readonly now: Standing,
  allowance: Allowance,
  // The mirror is changed for the sake of others, and its own worst delay stays the same.
  only_helps_others: Bool,
}
  // Nothing differs that a step couldn't ask for.
  claim @now.mirror == Mirror {
    ..@was.mirror,
    source: @now.mirror.source,
    schedule: @was.mirror.schedule.through(@now.mirror.schedule.start),
  }

// What becomes of each mirror, with just the changes that are selected.
pub fn outcomes(shown: Selection) -> List<Outcome> {
  claim result.size == shown.plan.before.mirrors.size
  claim every i, outcome in result {
    outcome.was.mirror == shown.plan.before.mirrors[i]
      and outcome.now.mirror == shown.plan.after.mirrors[i]
  }

  claim every outcome in result {
    outcome.was.is_exact(shown.plan.before) and outcome.now.is_exact(shown.plan.after)
  }

  claim every outcome in result {
    outcome.allowance == shown.plan.after.allowance_of(outcome.now.mirror)
  }

  // A list says that a delay rises "to keep a connection limit" only when that's so.
  claim every outcome in result {
    if outcome.minutes_saved() < 0 {
      eases_an_overload(shown.plan.before, shown.plan.after)
        and is_displaced(shown.plan.before, shown.plan.after, outcome.was.mirror)
    }
  }

  plan = shown.plan
  (before, after) = (report.standings(plan.before), report.standings(plan.after))
  prove every i in 0..before.size {
    if after[i].delays.worst.delay > before[i].delays.worst.delay {
      is_slowed(plan.before, plan.after, i)
    }
  }

  prove every i in 0..before.size {
    if is_slowed(plan.before, plan.after, i) {
      is_displaced(plan.before, plan.after, plan.before.mirrors[i])
    }
  }

  // The search only asks for what helps some mirror. In part of a plan, that one may be left out.
  is_whole = shown.is_whole()
  List.filled_by(before.size, i => Outcome {
    was: before[i],
    now: after[i],
    allowance: plan.after.allowance_of(after[i].mirror),
    only_helps_others: changes_for_no_gain(before[i], after[i])
      and (is_whole or is_seen_to_help(plan, before, after, i)),
  })
}

fn changes_for_no_gain(was: Standing, now: Standing) -> Bool {
  now.mirror != was.mirror and now.delays.worst.delay == was.delays.worst.delay
}

// Whether a mirror under this one is now faster, or another needs the connection that it gave up.
fn is_seen_to_help(plan: Plan, before: [Standing], after: [Standing], at: Int) -> Bool {
  for i, other in after {
    if other.delays.worst.delay < before[i].delays.worst.delay
        and plan.after.line_to(other.mirror).has(after[at].mirror) {
      return true
    }
  }

  check_has_lost_its_place(plan.after, before[at].mirror)
}

pub fn Outcome.is_changed(self) -> Bool { @now.mirror != @was.mirror }

pub fn Outcome.has_new_source(self) -> Bool { @now.mirror.source != @was.mirror.source }

pub fn Outcome.minutes_saved(self) -> Int { @was.delays.worst.delay - @now.delays.worst.delay }

pub type Step = copy_from(Name) | start_on(Schedule)

// A mirror once its volunteer has taken these steps, and done nothing else.
pub spec fn after_steps(mirror: Mirror, steps: [Step]) -> Mirror {
  last = steps.last() else return mirror
  so_far = after_steps(mirror, steps[..steps.size - 1])
  match last {
    :copy_from(source) => Mirror { ..so_far, source }
    :start_on(schedule) => Mirror { ..so_far, schedule: so_far.schedule.through(schedule.start) }
  }
}

pub fn Outcome.steps(self) -> List<Step> {
  claim after_steps(@was.mirror, result) == @now.mirror

  // Nobody is asked for what they already do.
  claim every step in result { after_steps(@was.mirror, [step]) != @was.mirror }

  var steps = List<Step>()
  if @has_new_source() { steps.push(:copy_from(@now.mirror.source)) }
  if @now.mirror.schedule != @was.mirror.schedule { steps.push(:start_on(@now.mirror.schedule)) }
  steps
}

// What the volunteer has to do, in a sentence for each step.
pub fn Outcome.instructions(self) -> List<Text> {
  was = @was.mirror
  @steps().map(step => match step {
    :copy_from(source) => "Copy from {source} instead of {was.source}."
    :start_on(schedule) =>
      "Start {schedule.rhythm()} UTC instead of {clock.face(was.schedule.start)}."
  })
}

// How long the plan lets a copy take, if that's more than its duration.
pub fn Outcome.leeway(self) -> Text? {
  if @allowance == 0 { return none }
  "Its copy may take up to {clock.span(@now.mirror.schedule.duration + @allowance)}."
}

pub fn Outcome.effect(self) -> Text {
  (was, now) = (@was.delays.worst.in_words(), @now.delays.worst.in_words())
  if @minutes_saved() > 0 { return "Its worst delay falls from {was} to {now}." }
  if @minutes_saved() < 0 {
    return "Its worst delay rises from {was} to {now}, to keep a connection limit."
  }

  if not @only_helps_others { return "Its worst delay stays at {now}." }
  "Its worst delay stays at {now}, and the change helps other mirrors."
}

// Who a list is for. A volunteer's name may be typed in any case, but hosts' names are exact.
pub type Recipient = named(Text) | whoever_runs(Text)

pub fn recipient_of(mirror: Mirror) -> Recipient {
  if mirror.volunteer.is_empty() {
    :whoever_runs(mirror.name)
  } else {
    :named(unicode.name_key(mirror.volunteer))
  }
}

// `newcomers` are the mirrors that will begin to copy from one of this volunteer's.
pub data ChangeList {
  key recipient: Recipient,
  volunteer: Text,
  changes: List<Outcome> = [],
  newcomers: List<Mirror> = [],
}

pub fn by_volunteer(all: [Outcome]) -> List<ChangeList> {
  // Each volunteer has one list, with all of their changed mirrors and no others.
  claim every later in 0..result.size {
    every earlier in 0..later { result[earlier].recipient != result[later].recipient }
  }

  claim every list in result { list.changes == changes_for(all, list.recipient) }
  claim every outcome in all {
    if outcome.is_changed() {
      result.any(it => it.recipient == recipient_of(outcome.now.mirror))
    }
  }

  var lists = Map<Recipient, ChangeList>()
  for at, outcome in all {
    invariant every recipient, list in lists {
      list.recipient == recipient and list.changes == changes_for(all[..at], recipient)
    }

    invariant every done in all[..at] {
      if done.is_changed() { lists.has(recipient_of(done.now.mirror)) }
    }

    if outcome.is_changed() {
      list_for(edit lists, outcome.now.mirror).changes.push(outcome)
    }
  }

  for outcome in all {
    invariant every recipient, list in lists {
      list.recipient == recipient and list.changes == changes_for(all, recipient)
    }

    invariant every done in all {
      if done.is_changed() { lists.has(recipient_of(done.now.mirror)) }
    }

    if not outcome.has_new_source() { continue }
    source = all.first_where(it => it.now.mirror.name == outcome.now.mirror.source) else continue
    list_for(edit lists, source.now.mirror).newcomers.push(outcome.now.mirror)
  }

  lists.values()
}

pub spec fn changes_for(all: [Outcome], recipient: Recipient) -> [Outcome] {
  all.filter(it => it.is_changed() and recipient_of(it.now.mirror) == recipient)
}

fn list_for(edit lists: Map<Recipient, ChangeList>, mirror: Mirror) -> edit ChangeList {
  volunteer = if mirror.volunteer.is_empty() {
    "{mirror.name}'s volunteer"
  } else {
    mirror.volunteer
  }

  recipient = recipient_of(mirror)
  lists.get_or_insert(recipient, ChangeList { recipient, volunteer })
}

// How many times the lists name a mirror among their changes.
spec fn times_listed(lists: [ChangeList], name: Str) -> Int {
  lists.sum(list => list.changes.count(it => it.was.mirror.name == name))
}

// A mirror is listed once if the plan changes it, and otherwise never. Taking the steps that are
// listed for it gives the planned mirror. So doing just what the lists say gives the plan's tree.
pub proof fn lists_give_the_plan(shown: Selection, at: Int) {
  require 0 <= at < shown.plan.before.mirrors.size

  spec was = shown.plan.before.mirrors[at]
  spec now = shown.plan.after.mirrors[at]
  spec lists = by_volunteer(outcomes(shown))
  claim times_listed(lists, was.name) == if now == was { 0 } else { 1 }
  claim every list in lists {
    every change in list.changes {
      if change.was.mirror.name == was.name { after_steps(was, change.steps()) == now }
    }
  }

  // Only one outcome has the mirror's name, and only one list is its volunteer's.
  all = outcomes(shown)
  owner = recipient_of(now)
  prove every i, outcome in all { (outcome.was.mirror.name == was.name) == (i == at) }
  prove all[at].was.mirror == was and all[at].now.mirror == now
  prove every list in lists {
    list.changes.count(it => it.was.mirror.name == was.name)
      == if now != was and list.recipient == owner { 1 } else { 0 }
  }

  if lists.find_where(it => it.recipient == owner) is some(own) {
    sum_differs_at(
      lists,
      own,
      list => list.changes.count(it => it.was.mirror.name == was.name),
      _ => 0,
    )
  }
}

// The harm to avoid is a new favor to ask. Whatever a list asks, the full plan asked the same of
// the same volunteer.
pub proof fn asks_nothing_new(shown: Selection, at: Int) {
  require 0 <= at < shown.full.before.mirrors.size

  spec asked = outcomes(shown)[at]
  spec planned = outcomes(Selection.whole(shown.full))[at]
  claim if asked.is_changed() {
    asked.steps() == planned.steps()
      and recipient_of(asked.now.mirror) == recipient_of(planned.now.mirror)
  }
}

pub fn welcome(newcomer: Mirror) -> Text {
  "Let {newcomer.name} copy from {newcomer.source}, {newcomer.schedule.rhythm()} UTC."
}

const wait_for_the_others = "The changes work as a set, so wait for the agreed time. Making only some can slow a mirror or cut it off."

// The list as plain text, to paste into a message.
pub fn ChangeList.message(self) -> Text {
  var text = "Changes for {@volunteer}\n"
  if not @changes.is_empty() { text.add("{wait_for_the_others}\n") }
  for change in @changes {
    text.add("\n{change.now.mirror.name}\n")
    for step in change.instructions() { text.add("- {step}\n") }
    if change.now.mirror.schedule != change.was.mirror.schedule {
      for line in cron.lines(change.now.mirror.schedule) { text.add("  In cron (UTC): {line}\n") }
    }

    if change.leeway() is some(leeway) { text.add("{leeway}\n") }
    text.add("{change.effect()}\n")
  }

  if not @newcomers.is_empty() { text.add("\n") }
  for newcomer in @newcomers { text.add("- {welcome(newcomer)}\n") }
  text
}
