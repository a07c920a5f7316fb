// A plan, as a list of things for each volunteer to do.
import unicode
import ./clock
import ./cron
import ./network { Mirror }
import ./plan { Plan, eases_an_overload, is_displaced, is_slowed }
import ./report { Standing }

// A mirror before and after a plan. Its delays may change even if it doesn't.
pub data Outcome { was: Standing, now: Standing }

pub fn outcomes(plan: Plan) -> List<Outcome> {
  claim result.size == plan.before.mirrors.size
  claim every i, outcome in result {
    outcome.was.mirror == plan.before.mirrors[i] and outcome.now.mirror == plan.after.mirrors[i]
  }

  claim every outcome in result {
    outcome.was.is_exact(plan.before) and outcome.now.is_exact(plan.after)
  }

  // A list says that a delay rises "to keep a connection limit" only when that's so.
  claim every outcome in result {
    if outcome.minutes_saved() < 0 {
      eases_an_overload(plan.before, plan.after)
        and is_displaced(plan.before, plan.after, outcome.was.mirror)
    }
  }

  (before, after) = (report.standings(plan.before), report.standings(plan.after))
  prove every i in 0..before.size {
    if after[i].delays.worst.delay > before[i].delays.worst.delay {
      is_slowed(plan.before, plan.after, i)
        and is_displaced(plan.before, plan.after, before[i].mirror)
    }
  }

  List.filled_by(before.size, i => Outcome { was: before[i], now: after[i] })
}

pub fn Outcome.is_changed(self) -> Bool { @now.mirror != @was.mirror }

pub fn Outcome.has_new_source(self) -> Bool { @now.mirror.source != @was.mirror.source }

pub fn Outcome.minutes_saved(self) -> Int { @was.delays.worst.delay - @now.delays.worst.delay }

// What the volunteer has to do, in a sentence for each thing.
pub fn Outcome.instructions(self) -> List<Text> {
  (was, now) = (@was.mirror, @now.mirror)
  var steps = List<Text>()
  if @has_new_source() {
    steps.push("Copy from {now.source} instead of {was.source}.")
  }

  if now.schedule != was.schedule {
    steps.push("Start {now.schedule.rhythm()} UTC instead of {clock.face(was.schedule.start)}.")
  }

  steps
}

pub fn Outcome.effect(self) -> Text {
  (was, now) = (@was.delays.worst.in_words(), @now.delays.worst.in_words())
  if @minutes_saved() > 0 { return "Its worst delay falls from {was} to {now}." }
  if @minutes_saved() < 0 {
    return "Its worst delay rises from {was} to {now}, to keep a connection limit."
  }

  "Its worst delay stays at {now}, and the change helps other mirrors."
}

// `newcomers` are the mirrors that will begin to copy from one of this volunteer's.
pub data ChangeList { volunteer: Text, changes: List<Outcome> = [], newcomers: List<Mirror> = [] }

pub fn by_volunteer(all: [Outcome]) -> List<ChangeList> {
  var lists = Map<Text, ChangeList>()
  for outcome in all {
    if outcome.is_changed() {
      list_for(edit lists, outcome.now.mirror).changes.push(outcome)
    }
  }

  for outcome in all {
    if not outcome.has_new_source() { continue }
    source = all.first_where(it => it.now.mirror.name == outcome.now.mirror.source) else continue
    list_for(edit lists, source.now.mirror).newcomers.push(outcome.now.mirror)
  }

  lists.values()
}

fn list_for(edit lists: Map<Text, ChangeList>, mirror: Mirror) -> edit ChangeList {
  volunteer = if mirror.volunteer.is_empty() {
    "{mirror.name}'s volunteer"
  } else {
    mirror.volunteer
  }

  lists.get_or_insert(unicode.name_key(volunteer), ChangeList { volunteer })
}

pub fn welcome(newcomer: Mirror) -> Text {
  "Let {newcomer.name} copy from {newcomer.source}, {newcomer.schedule.rhythm()} UTC."
}

// The list as plain text, to paste into a message.
pub fn ChangeList.message(self) -> Text {
  var text = "Changes for {@volunteer}\n"
  for change in @changes {
    text.add("\n{change.now.mirror.name}\n")
    for step in change.instructions() { text.add("- {step}\n") }
    if change.now.mirror.schedule != change.was.mirror.schedule {
      for line in cron.lines(change.now.mirror.schedule) { text.add("  In cron (UTC): {line}\n") }
    }

    text.add("{change.effect()}\n")
  }

  if not @newcomers.is_empty() { text.add("\n") }
  for newcomer in @newcomers { text.add("- {welcome(newcomer)}\n") }
  text
}
