import ../search/goal { Options }
import ./network { Network }
import ./samples { mirror, plan_by_hand, suggest }

fn run_by(volunteer: Text, host: Mirror) -> Mirror { Mirror { ..host, volunteer } }

fn lists_of(plan: Plan) -> List<ChangeList> { by_volunteer(outcomes(Selection.whole(plan))) }

fn messages(before: List<Mirror>, after: List<Mirror>) -> List<Text> {
  lists_of(plan_by_hand(before, after, limit: 1)).map(it => it.message())
}

const hub = run_by("Ada", mirror("hub", "top"))

test "a volunteer gets one list for all their mirrors, and a new source hears of it" {
  before = [
    hub,
    run_by("Bo", mirror("a", "hub", start: 5)),
    run_by("bo", mirror("b", "a", start: 10)),
  ]
  after = [
    hub,
    run_by("Bo", mirror("a", "hub", start: 10)),
    run_by("bo", mirror("b", "hub", start: 10)),
  ]
  expect messages(before, after) == [
    """
      Changes for Bo
      The changes work as a set, so wait for the agreed time. Making only some can slow a mirror or cut it off.

      a
      - Start every 1 h from 00:10 UTC instead of 00:05.
        In cron (UTC): 10 * * * *
      Its worst delay falls from 2 h 14 min (release at 00:01) to 1 h 19 min (release at 00:01).

      b
      - Copy from hub instead of a.
      Its worst delay falls from 3 h 19 min (release at 00:01) to 1 h 19 min (release at 00:01).

      """,
    "Changes for Ada\n\n- Let b copy from hub, every 1 h from 00:10 UTC.\n",
  ]
}

test "a change that doesn't help its own mirror says why it's asked" {
  crowded = [hub, mirror("a", "top")]
  expect messages(crowded, [hub, mirror("a", "top", start: 10)])[0].lines().last()
    == "Its worst delay stays at 1 h 9 min (release at 00:11), and the change helps other mirrors."
  moved = messages(crowded, [hub, mirror("a", "hub", start: 10)])[0].lines().map(it => Text(it))
  expect moved[0] == "Changes for a's volunteer"
  expect moved.last()
    == "Its worst delay rises from 1 h 9 min (release at 00:01) to 1 h 19 min (release at 00:01), to keep a connection limit."
}

expect messages([hub], [hub]) == []

test "mirrors that name no volunteer get a list each, however alike their names are" {
  before = [hub, mirror("a", "hub", start: 5), mirror("A", "hub", start: 5)]
  after = [hub, mirror("a", "hub", start: 10), mirror("A", "hub", start: 10)]
  expect messages(before, after).map(it => Text(it.lines()[0]))
    == ["Changes for a's volunteer", "Changes for A's volunteer"]
}

fn between(text: Str, opening: Str, closing: Str) -> Str? {
  rest = try text.cut_text(opening).1
  rest.cut_text(closing).0
}

// Does what a message says in words, as its volunteer would, to the mirrors that they run.
fn obey(edit mirrors: List<Mirror>, message: Str) {
  volunteer = between(message, "Changes for ", "\n") else panic("a message says who it's for")
  var at = -1
  for line in message.lines() {
    if mirrors.find_where(it => it.name == line and it.volunteer == volunteer) is some(own) {
      at = own
    }

    if between(line, "- Copy from ", " instead") is some(source) { mirrors[at].source = source }
    if line.starts_with("- Start ") {
      time = line.cut_text(" UTC").0.cut_last(' ').1 else ""
      start = clock.read(time) else panic("a start is a time of day")
      mirrors[at].schedule = Schedule { ..mirrors[at].schedule, start }
    }
  }
}

fn any_plan(seed: u16) -> Plan {
  network = each(samples.network(seed), samples.with_allowances(samples.network(seed), seed))
  suggest(network, options: Options { effort: :all_out })
}

test "doing what the messages say in words gives the plan's tree" (seed: u16) {
  plan = any_plan(seed)
  var mirrors = copy plan.before.mirrors
  for list in lists_of(plan) { obey(edit mirrors, list.message()) }
  expect mirrors == plan.after.mirrors
}

test "whoever runs a new source hears of each newcomer once, and no list is empty" (seed: u16) {
  plan = any_plan(seed)
  var expected = List<Text>()
  for i, now in plan.after.mirrors {
    if now.source != plan.before.mirrors[i].source
        and plan.after.mirror(now.source) is some(source) {
      expected.push("{source.volunteer}: Let {now.name} copy from {source.name}")
    }
  }

  lists = lists_of(plan)
  told = lists.flat_map(
    list => list.message()
      .lines()
      .filter_map(line => between(line, "- Let ", ","))
      .map(it => "{list.volunteer}: Let {it}")
  )
  expect told.sorted() == expected.sorted()
  expect lists.all(it => it.changes.size + it.newcomers.size > 0)
}

fn says_to_wait(message: Str) -> Bool { message.contains("wait for the agreed time") }

// If Bo went first, a and b would copy from each other, and get no release until Cy followed.
test "a message that would make a loop by itself says to wait for the others" {
  daily = mirror("daily", "top", interval: 1440)
  before = [daily, run_by("Bo", mirror("a", "daily")), run_by("Cy", mirror("b", "a"))]
  after = [
    daily,
    run_by("Bo", mirror("a", "b", start: 20)),
    run_by("Cy", mirror("b", "top", start: 10)),
  ]
  to_bo = messages(before, after)[0]
  expect to_bo.contains("Copy from b instead of daily.")
  expect says_to_wait(to_bo)
}

// Whether one volunteer could go first, and get the promised delays with no harm to anyone.
fn works_alone(plan: Plan, list: ChangeList) -> Bool {
  var mirrors = copy plan.before.mirrors
  obey(edit mirrors, list.message())
  alone = Network(plan.before.origin, mirrors) catch _ { return false }
  part = Plan.checked(plan.before, alone, true) else return false
  reached = outcomes(Selection.whole(part)).map(it => it.now)
  list.changes.all(it => reached.has(it.now))
}

test "a message that isn't safe and true by itself says to wait" (seed: u16) {
  plan = any_plan(seed)
  for list in lists_of(plan) {
    expect works_alone(plan, list) or says_to_wait(list.message())
  }
}

test "a list says how long a copy may take, where that exceeds its duration" {
  slow = mirror("a", "hub", start: 5)
  (was, expected): (Mirror, List<Text>) = each(
    (slow, ["13 min"]),
    (Mirror { ..slow, allowance: 20 }, ["30 min"]),
    (mirror("a", "hub", start: 5, duration: 59), ["1 h"]),
    (Mirror { ..slow, allowance: 0 }, []),
  )
  now = Mirror { ..was, schedule: was.schedule.through(13) }
  plan = plan_by_hand([hub, was], [hub, now], allowance: 3, may_change_sources: false)
  lines = lists_of(plan)[0].message().lines().map(it => Text(it))
  expect lines.filter(it => it.contains("may take"))
    == expected.map(it => "Its copy may take up to {it}.")
}
