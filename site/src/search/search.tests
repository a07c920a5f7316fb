import ./busy
import ../examples { Example }
import ../rules/connections
import ../rules/network { Origin }
import ../rules/report
import ../rules/samples { finished_search, mirror, suggest, under_top }

fn total(network: Network) -> Int { report.standings(network).sum(it => it.delays.worst.delay) }

fn slowed(before: Network, after: Network) -> List<Text> {
  var names = List<Text>()
  now = report.standings(after)
  for i, was in report.standings(before) {
    if now[i].delays.worst.delay > was.delays.worst.delay { names.push(was.mirror.name) }
  }

  names
}

fn places(network: Network) -> List<Text> {
  network.mirrors.map(it => "{it.source} {it.schedule.start}")
}

fn locked(unlocked: Mirror) -> Mirror { Mirror { ..unlocked, is_locked: true } }

const same_sources = Options { may_change_sources: false }

test "a mirror is shifted to begin as its source finishes" {
  network = under_top([locked(mirror("hub", "top")), mirror("leaf", "hub", start: 5)], limit: 1)
  expect places(suggest(network, options: same_sources).after) == ["top 0", "hub 10"]
}

test "if that mirror is locked, its source is shifted to finish in time" {
  network = under_top([mirror("hub", "top"), locked(mirror("leaf", "hub", start: 5))], limit: 1)
  expect places(suggest(network).after) == ["top 55", "hub 5"]
}

test "mirrors take turns at one connection, and the quicker goes first" {
  network = under_top(
    [
      Mirror { ..locked(mirror("hub", "top", interval: 240)), limit: 1 },
      mirror("slow", "hub", interval: 240, start: 100, duration: 40),
      mirror("quick", "hub", interval: 240, start: 200),
    ],
    limit: 1,
  )
  expect places(suggest(network, options: same_sources).after) == ["top 0", "hub 20", "hub 10"]
}

test "a mirror leaves a slow source, but not for one that feeds none" {
  daily = locked(mirror("daily", "top", interval: 1440, start: 1400))
  full = locked(mirror("hourly", "top", duration: 55))
  leaf = mirror("leaf", "daily", start: 30)
  expect places(suggest(under_top([daily, full, leaf], limit: 1)).after)[2] == "hourly 55"
  closed = under_top([daily, Mirror { ..full, limit: 0 }, leaf], limit: 1)
  expect suggest(closed).after.mirrors[2].source == "daily"
}

test "a small gain is only asked for when every minute counts" {
  network = under_top([locked(mirror("hub", "top")), mirror("leaf", "hub", start: 11)], limit: 1)
  expect suggest(network, options: same_sources).after == network
  expect places(suggest(network, options: Options { ..same_sources, effort: :all_out }).after)[1]
    == "hub 10"
}

test "overloads are cleared, unless the locks or the limits rule that out" {
  expect connections.overloads(suggest(Example.rush_hour.network()).after).is_empty()
  stuck = under_top([locked(mirror("a", "top")), locked(mirror("b", "top"))], limit: 1)
  expect suggest(stuck).after == stuck
  closed = under_top([mirror("a", "top")], limit: 0)
  expect suggest(closed).after == closed
  expect suggest(under_top([], limit: 1)).after.mirrors.is_empty()
}

// `plan` panics if the search breaks a rule, so this shows that the search keeps them by itself.
test "any network gets a plan" (seed: u16, options: Options) {
  before = each(samples.network(seed), samples.odd_network(seed), samples.late_network(seed))
  after = suggest(before, options: options).after
  if not options.may_change_sources {
    expect after.mirrors.map(it => it.source) == before.mirrors.map(it => it.source)
  }

  if connections.overloads(before).is_empty() and after != before {
    expect total(after) < total(before)
  }
}

// The search only tries a few starts at each source. This tries them all.
test "no one move would improve a small plan" {
  search = finished_search(samples.network(u16(each(0..25)), most_mirrors: 4))
  found = search.goal.total_cost(search.draft)
  for moved in search.draft.under(draft.origin).filter(it => search.goal.may_move(it)) {
    var lifted = copy search.draft
    lifted.lift(moved)
    usual = search.draft.place_of(moved).schedule
    for source, host in lifted.hosts {
      for start in 0..usual.interval {
        if host.waves is none or not busy.fits(usual.through(start), host.load.busy) { continue }
        var candidate = copy lifted
        candidate.put(moved, draft.Place { source, schedule: usual.through(start) })
        expect search.goal.total_cost(candidate) >= found
      }
    }
  }
}

// Starting the hub eight minutes sooner would spare the crowded mirror, at the bystander's cost.
test "a mirror isn't slowed to soften the blow for one that has to move" {
  before = under_top([
    Mirror { ..mirror("hub", "top", interval: 180, start: 67, duration: 22), limit: 1 },
    mirror("crowded", "hub", interval: 90, start: 30, duration: 14),
    locked(mirror("bystander", "hub", interval: 360, start: 109, duration: 62)),
  ])
  after = suggest(before, options: same_sources).after
  expect connections.overloads(after).is_empty()
  expect slowed(before, after) == ["crowded"]
}

test "nor does the search break that rule in other trees where it once did" {
  (before, options) = each(
    (samples.network(11861), same_sources),
    (samples.network(12955), same_sources),
    (samples.odd_network(23136), Options {}),
  )
  expect suggest(before, options: options).after != before
}

test "a mirror is shifted to begin as its source's longest copy finishes" {
  pair = Network(Origin { name: "o", allowance: 3 }, [
    locked(mirror("a", "o")),
    mirror("b", "a", start: 10, duration: 5),
  ])
  expect places(suggest(pair, options: same_sources).after) == ["o 0", "a 13"]
}

test "an overload that late copies cause is cleared" {
  before = Network(Origin { name: "o", limit: 1, allowance: 3 }, [
    locked(mirror("a", "o", start: 50)),
    mirror("c", "o"),
  ])
  after = suggest(before, options: same_sources).after
  expect 3 <= after.mirrors[1].schedule.start <= 37
  expect connections.overloads(before).size == 1 and connections.overloads(after).is_empty()
}

// These places are from the last build that had no allowances.
test "with every allowance 0, the example gets the plan that it always did" {
  example = Example.worldwide.network()
  overridden = Network(
    Origin { ..example.origin, allowance: 30 },
    example.mirrors.map(it => Mirror { ..it, allowance: 0 }),
  )
  expect places(suggest(each(example, overridden)).after) == [
    "heron-releases 10", "montreal 70", "heron-releases 190", "osaka 10", "frankfurt 155",
    "heron-releases 40", "frankfurt 35", "denver 60", "montreal 90", "heron-releases 205",
    "heron-releases 75", "heron-releases 230", "frankfurt 35",
  ]
}

fn a_minute_late(network: Network) -> Network {
  network.with_origin(Origin { ..network.origin, allowance: 1 })
}

fn average(network: Network) -> Int { report.average_worst(report.standings(network)) }

test "one late minute ruins the example's plan, unless it was allowed for" {
  example = Example.worldwide.network()
  tight = suggest(example, options: same_sources).after
  expect average(tight) == 5 * 60 + 14 and average(a_minute_late(tight)) == 7 * 60 + 6
  expect connections.overloads(a_minute_late(tight)).size == 2

  allowed_for = suggest(a_minute_late(example), options: same_sources).after
  expect average(allowed_for) < average(example) and connections.overloads(allowed_for).is_empty()
}
