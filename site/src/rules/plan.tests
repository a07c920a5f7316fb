import ./samples { mirror, under_top }

const hub = Mirror { ..mirror("hub", "top"), is_locked: true }
const leaf = mirror("leaf", "hub", start: 30)

fn is_accepted(before: List<Mirror>, after: List<Mirror>, may_change_sources: Bool = true) -> Bool {
  (today, planned) = (under_top(before, limit: 1), under_top(after, limit: 1))
  Plan.checked(today, planned, may_change_sources) is not none
}

test "a better start or a better source is accepted, as is no change" {
  better = each(leaf, mirror("leaf", "hub", start: 10), mirror("leaf", "top", start: 10))
  expect is_accepted([hub, leaf], [hub, better])
}

test "with new sources ruled out, only a better start is accepted" {
  expect is_accepted(
    [hub, leaf],
    [hub, mirror("leaf", "hub", start: 10)],
    may_change_sources: false,
  )
  expect not is_accepted(
    [hub, leaf],
    [hub, mirror("leaf", "top", start: 10)],
    may_change_sources: false,
  )
}

test "a locked mirror can't be shifted, even for the better" {
  expect not is_accepted([hub, leaf], [Mirror { ..hub, schedule: hub.schedule.through(20) }, leaf])
}

test "a plan can't take a busy connection, slow a mirror or change anything else" {
  worse = each(
    mirror("leaf", "top", start: 9),
    mirror("leaf", "hub", start: 31),
    mirror("leaf", "hub", start: 30, duration: 5),
    mirror("leaf", "hub", interval: 30),
    Mirror { ..leaf, limit: 3 },
    Mirror { ..leaf, allowance: 0 },
  )
  expect not is_accepted([hub, leaf], [hub, worse])
  expect not is_accepted([hub, leaf], [hub])
}

test "a mirror may be slowed to get a host back under its limit" {
  expect is_accepted([hub, mirror("leaf", "top")], [hub, leaf])
}

test "an overload that a plan leaves as it is doesn't excuse slowing a mirror" {
  stuck = mirror("stuck", "top")
  expect is_accepted([hub, stuck, leaf], [hub, stuck, mirror("leaf", "hub", start: 29)])
  expect not is_accepted([hub, stuck, leaf], [hub, stuck, mirror("leaf", "hub", start: 31)])
}

test "easing an overload doesn't excuse slowing a mirror that could have stayed" {
  before = [hub, mirror("crowded", "top"), leaf]
  eased = mirror("crowded", "top", start: 10)
  expect is_accepted(before, [hub, eased, leaf])
  expect not is_accepted(before, [hub, eased, mirror("leaf", "hub", start: 31)])
}

test "a mirror may be slowed by one above it that had to move" {
  below = mirror("below", "crowded", start: 10)
  expect is_accepted(
    [hub, mirror("crowded", "top"), below],
    [hub, mirror("crowded", "top", start: 10), below],
  )
}

test "a mirror can't be slowed just to give its connection to another" {
  narrow = Mirror { ..hub, limit: 1 }
  first = mirror("first", "hub", start: 10)
  expect not is_accepted(
    [narrow, first, leaf],
    [narrow, mirror("first", "hub", start: 30), mirror("leaf", "hub", start: 10)],
  )
}

test "a plan has to allow for a late copy, for both its connection and its delay" {
  tardy = Mirror { ..hub, allowance: 3 }
  source: Text = each("top", "hub")
  expect is_accepted([tardy, leaf], [tardy, mirror("leaf", source, start: 13)])
  expect not is_accepted([tardy, leaf], [tardy, mirror("leaf", source, start: 12)])
}
