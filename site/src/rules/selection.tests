import ./changes
import ./samples { mirror, plan_by_hand }

const hub = mirror("hub", "top")

test "a mirror that's left out keeps both its start and its source, and the rest still change" {
  (a, b) = (mirror("a", "hub", start: 5), mirror("b", "hub", start: 5))
  (new_a, new_b) = (mirror("a", "top", start: 20), mirror("b", "hub", start: 10))
  full = plan_by_hand([hub, a, b], [hub, new_a, new_b])
  (names, expected): (List<Name>, List<Mirror>) = each(
    ([], [hub, new_a, new_b]),
    (["a"], [hub, a, new_b]),
    (["b"], [hub, new_a, b]),
    (["a", "b"], [hub, a, b]),
  )
  expect Selection.without(full, names) is some(made)
    and made.plan.after.mirrors == expected
    and made.left_out() == names
}

test "a mirror can't stay on a connection that the plan gives to another" {
  full = plan_by_hand(
    [hub, mirror("a", "top", start: 10), mirror("b", "hub")],
    [hub, mirror("a", "top", start: 20), mirror("b", "top", start: 10)],
    limit: 1,
  )
  expect Selection.without(full, ["a"]) is none
  expect Selection.without(full, each(["b"], ["a", "b"])) is not none
}

test "a mirror can't stay under one that the plan puts under it" {
  daily = mirror("daily", "top", interval: 1440)
  full = plan_by_hand(
    [daily, mirror("a", "daily"), mirror("b", "a")],
    [daily, mirror("a", "b", start: 20), mirror("b", "top", start: 10)],
  )
  expect Selection.without(full, ["b"]) is none
  expect Selection.without(full, ["a"]) is not none
}

test "a mirror can't be left to miss a source that the plan shifts" {
  full = plan_by_hand(
    [hub, mirror("a", "hub", start: 10)],
    [mirror("hub", "top", start: 5), mirror("a", "hub", start: 15)],
  )
  expect Selection.without(full, each(["a"], ["hub"])) is none
  expect Selection.without(full, ["a", "hub"]) is not none
}

test "today's overload may stay" {
  full = plan_by_hand([hub, mirror("a", "top")], [hub, mirror("a", "top", start: 10)], limit: 1)
  expect Selection.without(full, ["a"])?.plan.after == full.before
}

fn effect_on_first(full: Plan, left_out: [Name]) -> Text {
  made = Selection.without(full, left_out) else panic("the rest is refused")
  changes.outcomes(made)[0].effect()
}

test "a change is only said to help others while it still does" {
  // In both plans `first` makes way for b. In one, it also finishes nearer to a's start.
  (first, later) = (mirror("first", "top"), mirror("first", "top", start: 10))
  (a, b) = (mirror("a", "first", start: 20), mirror("b", "side"))
  side = mirror("side", "top", start: 30)
  freeing = plan_by_hand([first, side, b], [later, side, mirror("b", "top")], limit: 1)
  feeding = plan_by_hand([first, side, b, a], [later, side, mirror("b", "top"), a], limit: 1)

  stays = "Its worst delay stays at 1 h 9 min (release at 00:11)"
  expect effect_on_first(freeing, []) == "{stays}, and the change helps other mirrors."
  expect effect_on_first(freeing, ["b"]) == "{stays}."
  expect effect_on_first(feeding, ["b"]) == "{stays}, and the change helps other mirrors."
}

test "a mirror that doesn't change isn't said to help others" {
  full = plan_by_hand([hub, mirror("a", "hub", start: 5)], [hub, mirror("a", "hub", start: 10)])
  expect effect_on_first(full, []) == "Its worst delay stays at 1 h 9 min (release at 00:01)."
}
