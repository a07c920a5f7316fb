import ./network { Network, Origin }
import ./samples { mirror }

expect window(600, 240) == Stretch { from: 580, to: 870 }
expect Stretch { from: 100, to: 300 }.percent(150) == 25.0
expect Stretch { from: -70, to: 250 }.ticks() == [-60, 0, 60, 120, 180, 240]

test "any window has a few ticks" (longest: u16) {
  expect 2 <= window(0, longest).ticks().size <= most_ticks
}

test "a midnight is named for its day" {
  expect [-1440, 0, 720, 1440, 2880].map(it => new_day(it) else "")
    == ["−1 day", "Release day", "", "+1 day", "+2 days"]
}

test "in a window of up to a week, every midnight is a tick" (
  release: clock.TimeOfDay,
  minutes: u16,
) {
  shown = window(release, minutes % (7 * day))
  for midnight in 0..shown.to by day { expect midnight < shown.from or shown.ticks().has(midnight) }
}

test "a copy shows if any of it is in the window" {
  hourly = Schedule { interval: 60, start: 0, duration: 10 }
  expect Stretch { from: 9, to: 120 }.copies(hourly).map(it => it.from) == [0, 60]
  expect Stretch { from: 10, to: 121 }.copies(hourly).map(it => it.to) == [70, 130]
  expect Stretch { from: 0, to: 10_000 }.copies(hourly) == [Stretch { from: 0, to: 10_000 }]
}

test "a copy's late part follows its usual duration" {
  longest = Schedule { interval: 60, start: 0, duration: 13 }
  expect Stretch { from: 11, to: 120 }.late_parts(longest, 10)
    == [Stretch { from: 10, to: 13 }, Stretch { from: 70, to: 73 }]
  expect Stretch { from: 11, to: 120 }.late_parts(longest, 13) == []
  expect Stretch { from: 0, to: 10_000 }.late_parts(longest, 10) == []
}

test "a line passes the lanes between a source and its later mirrors" {
  network = Network(Origin { name: "top" }, [
    mirror("a", "top"), mirror("b", "top"), mirror("a1", "a"), mirror("a2", "a"), mirror("x", "a1"),
    mirror("b1", "b"),
  ])
  found = lanes("top", report.stops(network, 30, :on_time))
  expect found.map(
    (name, lane) => "{name} {lane.has_next_sibling} {lane.passing.map(it => "{it}").join(",")}"
  ) == ["a true ", "a1 true 30", "x false 30,70", "a2 false 30", "b false ", "b1 false "]
}

test "every mirror gets a lane, whatever the order of the list" (seed: u16) {
  network = samples.network(seed)
  stops = report.stops(network, 0, :on_time)
  found = lanes(network.origin.name, stops)
  expect stops.all(it => found.get(it.mirror.name)?.stop == it)
}

test "a dragged copy lands on its source's finish if that's near, or else on a round time" {
  (dropped, landed) = each((44, 41), (38, 41), (283, 41), (45, 45), (37, 35), (-3, -5))
  expect snap(dropped, 41, 240, 3) == landed
}
