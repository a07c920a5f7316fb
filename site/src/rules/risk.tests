import ./network { Origin }
import ./samples { mirror }

fn spares(mirrors: List<Mirror>) -> List<Int?> {
  network = Network(Origin { name: "o", allowance: 3 }, mirrors)
  mirrors.map(it => minutes_to_spare(network, it))
}

test "the risk runs from the source's on-time finish until just before its latest" {
  (start, spare) = each((9, none), (10, some(0)), (12, some(2)), (13, none))
  expect spares([mirror("a", "o"), mirror("b", "a", start: start)]) == [none, spare]
}

test "it's the source's allowance that counts, as cut short" {
  b = mirror("b", "a", start: 10)
  expect spares([Mirror { ..mirror("a", "o"), allowance: 0 }, b]) == [none, none]
  expect spares([mirror("a", "o"), Mirror { ..b, allowance: 0 }]) == [none, 0]
  expect spares([mirror("a", "o", interval: 10, duration: 9), b]) == [none, none]
}

test "the closest of the day's calls is given, even across midnight" {
  // The first finishes at 00:10, 00:55, 01:40 and so on, and the second begins on odd minutes.
  often = mirror("b", "a", interval: 2, start: 1, duration: 1)
  expect spares([mirror("a", "o", interval: 45), often])[1] == 0
  nightly = mirror("a", "o", interval: 1440, start: 1429)
  expect spares([nightly, mirror("b", "a", interval: 1440, start: 1)])[1] == 2
}
