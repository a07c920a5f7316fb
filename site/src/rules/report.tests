import ./network { Origin }
import ./samples { mirror }

// The hub finishes at ten past each hour.
fn two_steps(interval: Int, start: Int) -> Network {
  Network(Origin { name: "top" }, [
    mirror("leaf", "hub", interval: interval, start: start),
    mirror("hub", "top"),
  ])
}

test "the stalest mirror and the average come from the worst delays" {
  all = standings(two_steps(60, 5))
  expect all.map(it => it.delays.worst.delay) == [59 + 10 + 55 + 10, 59 + 10]
  expect stalest(all)?.mirror.name == "leaf"
  expect average_worst(all) == 102
  expect stalest([]) is none and average_worst([]) == 0
}

test "each stop has its own mirror's hop" {
  expect stops(two_steps(60, 5), 30).map(it => it.hop)
    == [Hop { ready: 70, began: 125, finished: 135 }, Hop { ready: 30, began: 60, finished: 70 }]
}

test "a near miss is a copy that began just too soon" {
  (interval, start, missed_by) = each(
    (60, 5, some(5)),
    (60, 9, some(1)),
    (60, 10, none),
    (240, 235, some(15)),
    (240, 234, none),
    (15, 5, none),
  )
  expect stops(two_steps(interval, start), 0)[0].missed_by() == missed_by
}
