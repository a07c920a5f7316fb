import random
import ./clock { day }
import ./network { Origin }
import ./samples { mirror }

// The hub finishes at ten past each hour.
fn two_steps(interval: Int, start: Int) -> Network {
  Network(Origin { name: "top" }, [
    mirror("leaf", "hub", interval: interval, start: start),
    mirror("hub", "top"),
  ])
}

test "the stalest mirror and the average come from the worst delays" {
  all = standings(two_steps(60, 5))
  expect all.map(it => it.delays.worst.delay) == [59 + 10 + 55 + 10, 59 + 10]
  expect stalest(all)?.mirror.name == "leaf"
  expect average_worst(all) == 102
  expect stalest([]) is none and average_worst([]) == 0
}

test "each stop has its own mirror's hop" {
  expect stops(two_steps(60, 5), 30, :on_time).map(it => it.hop)
    == [Hop { ready: 70, began: 125, finished: 135 }, Hop { ready: 30, began: 60, finished: 70 }]
}

test "a near miss is a copy that began just too soon" {
  (interval, start, missed_by) = each(
    (60, 5, some(5)),
    (60, 9, some(1)),
    (60, 10, none),
    (240, 235, some(15)),
    (240, 234, none),
    (15, 5, none),
  )
  expect stops(two_steps(interval, start), 0, :on_time)[0].missed_by() == missed_by
}

test "the tree's allowance is cut short where a copy would outlast its interval" {
  brisk = Network(Origin { name: "o", allowance: 10 }, [mirror("d", "o", interval: 5, duration: 4)])
  expect standings(brisk)[0].delays.worst == Case { delay: 9, release: 1 }
}

// A slow model, which shares no arithmetic with the code. It makes each copy in turn, and asks
// `overrun` how much of its allowance that one takes. It gives the delay of each of the day's
// releases.
fn simulated_delays(network: Network, last: Mirror, overrun: fn(Int) -> Int) -> List<Int> {
  var arrivals = List.filled_by(day, release => Int(release))
  for step in network.line_to(last) {
    var begin = step.schedule.start, delivered = 0
    while delivered < day {
      next_begin = begin + step.schedule.interval
      allowance = step.allowance else network.origin.allowance
      finish = min(begin + step.schedule.duration + overrun(allowance), next_begin)
      while delivered < day and arrivals[delivered] <= begin {
        arrivals[delivered] = finish
        delivered += 1
      }

      begin = next_begin
    }
  }

  List.filled_by(day, release => arrivals[release] - release)
}

test "delays match a simulation in which each copy runs as late as it likes" (seed: u16) {
  var rng = random.new(seed)
  network = samples.late_network(seed)
  for standing in standings(network) {
    (best, worst) = (standing.delays.best, standing.delays.worst)
    on_time = simulated_delays(network, standing.mirror, _ => 0)
    expect on_time.min() == best.delay and on_time[best.release] == best.delay
    expect on_time.max() == standing.worst_on_time.delay
    expect (standing.delays.average * day - on_time.sum()).abs() <= day / 2

    late = simulated_delays(network, standing.mirror, allowance => allowance)
    expect late.max() == worst.delay and late[worst.release] == worst.delay

    mixed = simulated_delays(network, standing.mirror, allowance => rng.below(allowance + 1))
    expect mixed.all(it => best.delay <= it <= worst.delay)
  }
}
