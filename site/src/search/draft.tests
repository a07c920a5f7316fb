import ../rules/connections
import ../rules/report
import ../rules/samples

test "a draft agrees with the proved figures" (seed: u16) {
  network = each(samples.network(seed), samples.odd_network(seed), samples.late_network(seed))
  draft = Draft(network)
  expect draft.hosts[1..].map(it => it.worst)
    == report.standings(network).map(it => it.delays.worst.delay)
  expect draft.under(origin).any(it => draft.is_crowded(it))
    == not connections.overloads(network).is_empty()
}

test "lifting a mirror cuts off those under it, until it's put back" (seed: u16) {
  whole = Draft(samples.network(seed))
  var draft = copy whole
  draft.lift(1)
  expect draft.hosts.count(it => it.waves is none) == 1 + whole.under(1).size
  draft.put(1, whole.place_of(1))
  expect draft.hosts.map(it => (it.worst, it.load)) == whole.hosts.map(it => (it.worst, it.load))
}
