import ./network { Mirror }
import ./samples { mirror, under_top }

test "copies that run back to back share one connection" {
  network = under_top([mirror("a", "top", start: 0), mirror("b", "top", start: 10)], limit: 1)
  expect overloads(network).is_empty()
  expect daily_load(network, "top").sum() == 24 * 20
}

test "one minute of overlap is over the limit" {
  network = under_top([mirror("a", "top", start: 0), mirror("b", "top", start: 9)], limit: 1)
  expect overloads(network) == [Overload { host: "top", limit: 1, peak: 2, at: 9 }]
}

test "an overlap across midnight counts" {
  late = mirror("a", "top", interval: 1440, start: 1435)
  early = mirror("b", "top", interval: 1440, start: 2)
  expect overload(under_top([late, early], limit: 1), "top")?.at == 2
}

test "only a host's own mirrors count, and only against a limit" {
  expect overloads(under_top([mirror("a", "top"), mirror("b", "a"), mirror("c", "a")], limit: 1))
    == []
  expect overloads(under_top([mirror("a", "top")], limit: 0)).size == 1
}

test "each overloaded host is listed once, with the first minute of its peak" {
  network = under_top(
    [
      Mirror { ..mirror("a", "top"), limit: 0 },
      mirror("b", "top", start: 5),
      mirror("c", "top", interval: 1440, start: 127),
      mirror("d", "a", start: 30),
    ],
    limit: 1,
  )
  expect overloads(network) == [
    Overload { host: "top", limit: 1, peak: 3, at: 127 },
    Overload { host: "a", limit: 0, peak: 1, at: 30 },
  ]
}

test "a late copy keeps its connection, even past midnight" {
  tardy = Mirror { ..mirror("a", "top", start: 50), allowance: 3 }
  expect overloads(under_top([tardy, mirror("c", "top", start: 2)], limit: 1))
    == [Overload { host: "top", limit: 1, peak: 2, at: 2, fits_on_time: true }]
  expect overloads(under_top([tardy, mirror("c", "top", start: 3)], limit: 1)) == []
}

test "late copies aren't the only cause if a host is over at any minute on time" {
  tardy = Mirror { ..mirror("a", "top", start: 50), allowance: 3 }
  noon = mirror("noon", "top", interval: 1440, start: 725)
  expect overloads(under_top([tardy, mirror("c", "top"), noon], limit: 1))
    == [Overload { host: "top", limit: 1, peak: 2, at: 0, fits_on_time: false }]
}
