import ./samples { mirror }

fn family() -> Network {
  Network(Origin { name: "top", limit: 2 }, [
    mirror("leaf", "middle"),
    Mirror { ..mirror("middle", "hub"), limit: 1 },
    mirror("hub", "top"),
    mirror("other", "top"),
  ])
}

fn links(network: Network) -> Text { network.mirrors.map(it => "{it.source}>{it.name}").join(" ") }

test "a line runs from the origin down, whatever the order of the list" {
  expect family().line_to(family().mirrors[0]).map(it => it.name) == ["hub", "middle", "leaf"]
}

test "each host has its own limit" {
  expect family().hosts().map(it => family().limit_of(it)) == [2, none, 1, none, none]
}

test "a name can't be used twice" {
  expect family().adding(mirror("hub", "top")) fails Flaw.same_name("hub")
  expect family().adding(mirror("top", "hub")) fails Flaw.same_name("top")
  expect family().replacing("hub", mirror("leaf", "top")) fails Flaw.same_name("leaf")
  expect family().with_origin(Origin { name: "hub" }) fails Flaw.same_name("hub")
}

test "a loop or a missing source is refused" {
  expect family().replacing("hub", mirror("hub", "leaf")) fails Flaw.cut_off("leaf")
  expect family().adding(mirror("new", "new")) fails Flaw.cut_off("new")
  expect family().adding(mirror("new", "nowhere")) fails Flaw.cut_off("new")
  expect family().possible_sources("middle") == ["top", "hub", "other"]
}

test "mirrors follow a source that is renamed" {
  expect links(family().replacing("hub", mirror("core", "other")))
    == "middle>leaf core>middle other>core top>other"
  expect links(family().with_origin(Origin { name: "peak" }))
    == "middle>leaf hub>middle peak>hub peak>other"
}

test "a mirror moves to a place among its new siblings" {
  expect links(family().moving(family().mirrors[0], "top", "other"))
    == "hub>middle top>hub top>leaf top>other"
  expect links(family().moving(family().mirrors[0], "top", none))
    == "hub>middle top>hub top>other top>leaf"
}

test "removing a mirror hands its mirrors to its source" {
  expect links(family().without(family().mirrors[1])) == "hub>leaf top>hub top>other"
}

test "a network has a largest size" {
  full = Network(Origin { name: "top" }, List.filled_by(max_mirrors, i => mirror("m{i}", "top")))
  expect full.adding(mirror("extra", "top")) fails Flaw.too_many
}

test "saved text that has a loop isn't read" {
  saved = json.encode(family())
  expect json.try_decode<Network>(saved) == family()
  expect json.try_decode<Network>(saved.replace(`"source":"hub"`, `"source":"leaf"`)) is none
}

// The claims say what an edit does if it's accepted. The rest of these tests say when it is.

fn is_under(network: Network, host: Str, name: Str) -> Bool {
  host == name or (network.mirror(host) is some(found) and is_under(network, found.source, name))
}

test "a mirror can be put under any host that isn't under it, and those are offered" (seed: u16) {
  network = samples.network(seed)
  for moved in network.mirrors {
    allowed = network.hosts().filter(it => not is_under(network, it, moved.name))
    expect network.possible_sources(moved.name) == allowed
    for source in network.hosts() {
      if allowed.has(source) {
        expect network.moving(moved, source, none) succeeds
        expect network.replacing(moved.name, Mirror { ..moved, source }) succeeds
      } else {
        expect network.moving(moved, source, none) fails Flaw.cut_off(_)
        expect network.replacing(moved.name, Mirror { ..moved, source }) fails Flaw.cut_off(_)
      }
    }
  }
}

test "any host can be renamed or given a new mirror, and any mirror removed" (seed: u16) {
  network = samples.network(seed)
  expect network.with_origin(Origin { name: "new" }) succeeds
  for host in network.hosts() { expect network.adding(mirror("new", host)) succeeds }
  for old_mirror in network.mirrors {
    expect network.replacing(old_mirror.name, Mirror { ..old_mirror, name: "new" }) succeeds
    expect network.without(old_mirror) succeeds
  }
}

test "a renamed mirror can't copy from its own old name" {
  expect family().replacing("other", mirror("renamed", "other")) fails Flaw.cut_off("renamed")
}
