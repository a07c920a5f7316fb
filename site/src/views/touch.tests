import random
import test_tabs { BrowserTab, css, open_tab, wait }
import ../helpers { open_on_phone, rows }

with test_tabs

fn lane(name: Str) -> Text { css(".lane[data-host={name}]") }

fn selected(tab: BrowserTab) -> Text { tab.texts(css(".inspector h2")).join("") }

fn is_untouched(tab: BrowserTab) -> Bool {
  tab.is_visible("Example tree")
    and tab.texts(css(".summary .figure"))[0] == "12 h 34 min"
    and tab.is_disabled("Undo")
    and tab.stored(:local, "mirrors") is none
}

test "a tap that slips selects its mirror, and changes nothing" {
  tab = open_on_phone()
  for (name, slip) in [("denver", -5.0), ("cape-town", 4.0), ("frankfurt", 5.0), ("denver", 11.0)] {
    tab.finger_down(lane(name), 60.0, 15.0)
    tab.finger_move(lane(name), 60.0 + slip, 15.0)
    tab.finger_up()
    wait(1s)
    expect selected(tab) == name and is_untouched(tab)
  }
}

test "two fingers that spread on a lane change nothing" {
  tab = open_on_phone()
  tab.finger_down(lane("denver"), 60.0, 15.0)
  tab.finger_down(lane("denver"), 100.0, 15.0, finger: 2)
  tab.finger_move(lane("denver"), 20.0, 15.0)
  tab.finger_move(lane("denver"), 140.0, 15.0, finger: 2)
  tab.finger_up()
  tab.finger_up(finger: 2)
  expect is_untouched(tab)
}

test "a second finger abandons a drag" {
  tab = open_on_phone()
  tab.finger_down(lane("denver"), 60.0, 15.0)
  tab.finger_move(lane("denver"), 100.0, 15.0)
  expect not is_untouched(tab)
  tab.finger_down(lane("denver"), 140.0, 15.0, finger: 2)
  expect is_untouched(tab)
  tab.finger_move(lane("denver"), 120.0, 15.0)
  tab.finger_move(lane("denver"), 170.0, 15.0, finger: 2)
  tab.finger_up()
  tab.finger_up(finger: 2)
  expect is_untouched(tab)
}

test "a longer drag shifts a lane as one step, and says so on the screen" {
  tab = open_on_phone()
  tab.finger_down(lane("denver"), 60.0, 15.0)
  tab.finger_move(lane("denver"), 100.0, 15.0)
  tab.finger_up()
  wait(1s)
  expect rows(tab).has("denver,montreal,120,01:30,20,1,Sam,,")
  box = tab.bounding_box(css("[data-kind]", showing: "denver now starts every 2 h from 01:30."))
  expect box.x >= 0.0 and box.x + box.width <= 390.0
  expect box.y >= 0.0 and box.y + box.height <= 800.0
  tab.click("Undo")
  expect rows(tab).has("denver,montreal,120,00:20,20,1,Sam,,") and tab.is_disabled("Undo")
}

test "a drag that comes back to where it landed changes nothing, and says nothing" {
  tab = open_on_phone()
  tab.finger_down(lane("denver"), 60.0, 15.0)
  tab.finger_move(lane("denver"), 100.0, 15.0)
  expect not is_untouched(tab)
  tab.finger_move(lane("denver"), 60.0, 15.0)
  tab.finger_up()
  wait(1s)
  expect tab.has_text(css(".about"), "Copies from montreal every 2 h from 00:20")
  expect is_untouched(tab) and not tab.has_text(css("body"), "now starts")
}

test "a mouse still shifts a lane by a few pixels, with no message" {
  tab = open_tab("/")
  tab.resize(1400, 900)
  tab.point_at(lane("denver"), 200.0, 15.0)
  tab.pointer_down()
  tab.point_at(lane("denver"), 205.0, 15.0)
  tab.pointer_up()
  expect rows(tab).has("denver,montreal,120,00:25,20,1,Sam,,")
  expect not tab.has_text(css("body"), "now starts")
}

fn label(name: Str) -> Text { css(".host .name", text: name) }

test "a finger that rests on a name drags it to another source" {
  tab = open_on_phone()
  tab.finger_down(label("denver"), 10.0, 8.0)
  wait(1s)
  tab.finger_move(label("nairobi"), 10.0, 8.0)
  tab.finger_up()
  expect rows(tab).has("denver,nairobi,120,00:20,20,1,Sam,,")
}

// The whole timeline shows at this height.
const tall = 1300

const neighbors: List<Text> = ["nairobi", "cape-town", "montreal", "denver", "vancouver"]

// A finger on a mirror's name or lane, at any height in it.
data Finger { number: Int, mirror: Text, target: Text, x: F64, y: F64 }

fn land(tab: BrowserTab, edit rng: random.Rng, number: Int) -> Finger {
  mirror = neighbors[rng.below(neighbors.size)]
  target = if rng.below(2) == 0 { lane(mirror) } else { label(mirror) }
  box = tab.bounding_box(target)
  (x, y) = (F64(5 + rng.below(20)), 1.0 + rng.float() * (box.height - 2.0))
  tab.finger_down(target, x, y, finger: number)

  // Resting on a name lifts its row.
  if rng.below(3) > 0 { wait(1s) }
  Finger { number, mirror, target, x, y }
}

// Slides to somewhere that's `distance` pixels from where the finger landed.
fn Finger.slide(self, tab: BrowserTab, edit rng: random.Rng, distance: F64) {
  angle = F64(rng.below(8)) * 0.785
  (x, y) = (@x + distance * angle.cos(), @y + distance * angle.sin())
  tab.finger_move(@target, x, y, finger: @number)
}

test "any tap on a name or a lane selects its mirror, and changes nothing" {
  set_time_limit(2m)
  var rng = random.new(each(1, 2))
  tab = open_on_phone(height: tall)
  for _ in 0..12 {
    finger = land(tab, edit rng, 1)
    for _ in 0..1 + rng.below(2) { finger.slide(tab, edit rng, 11.9 - F64(rng.below(3) * 3)) }
    tab.finger_up()
    wait(1s)
    expect is_untouched(tab) and selected(tab) == finger.mirror
  }
}

test "any touch that a second finger joins changes nothing" {
  set_time_limit(2m)
  var rng = random.new(each(1, 2))
  tab = open_on_phone(height: tall)
  for _ in 0..12 {
    first = land(tab, edit rng, 1)
    first.slide(tab, edit rng, F64(rng.below(3) * 30))
    second = land(tab, edit rng, 2)
    (leaving, staying) = if rng.below(2) == 0 { (first, second) } else { (second, first) }
    if rng.below(2) == 0 { leaving.slide(tab, edit rng, 40.0) }
    tab.finger_up(finger: leaving.number)
    staying.slide(tab, edit rng, 50.0)
    tab.finger_up(finger: staying.number)
    wait(1s)
    expect is_untouched(tab)
  }
}

test "a second finger counts wherever it lands, and only until the touch is over" {
  tab = open_on_phone(height: tall)
  (held, x, y) = each((lane("denver"), 50.0, 8.0), (label("denver"), 10.0, -68.0))
  for has_company in [true, false] {
    tab.finger_down(held, 10.0, 8.0)
    wait(1s)
    tab.finger_move(held, x, y)
    if has_company {
      tab.finger_down(css(".legend"), 20.0, 10.0, finger: 2)
      tab.finger_up(finger: 2)
    }

    tab.finger_up()
    wait(1s)
    expect is_untouched(tab) == has_company
  }
}

test "after a tap, the keys and the mouse still move a mirror" {
  tab = open_tab("/")
  tab.tap(label("denver"))
  wait(1s)
  tab.press("alt+shift+left")
  expect rows(tab).has("denver,heron-releases,120,00:20,20,1,Sam,,")
  tab.tap(label("denver"))
  wait(1s)
  tab.drag(label("denver"), label("nairobi"))
  expect rows(tab).has("denver,nairobi,120,00:20,20,1,Sam,,")
}
