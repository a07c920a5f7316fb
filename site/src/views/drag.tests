import test_tabs { BrowserTab, css }
import ../helpers { open_with, rows, small }

with test_tabs

const leaf_lane = ".lane[data-host=leaf]"

// Presses on the leaf's lane and moves this many minutes along it, without letting go.
fn pull_leaf(tab: BrowserTab, minutes: F64) {
  ticks = tab.bounding_boxes(css(".tick"))
  tab.point_at(css(leaf_lane), 200.0, 15.0)
  tab.pointer_down()
  tab.point_at(css(leaf_lane), 200.0 + minutes * (ticks[1].x - ticks[0].x) / 120.0, 15.0)
}

test "dragging a lane shows the new delay at once, and saves it as one step" {
  tab = open_with(small)
  pull_leaf(tab, 60.0)
  expect tab.texts(css(".worst"))[1] == "5 h 44 min"
  expect tab.is_disabled("Undo")
  tab.pointer_up()
  expect rows(tab)[2] == "leaf,hub,240,01:35,20,,Bo,,"
  tab.click("Undo")
  expect rows(tab)[2] == "leaf,hub,240,00:35,20,,Bo,," and tab.is_disabled("Undo")
}

test "a lane snaps to its source's finish" {
  tab = open_with(small.replace("00:10,30", "00:10,57"))
  pull_leaf(tab, 30.0)
  tab.pointer_up()
  expect rows(tab)[2] == "leaf,hub,240,01:07,20,,Bo,,"
}

test "Escape abandons a drag" {
  tab = open_with(small)
  pull_leaf(tab, 60.0)
  tab.press("escape")
  tab.point_at(css(leaf_lane), 300.0, 15.0)
  tab.pointer_up()
  expect tab.texts(css(".worst"))[1] == "8 h 44 min" and tab.is_disabled("Undo")
}

test "a touch that the browser takes over abandons a drag" {
  tab = open_with(small)
  tab.finger_down(css(leaf_lane), 200.0, 15.0)
  tab.finger_move(css(leaf_lane), 260.0, 15.0)
  expect tab.texts(css(".worst"))[1] != "8 h 44 min"
  tab.cancel_touch()
  expect tab.texts(css(".worst"))[1] == "8 h 44 min" and tab.is_disabled("Undo")
}

test "a drag whose lane has gone doesn't go on without the button" {
  tab = open_with(small)
  pull_leaf(tab, 60.0)
  tab.press_in("Trace a release", "right")
  tab.pointer_up()
  expect tab.texts(css(".summary .figure"))[0] == "8 h 44 min"
  tab.click("Trace a release")
  tab.point_at(css(leaf_lane), 300.0, 15.0)
  expect tab.texts(css(".worst"))[1] == "8 h 44 min" and tab.is_disabled("Undo")
}

test "a mirror that gets its mirrors back by Undo shows them" {
  tab = open_with(small)
  tab.click(css(".name", text: "leaf"))
  tab.press("alt+shift+left")
  tab.click(css(".name", text: "side"))
  tab.click("Undo")
  expect tab.texts(css(".host .name")) == ["top", "hub", "leaf", "side"]
}

test "a click on a lane only selects its mirror" {
  tab = open_with(small)
  tab.click(css(".lane[data-host=side]"))
  expect tab.texts(css(".inspector h2")) == ["side"] and tab.is_disabled("Undo")
}

test "dragging a name onto another changes its source" {
  tab = open_with(small)
  tab.drag(css(".name", text: "hub"), css(".name", text: "side"))
  expect rows(tab).has("hub,side,240,00:10,30,1,Ada,yes,")
  expect tab.texts(css(".host .name")) == ["top", "side", "hub", "leaf"]
  expect tab.texts(css(".worst")) == ["1 h 9 min", "4 h 54 min", "9 h 9 min"]
}

test "the keys move a mirror too, but never out from under the origin" {
  tab = open_with(small)
  tab.click(css(".name", text: "leaf"))
  tab.press("alt+shift+left")
  expect rows(tab)[2] == "leaf,top,240,00:35,20,,Bo,,"
  tab.press("alt+shift+left")
  expect rows(tab)[2] == "leaf,top,240,00:35,20,,Bo,,"
  expect tab.is_visible("Every mirror has to be somewhere under top.")
}
