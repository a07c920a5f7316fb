import test_tabs { BrowserTab, css, open_blank_tab, open_tab, wait }
import ../helpers { rows }

with test_tabs

fn open_on_phone() -> BrowserTab {
  tab = open_blank_tab()
  tab.add_touch_screen()
  tab.resize(390, 800)
  tab.visit("/")
  tab
}

fn lane(name: Str) -> Text { css("[data-mirror={name}]") }

fn selected(tab: BrowserTab) -> Text { tab.texts(css(".inspector h2")).join("") }

fn is_untouched(tab: BrowserTab) -> Bool {
  tab.is_visible("Example tree")
    and tab.texts(css(".summary .figure"))[0] == "12 h 34 min"
    and tab.is_disabled("Undo")
    and tab.stored(:local, "mirrors") is none
}

test "a tap that slips selects its mirror, and changes nothing" {
  tab = open_on_phone()
  for (name, slip) in [("denver", -5.0), ("cape-town", 4.0), ("frankfurt", 5.0), ("denver", 11.0)] {
    tab.finger_down(lane(name), 60.0, 15.0)
    tab.finger_move(lane(name), 60.0 + slip, 15.0)
    tab.finger_up()
    wait(1s)
    expect selected(tab) == name and is_untouched(tab)
  }
}

test "two fingers that spread on a lane change nothing" {
  tab = open_on_phone()
  tab.finger_down(lane("denver"), 60.0, 15.0)
  tab.finger_down(lane("denver"), 100.0, 15.0, finger: 2)
  tab.finger_move(lane("denver"), 20.0, 15.0)
  tab.finger_move(lane("denver"), 140.0, 15.0, finger: 2)
  tab.finger_up()
  tab.finger_up(finger: 2)
  expect is_untouched(tab)
}

test "a second finger abandons a drag" {
  tab = open_on_phone()
  tab.finger_down(lane("denver"), 60.0, 15.0)
  tab.finger_move(lane("denver"), 100.0, 15.0)
  expect not is_untouched(tab)
  tab.finger_down(lane("denver"), 140.0, 15.0, finger: 2)
  expect is_untouched(tab)
  tab.finger_move(lane("denver"), 120.0, 15.0)
  tab.finger_move(lane("denver"), 170.0, 15.0, finger: 2)
  tab.finger_up()
  tab.finger_up(finger: 2)
  expect is_untouched(tab)
}

test "a longer drag shifts a lane as one step, and says so on the screen" {
  tab = open_on_phone()
  tab.finger_down(lane("denver"), 60.0, 15.0)
  tab.finger_move(lane("denver"), 100.0, 15.0)
  tab.finger_up()
  wait(1s)
  expect rows(tab).has("denver,montreal,120,01:30,20,1,Sam,,")
  box = tab.bounding_box(css("[data-kind]", text: "denver now starts every 2 h from 01:30."))
  expect box.x >= 0.0 and box.x + box.width <= 390.0
  expect box.y >= 0.0 and box.y + box.height <= 800.0
  tab.click("Undo")
  expect rows(tab).has("denver,montreal,120,00:20,20,1,Sam,,") and tab.is_disabled("Undo")
}

test "a mouse still shifts a lane by a few pixels, with no message" {
  tab = open_tab("/")
  tab.resize(1400, 900)
  tab.point_at(lane("denver"), 200.0, 15.0)
  tab.pointer_down()
  tab.point_at(lane("denver"), 205.0, 15.0)
  tab.pointer_up()
  expect rows(tab).has("denver,montreal,120,00:25,20,1,Sam,,")
  expect not tab.has_text(css("body"), "now starts")
}
