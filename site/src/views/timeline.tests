import test_tabs { BrowserTab, css, open_blank_tab, wait }
import ../helpers { open_with, pair, pick, small }

with test_tabs

fn arrivals(tab: BrowserTab) -> List<Text> {
  tab.texts(css(".arrival")).map(text => text.words().list().last() else "")
}

test "it begins with the stalest mirror's worst release" {
  tab = open_with(small)
  expect tab.texts(css(".worst")) == ["4 h 29 min", "8 h 44 min", "1 h 9 min"]
  expect tab.texts(css(".figures small"))
    == ["release at 00:11", "release at 00:11", "release at 00:46"]
  expect tab.texts(css("[aria-selected=true] .name")) == ["leaf"]
  expect arrivals(tab) == ["00:11", "04:40", "08:55", "00:55"]
  expect tab.count(css(".lane.missed")) == 2
  expect tab.texts(css(".lane[data-host=leaf] .miss")) == ["5 min early"]
}

test "the worst and best cases follow the selection, and a chosen time stays" {
  tab = open_with(small)
  pick(tab, "side")
  expect arrivals(tab) == ["00:46", "04:40", "08:55", "01:55"]
  tab.click("Best case")
  expect arrivals(tab) == ["00:45", "04:40", "08:55", "00:55"]
  tab.type("Release time", "1210")
  pick(tab, "hub")
  expect arrivals(tab) == ["20:10", "20:40", "00:55", "20:55"]
  tab.type("A release at", "20:11")
  tab.press("tab")
  expect arrivals(tab) == ["20:11", "00:40", "04:55", "20:55"]
}

test "a release time that can't be read is put back" {
  tab = open_with(small)
  tab.type("A release at", "25:00")
  tab.press("tab")
  expect tab.value("A release at") == "00:11"
}

// The minutes at which each of these begins and ends, measured against the ruler on the screen.
fn drawn(tab: BrowserTab, selector: Str) -> List<(Int, Int)> {
  ticks = tab.bounding_boxes(css(".tick"))
  expect tab.texts(css(".tick"))[..2] == ["00:00", "02:00"]
  (zero, per_minute) = (ticks[0].x, (ticks[1].x - ticks[0].x) / 120.0)
  tab.bounding_boxes(css(selector)).map(box => {
    (from, to) = ((box.x - zero) / per_minute, (box.x + box.width - zero) / per_minute)
    (from.round().to_int_clamped(-999, 999), to.round().to_int_clamped(-999, 999))
  })
}

test "bars are drawn at their times" {
  tab = open_with(small)
  expect drawn(tab, ".wait") == [(11, 250), (280, 515), (11, 45)]
  expect drawn(tab, ".carry") == [(250, 280), (515, 535), (45, 55)]
  expect drawn(tab, ".lane[data-host=leaf] .copy") == [(35, 55), (275, 295), (515, 535)]
}

fn branches(tab: BrowserTab, part: Str) -> List<Int> {
  drawn(tab, ".branch.{part}").map(((from, to)) => (from + to) / 2)
}

test "lines run from where each source has the release to the mirrors that it feeds" {
  tab = open_with(small)
  expect branches(tab, "lower") == [11, 280]
  expect branches(tab, "whole") == [11, 11]
  expect branches(tab, "upper") == [280, 11]
}

test "locked mirrors and hosts over their limits are marked" {
  tab = open_with(small.replace("00:45", "00:39"))
  expect tab.texts(css(".host:has([aria-label=Locked])")) == ["hub"]
  expect tab.texts(css(".host:has([aria-label='Over its limit'])")) == ["top"]
}

test "the trace switches between copies on time and at their longest" {
  tab = open_with(pair)
  tab.type("Release time", "0")
  tab.click("On time")
  expect arrivals(tab) == ["00:00", "00:10", "00:15"]
  tab.click("Late")
  expect arrivals(tab) == ["00:00", "00:13", "01:18"]
}

fn pressed(tab: BrowserTab) -> List<Text> { tab.texts(css(".release [aria-pressed=true]")) }

test "a worst case picks late and a best case on time, and switching keeps the release" {
  tab = open_with(pair)
  tab.click("Best case")
  expect pressed(tab) == ["On time", "Best case"] and arrivals(tab) == ["00:00", "00:10", "00:15"]
  tab.click("Worst case")
  expect pressed(tab) == ["Late", "Worst case"] and arrivals(tab) == ["00:01", "01:13", "02:18"]
  tab.click("On time")
  expect pressed(tab) == ["On time"] and arrivals(tab) == ["00:01", "01:10", "01:15"]
  tab.click("b, for a release at 00:01")
  expect pressed(tab) == ["Late", "Worst case"]
}

test "with no copy that can be late, there's no switch" {
  expect not open_with(small).is_visible("On time")
}

test "the late part of each copy is drawn at its times, in a late trace only" {
  tab = open_with(small.replace("Ada,yes,", "Ada,yes,20"))
  expect drawn(tab, ".late:not(.other)") == [(280, 300)]
  expect drawn(tab, ".late.other") == [(40, 60), (280, 300), (520, 540)]
  expect tab.is_visible("Running late")
  tab.click("On time")
  expect tab.count(css(".late")) == 0 and drawn(tab, ".carry")[0] == (250, 280)
}

test "the axis marks each new day, at its midnight" {
  tab = open_with(small)
  expect tab.texts(css(".new-day")) == ["Release day"]
  tab.type("Release time", "600")
  expect tab.count(css(".new-day, .midnight")) == 0
  tab.type("Release time", "1200")
  expect tab.texts(css(".new-day")) == ["+1 day"]
  (label, line) = (tab.bounding_box(css(".new-day")), tab.bounding_box(css(".midnight")))
  expect (label.x + label.width / 2.0 - line.x).abs() < 1.0
  expect (tab.bounding_box(css(".tick", text: "00:00")).x - line.x).abs() < 1.0
}

fn shows_selected_lane(tab: BrowserTab, name: Str) -> Bool {
  (lane, ruler) =
    (tab.bounding_box(css(".lane[data-host={name}]")), tab.bounding_box(css(".ruler")))
  box = tab.bounding_box(css(".scrolling"))
  ruler.y + ruler.height <= lane.y and lane.y + lane.height <= min(800.0, box.y + box.height)
}

test "in a large tree, the selected lane starts on screen, and so does the headline" {
  many = List.filled_by(120, i => "\nm{i},top,{if i == 90 { 1440 } else { 60 }},00:00,5,,,,")
  tab = open_with(small + many.join(""))
  tab.resize(1400, 800)
  tab.reload()
  wait(1s)
  expect shows_selected_lane(tab, "m90")
  expect tab.bounding_box(css(".summary")).y > 0.0
  expect tab.bounding_boxes(css(".tick")).map(it => it.x)
    == tab.bounding_boxes(css(".gridline")).map(it => it.x)
  tab.click("All delays")
  tab.click("Trace the worst case for m19")
  wait(1s)
  expect shows_selected_lane(tab, "m19")

  // This is a new tab, since a reload would put the page back where it was scrolled to.
  phone = open_blank_tab()
  phone.resize(390, 800)
  phone.visit("/")
  wait(1s)
  expect shows_selected_lane(phone, "m90")
  expect phone.bounding_box(css(".release")).y == phone.bounding_box(css(".scrolling")).y
}
