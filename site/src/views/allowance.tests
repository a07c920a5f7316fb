import test_tabs { BrowserTab, css, open_tab, wait }
import ../helpers { open_with, pair, pick, rows }

with test_tabs

const field = "Allowance for late copies"
const refusal = "The allowance for late copies has to be a whole number of minutes, from 0 to 1440."

fn allow(tab: BrowserTab, typed: Str) {
  tab.type(field, typed)
  tab.press("enter")
}

test "the example starts at 0, and an allowance changes its figures and outlasts a reload" {
  tab = open_tab("/")
  expect tab.value(field) == "0"
  allow(tab, "5")
  tab.reload()
  expect tab.value(field) == "5"
  expect tab.texts(css(".summary .figure")) == ["12 h 39 min", "6 h 34 min", "All kept"]
  expect tab.is_visible("cape-town, for a release at 08:11")
  expect tab.texts(css(".host:has(.at-risk) :is(.name, small)")) == ["sydney", "0 min"]
}

test "it's whole minutes from 0 to 1440" {
  tab = open_with(pair)
  for typed in ["1441", "-1", "1.5"] {
    expect not tab.is_visible(refusal)
    allow(tab, typed)
    expect tab.is_visible(refusal)
    expect tab.value(field) == "3" and tab.is_disabled("Undo")
    wait(11s)
  }

  allow(tab, "1440")
  expect rows(tab)[0] == "o,,,,,,,,1440" and not tab.is_visible(refusal)
  allow(tab, "")
  expect tab.value(field) == "0"
}

test "it's undone and shared between tabs, and the origin's open form doesn't put it back" {
  first = open_with(pair)
  second = open_tab("/")
  pick(second, "o")
  second.click("Edit")
  second.type("Connection limit", "2")
  allow(first, "7")
  first.click("Undo")
  expect first.value(field) == "3"
  first.click("Redo")
  second.click("Save")
  expect second.value(field) == "7" and rows(first)[0] == "o,,,,,2,,,7"
}

test "a new tree starts at 0, and takes an allowance before it has mirrors" {
  tab = open_with(pair)
  tab.click("New")
  tab.click("An empty tree")
  tab.click("Replace")
  expect tab.value(field) == "0"
  allow(tab, "2")
  expect rows(tab) == ["origin,,,,,,,,2"]
}

// What the tree, the side panel and All delays say of the mirrors that are at risk.
fn risks(tab: BrowserTab) -> List<Text> {
  traced = tab.texts(css(".host:has(.at-risk) :is(.name, small), .inspector .at-risk strong"))
  tab.click("All delays")
  listed = tab.texts(css("tr:has(.at-risk) :is(button, .at-risk)"))
  tab.click("Trace a release")
  traced + listed
}

fn set_field(tab: BrowserTab, mirror: Str, label: Str, typed: Str) {
  pick(tab, mirror)
  tab.click("Edit")
  tab.type(label, typed)
  tab.click("Save")
}

test "a mirror's worst and its risk follow its source's allowance and its own start" {
  tab = open_with(pair)
  expect risks(tab) == ["b", "0 min", "At risk, with 0 min to spare.", "b", "0 min to spare"]
  set_field(tab, "a", "Its own allowance", "0")
  pick(tab, "b")
  expect tab.texts(css(".worst"))[1] == "1 h 17 min" and risks(tab) == []
  tab.click("Undo")
  expect tab.texts(css(".worst"))[1] == "2 h 17 min"
  set_field(tab, "b", "Starting at (UTC)", "00:12")
  expect tab.texts(css(".worst"))[1] == "2 h 19 min"
  expect risks(tab) == ["b", "2 min", "At risk, with 2 min to spare.", "b", "2 min to spare"]
}

test "a click that leaves the field still lands, whatever was typed" {
  tab = open_tab("/")
  tab.resize(1400, 900)
  (typed, target) = each(
    ("-1", css(".case:nth-child(2)")),
    ("12", css(".case:nth-child(2)")),
    ("12", css("button", text: "Best case")),
  )
  tab.type(field, typed)
  tab.click(target)
  expect tab.attribute("Best case", "aria-pressed") == "true"
}
