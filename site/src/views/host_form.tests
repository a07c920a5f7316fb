import json
import test_tabs { BrowserTab, css, open_tab }
import ../helpers { brisk, open_with, pair, pick, rows, small }
import ../rules/sheet

with test_tabs

fn problem(tab: BrowserTab) -> List<Text> { tab.texts(css("form [role=alert]")) }

test "a mirror is added under the selected one, and is still there after a reload" {
  tab = open_with(small)
  pick(tab, "hub")
  tab.click("Add a mirror")
  tab.type("Name", " twig ")
  tab.type("Volunteer", "Di")
  tab.type("Every", "2 h")
  tab.type("Starting at (UTC)", "14:45")
  expect tab.texts(css("#start-hint")) == ["Copies at 00:45, 02:45, 04:45…"]
  tab.type("Minutes per copy", "7")
  tab.type("Connection limit", "3")
  tab.click("Save")
  expect tab.texts(css(".inspector h2")) == ["twig"]
  expect tab.texts(css(".case strong")) == ["4 h 41 min", "42 min"]
  tab.reload()
  expect tab.texts(css(".host .name")) == ["top", "hub", "leaf", "twig", "side"]
  expect rows(tab).last() == "twig,hub,120,00:45,7,3,Di,,"
}

test "a mistake keeps the form open with what was typed, and changes nothing" {
  tab = open_with(small)
  tab.click("Add a mirror")
  tab.click("Save")
  expect problem(tab) == ["Give it a name."]
  tab.type("Name", "hub")
  expect problem(tab) == []
  tab.click("Save")
  expect problem(tab) == ["There's already a server called hub."]
  tab.type("Minutes per copy", "241")
  tab.click("Save")
  expect problem(tab)[0].starts_with("A copy can't take longer")
  expect tab.value("Name") == "hub"
  tab.press("escape")
  expect tab.is_disabled("Undo")
  tab.click("Add a mirror")
  expect tab.value("Name") == "" and problem(tab) == []
}

test "an edit changes the delays, and can be undone and redone" {
  tab = open_with(small)
  tab.click("Edit")
  tab.type("Starting at (UTC)", "00:40")
  tab.click("Save")
  expect tab.texts(css(".worst"))[1] == "4 h 49 min"
  tab.click("Undo")
  expect tab.texts(css(".worst"))[1] == "8 h 44 min" and tab.is_disabled("Undo")
  tab.press("ctrl+shift+z")
  expect tab.texts(css(".worst"))[1] == "4 h 49 min" and tab.is_disabled("Redo")
  tab.press("ctrl+z")
  expect tab.texts(css(".worst"))[1] == "8 h 44 min"
}

test "saving an untouched form changes nothing, even with an unusual interval" {
  tab = open_with(small.replace("240,00:10", "48,00:10"))
  pick(tab, each("top", "hub"))
  tab.click("Edit")
  tab.click("Save")
  expect tab.count(css("form")) == 0 and tab.is_disabled("Undo")
}

test "a mirror can't be put under itself, and renaming a source keeps its mirrors" {
  tab = open_with(small)
  pick(tab, "hub")
  tab.click("Edit")
  expect tab.texts(css("form select option"))[..3] == ["top", "side", "5 min"]
  tab.type("Name", "core")
  tab.click("Save")
  pick(tab, "top")
  tab.click("Edit")
  tab.type("Name", "peak")
  tab.type("Connection limit", "")
  tab.click("Save")
  expect rows(tab) == [
    "peak,,,,,,,,0", "core,peak,240,00:10,30,1,Ada,yes,", "leaf,core,240,00:35,20,,Bo,,",
    "side,peak,60,00:45,10,0,Cy,,",
  ]
}

test "a mirror is unlocked and removed, and its mirrors move up" {
  tab = open_with(small)
  pick(tab, "hub")
  tab.click("Unlock")
  expect rows(tab)[1] == "hub,top,240,00:10,30,1,Ada,,"
  tab.click("Remove hub")
  expect tab.is_visible("Removed hub. Its mirrors now copy from top.")
  expect rows(tab)[1..] == ["leaf,top,240,00:35,20,,Bo,,", "side,top,60,00:45,10,0,Cy,,"]
  expect tab.texts(css(".inspector h2")) == ["top"]
}

test "two tabs at once don't undo or bring back each other's work" {
  first = open_with(small)
  second = open_tab("/")
  first.click("Lock")
  first.click("Edit")
  second.click("Remove leaf")
  first.click("Save")
  expect problem(first) == ["This mirror has been renamed or removed in another tab."]
  first.click("Cancel")
  expect first.is_disabled("Undo")
  expect first.texts(css(".host .name")) == ["top", "hub", "side"]
}

test "saving a form doesn't take off a lock that another tab put on meanwhile" {
  first = open_with(small)
  second = open_tab("/")
  first.click("Edit")
  first.type("Volunteer", "Di")
  second.click("Lock")
  first.click("Save")
  expect rows(first)[2] == "leaf,hub,240,00:35,20,,Di,yes,"
}

// For each of the leaf's fields but its name, two new values.
const edits: List<(Text, Text, Text)> = [
  ("Copies from", "top", "side"),
  ("Every", "2 h", "6 h"),
  ("Starting at (UTC)", "00:50", "01:05"),
  ("Minutes per copy", "7", "9"),
  ("Connection limit", "3", "4"),
  ("Volunteer", "Di", "Ed"),
  ("Its own allowance", "2", "6"),
]

const lock = "Locked, so suggestions leave it alone"

fn fields(tab: BrowserTab) -> List<Text> {
  edits.map(it => tab.value(it.0)) + [tab.value("Name"), "{tab.is_checked(lock)}"]
}

fn edit_leaf(tab: BrowserTab) {
  pick(tab, "leaf")
  tab.click("Edit")
}

test "a form takes another tab's changes to all but what was typed, and saves what it shows" {
  set_time_limit(4m)
  (label, typed, _) = edits[each(0..edits.size)]
  first = open_with(small)
  second = open_tab("/")
  edit_leaf(first)
  first.type(label, typed)

  edit_leaf(second)
  for (other, _, value) in edits { second.type(other, value) }
  second.click(lock)
  second.click("Save")

  // The answer is the form as it would be if it had been opened only now.
  edit_leaf(second)
  second.type(label, typed)
  expected = fields(second)
  second.click("Cancel")

  expect fields(first) == expected
  first.click("Save")
  edit_leaf(first)
  expect fields(first) == expected
}

test "the origin's form does the same" {
  first = open_with(small)
  second = open_tab("/")
  (own, other) = each(("Name", "Connection limit"), ("Connection limit", "Name"))
  for tab in [first, second] {
    pick(tab, "top")
    tab.click("Edit")
  }

  first.type(own, "5")
  second.type(other, "5")
  second.click("Save")
  first.click("Save")
  expect rows(first)[0] == "5,,,,,5,,,0"
}

test "a form follows its source's new name, and an unusual interval" {
  first = open_with(small)
  first.click("Edit")
  first.type("Name", "twig")
  changed = sheet.read(small.replace("hub", "core").replace("240,00:35", "48,00:35")).network
  first.store(:local, "mirrors", json.encode(changed))
  expect first.value("Every") == "48"
  first.click("Save")
  expect rows(first)[2] == "twig,core,48,00:35,20,,Bo,,"
}

test "a mirror's own allowance is whole minutes that fit its interval" {
  tab = open_with(brisk)
  tab.click("Edit")
  for (typed, reason) in [("2", "outlast"), ("-1", "whole number"), ("1.5", "whole number")] {
    tab.type("Its own allowance", typed)
    tab.click("Save")
    expect problem(tab)[0].contains(reason)
  }

  tab.type("Its own allowance", "1")
  tab.click("Save")
  tab.click("Edit")
  tab.type("Minutes per copy", "5")
  tab.click("Save")
  expect problem(tab)[0].contains("outlast")
  expect rows(tab)[1] == "d,o,5,00:00,4,,,,1"
  tab.type("Its own allowance", "")
  tab.click("Save")
  expect rows(tab)[1] == "d,o,5,00:00,5,,,,"
}

test "editing the origin keeps the tree's allowance" {
  tab = open_with(pair)
  pick(tab, "o")
  tab.click("Edit")
  tab.type("Name", "peak")
  tab.click("Save")
  expect rows(tab)[0] == "peak,,,,,,,,3"
}
