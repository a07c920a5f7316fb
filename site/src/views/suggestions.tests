import test_tabs { BrowserTab, css, open_tab, wait }
import ../helpers { back_to_back, open_suggestions, pair, press, rows, settle, small }

with test_tabs

// With this, the only connection at the top is taken for too long to fit the leaf in.
const tight = small.replace("00:45,10", "00:45,20").replace("00:35,20", "00:35,45")

test "it shows what a plan saves, and what to ask of whom" {
  tab = open_suggestions(tight)
  expect tab.texts(css(".verdict h2, .verdict dd")) == [
    "Change 1 mirror",
    "9 h 9 min → 5 h 14 min",
    "to leaf, for a release at 00:11",
    "4 h 59 min → 3 h 41 min",
  ]
  expect tab.texts(css(".comparison :is(.mirror, .now, .saved)")) == [
    "leaf", "5 h 14 min", "−3 h 55 min", "hub", "4 h 29 min", "same", "side", "1 h 19 min", "same",
  ]
  expect tab.texts(css(".comparison .release"))
    == ["release at 00:11", "release at 00:11", "release at 00:46"]
  bars = tab.bounding_boxes(css(".comparison li:first-child .bars span"))
  expect (bars[0].width / bars[1].width - 314.0 / 235.0).abs() < 0.01
  expect tab.texts(css(".volunteer :is(h3, h4, p:not(.cron), code)")) == [
    "Bo",
    "leaf",
    "Start every 4 h from 00:40 UTC instead of 00:35.",
    "40 0-23/4 * * *",
    "Its worst delay falls from 9 h 9 min (release at 00:11) to 5 h 14 min (release at 00:11).",
  ]
}

test "a list can be copied or downloaded, even after the plan is applied" {
  tab = open_suggestions(tight)
  tab.double_click("Apply to my tree")
  expect rows(tab)[2] == "leaf,hub,240,00:40,45,,Bo,,"
  expect tab.is_visible("Applied to 1 mirror")
  tab.click("Copy the changes for Bo")
  tab.click("Download all")
  expect tab.copied() is some(text)
    and text.starts_with(
      "Changes for Bo\nThe changes work as a set, so wait for the agreed time. Making only some can slow a mirror or cut it off.\n\nleaf\n- Start every 4 h from 00:40"
    )
  expect tab.copied() == tab.downloads()[0].text()
  tab.click("Undo")
  expect tab.is_visible("Change 1 mirror") and tab.is_disabled("Undo")
  tab.click("Apply to my tree")
  press(tab, "Search again")
  expect tab.is_visible("No change to suggest")
}

test "locking a mirror takes it out of the plan" {
  tab = open_suggestions(tight)
  press(tab, "Lock leaf")
  expect rows(tab)[2] == "leaf,hub,240,00:35,45,,Bo,yes,"
  expect tab.is_visible("No change to suggest") and tab.count(css(".volunteer")) == 0
}

test "the settings decide what's asked" {
  tab = open_suggestions(small.replace("00:35", "00:41"))
  expect tab.is_visible("Copy from top instead of hub.")
  press(tab, "Allow new sources")
  expect tab.is_visible("No change to suggest")
  press(tab, "Every minute")
  expect tab.is_visible("Start every 4 h from 00:40 UTC instead of 00:41.")
}

test "Few changes asks only for what saves hours, where Balanced asks for more" {
  tab = open_suggestions("""
    name,source,interval,start,duration,limit,volunteer,locked
    o,,,,,,,
    a,o,240,00:00,10,,Ann,yes
    b,a,240,00:05,5,,Bea,
    c,a,240,01:10,5,,Cal,
    """)
  for_b: List<Text> = [
    "b",
    "Start every 4 h from 00:10 UTC instead of 00:05.",
    "Its worst delay falls from 8 h 9 min (release at 00:01) to 4 h 14 min (release at 00:01).",
  ]
  for_c: List<Text> = [
    "c",
    "Start every 4 h from 00:10 UTC instead of 01:10.",
    "Its worst delay falls from 5 h 14 min (release at 00:01) to 4 h 14 min (release at 00:01).",
  ]
  press(tab, "Allow new sources")
  for (effort, expected) in [("Few changes", for_b), ("Balanced", for_b + for_c)] {
    press(tab, effort)
    expect tab.texts(css(".change :is(h4, p:not(.cron))")) == expected
  }
}

test "with new sources ruled out, applying a plan changes none" {
  tab = open_suggestions(small)
  expect tab.is_visible("Copy from top instead of hub.")
  press(tab, "Allow new sources")
  tab.click("Apply to my tree")
  expect rows(tab)[1..] == [
    "hub,top,240,00:10,30,1,Ada,yes,", "leaf,hub,240,00:40,20,,Bo,,", "side,top,60,00:45,10,0,Cy,,",
  ]
}

test "it says whether an overload is cleared" {
  tab = open_suggestions(small.replace("00:45", "00:39"))
  expect tab.texts(css(".limits")) == ["This brings every server back within its connection limit."]
  press(tab, "Lock side")
  expect tab.texts(css(".limits")) == [
    "top is still over its limit of 1, with 2 at 00:39. No free connection was found for a mirror that may be moved.",
  ]
}

test "a mirror that is slowed to keep a limit is shown as slower" {
  tab = open_suggestions(small.replace("00:10,30", "00:10,230"))
  expect tab.texts(css(".slower :is(.mirror, .now, .saved)"))
    == ["side", "7 h 59 min", "+6 h 50 min"]
  expect tab.is_visible("Let side copy from hub, every 1 h from 00:00 UTC.")
}

test "a lock that's set in another tab is kept by the plan on show" {
  first = open_suggestions(tight)
  open_tab("/").click("Lock")
  settle(first)
  expect rows(first)[2] == "leaf,hub,240,00:35,45,,Bo,yes,"
  expect first.is_visible("No change to suggest") and not first.is_visible("Apply to my tree")
}

test "a plan follows what another tab does" {
  first = open_suggestions(tight)
  open_tab("/").click("Remove leaf")
  settle(first)
  expect first.is_visible("No change to suggest")
}

// What each of this tab's download buttons gives.
fn downloads_on_offer(tab: BrowserTab) -> List<Text?> {
  earlier = tab.downloads().size
  for label in tab.texts(css(".suggestions button")) {
    if label.starts_with("Download") { tab.click(label) }
  }

  tab.downloads()[earlier..].map(it => it.text())
}

test "an applied plan's lists are still there after a reload" {
  tab = open_suggestions(tight)
  lists = downloads_on_offer(tab)
  expect lists.size == 1
  tab.click("Apply to my tree")
  expect downloads_on_offer(tab) == lists
  tab.reload()
  press(tab, "Suggestions")
  expect downloads_on_offer(tab) == lists
}

type Sequel = search_again | other_effort | same_sources | edit_tree | new_tree | other_tab

test "whatever is done next, the last applied plan's lists can be downloaded" {
  set_time_limit(2m)
  tab = open_suggestions(tight)
  lists = downloads_on_offer(tab)[0]
  tab.click("Apply to my tree")
  wait(1s)
  match Sequel.all[each(0..Sequel.all.size)] {
    :search_again => tab.click("Search again")
    :other_effort => tab.click("Every minute")
    :same_sources => tab.click("Allow new sources")
    :edit_tree => {
      tab.click("Trace a release")
      tab.click("Lock")
    }
    :new_tree => {
      tab.click("New")
      tab.click("The five-minute miss")
      tab.click("Replace")
    }
    :other_tab => open_tab("/").click("Remove leaf")
  }

  press(tab, "Suggestions")
  expect downloads_on_offer(tab).has(lists)
}

test "an overload that late copies cause is cleared, or else said to be theirs" {
  tab = open_suggestions(back_to_back)
  press(tab, "Allow new sources")
  expect tab.texts(css(".limits")) == ["This brings every server back within its connection limit."]
  press(tab, "Lock c")
  expect tab.texts(css(".limits"))[0].starts_with(
    "o is still over its limit of 1, with 2 at 00:00, only because of late copies. No free"
  )
}

test "while no copy can be late, it says that there's no slack, and leads to the allowance" {
  tab = open_tab("/")
  press(tab, "Suggestions")
  expect tab.has_text(css(".no-slack"), "This plan leaves no slack")
  tab.click("Set an allowance")
  expect tab.is_focused("Allowance for late copies")
  tab.type("Allowance for late copies", "1")
  tab.press("enter")
  settle(tab)
  expect tab.count(css(".no-slack")) == 0
}

test "a plan shortens the worst with late copies, though the worst on time grows" {
  tab = open_suggestions(pair)
  press(tab, "Allow new sources")
  expect tab.texts(css(".volunteer p:not(.cron)")) == [
    "Start every 1 h from 00:13 UTC instead of 00:10.",
    "Its copy may take up to 8 min.",
    "Its worst delay falls from 2 h 17 min (release at 00:01) to 1 h 20 min (release at 00:01).",
  ]
  tab.click("Apply to my tree")
  expect rows(tab) == ["o,,,,,,,,3", "a,o,60,00:00,10,,,yes,", "b,a,60,00:13,5,,,,"]
  tab.click("Trace a release")
  expect tab.texts(css(".case strong")) == ["1 h 20 min", "18 min", "1 h 17 min"]
  expect tab.count(css(".at-risk")) == 0
}
