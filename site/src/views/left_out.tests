import test_tabs { BrowserTab, css, open_tab, wait }
import ../helpers { fan, open_on_phone, open_suggestions, pick, press, rows, settle, small }

with test_tabs

fn open_fan() -> BrowserTab {
  tab = open_suggestions(fan)
  press(tab, "Allow new sources")
  tab
}

fn figures(tab: BrowserTab) -> List<Text> { tab.texts(css(".verdict :is(h2, strong)")) }

fn asked(tab: BrowserTab) -> List<Text> { tab.texts(css(".volunteer :is(h3, h4)")) }

fn changed(tab: BrowserTab) -> List<Text> { tab.texts(css(".change h4")).sorted() }

fn left_out(tab: BrowserTab) -> List<Text> { tab.texts(css(".left-out .name")) }

fn download(tab: BrowserTab, label: Str = "Download all") -> Text {
  press(tab, label)
  tab.downloads().last()?.text() else panic("nothing was downloaded")
}

fn offers_a_move(tab: BrowserTab) -> Bool {
  tab.texts(css("button")).any(it => it == "Leave out" or it == "Put back")
}

test "a change that's left out goes from the figures and the lists, and the tree is untouched" {
  tab = open_fan()
  expect figures(tab) == ["Change 3 mirrors", "1 h 29 min", "1 h 19 min"]
  (tree, cards, whole) = (rows(tab), tab.texts(css(".volunteer")), download(tab))
  press(tab, "Leave out c")
  expect tab.texts(css(".verdict :is(h2, dd)")) == [
    "Change 2 mirrors",
    "2 h 22 min → 2 h 19 min",
    "to c, for a release at 00:01",
    "2 h → 1 h 32 min",
  ]
  expect tab.texts(css(".comparison :is(.mirror, .saved)"))
    == ["d", "−58 min", "c", "same", "b", "−55 min", "a", "same"]
  expect tab.texts(css(".volunteer")) == cards[..1]
  expect tab.is_visible("What to ask of 1 volunteer")
  expect whole.cut_text("\n\nChanges for Cal") is (to_bea, some(_)) and download(tab) == to_bea
  expect left_out(tab) == ["c"]
  expect rows(tab) == tree and tab.is_disabled("Undo")
}

test "several can be left out, and putting them back gives the full plan" {
  tab = open_fan()
  (screen, whole) = (tab.texts(css(".suggestions")), download(tab))
  press(tab, "Leave out c")
  press(tab, "Leave out b")
  expect figures(tab) == ["Change 1 mirror", "2 h 19 min", "1 h 45 min"]
  expect asked(tab) == ["Bea", "d"] and left_out(tab) == ["b", "c"]
  press(tab, "Copy the changes for Bea")
  expect tab.copied() is some(text) and text.contains("\nd\n") and not text.contains("\nb\n")
  press(tab, "Put back c")
  expect figures(tab) == ["Change 2 mirrors", "2 h 9 min", "1 h 33 min"]
  press(tab, "Put back b")
  expect tab.texts(css(".suggestions")) == screen and download(tab) == whole
}

test "Apply makes just the changes on screen, as one step" {
  tab = open_fan()
  press(tab, "Leave out c")
  lists = download(tab)
  expect offers_a_move(tab)
  press(tab, "Apply to my tree")
  expect rows(tab)[2..]
    == ["b,a,60,00:10,5,,Bea,,", "c,a,60,00:00,20,,Cal,,", "d,a,60,00:10,15,,Bea,,"]
  expect tab.texts(css(".summary .figure"))[..2] == ["2 h 19 min", "1 h 32 min"]
  expect tab.is_visible("Applied to 2 mirrors") and asked(tab) == ["Bea", "b", "d"]
  expect not offers_a_move(tab)

  press(tab, "Undo")
  expect tab.texts(css(".summary .figure"))[0] == "2 h 22 min" and tab.is_disabled("Undo")
  expect left_out(tab) == ["c"]
  press(tab, "Put back c")
  expect download(tab, label: "Download the lists of the last plan that you applied") == lists
}

test "it lasts while another view is open, and a new search forgets it" {
  tab = open_fan()
  press(tab, "Leave out c")
  press(tab, each("All delays", "Trace a release"))
  press(tab, "Suggestions")
  expect left_out(tab) == ["c"]
  press(tab, "Every minute")
  expect asked(tab) == ["Bea", "b", "d", "Cal", "c"] and left_out(tab) == []

  press(tab, "Leave out c")
  tab.type("Allowance for late copies", "3")
  tab.press("enter")
  settle(tab)
  expect tab.texts(css(".cron code")) == ["13 * * * *", "13 * * * *", "13 * * * *"]
  expect left_out(tab) == []
  press(tab, "Leave out c")
  expect figures(tab) == ["Change 2 mirrors", "2 h 22 min", "1 h 36 min"]
}

// Leaves out c, and comes back from an edit that was undone.
fn open_fan_after_an_undone_lock() -> BrowserTab {
  tab = open_fan()
  expect changed(tab) == ["b", "c", "d"]
  for label in ["Leave out c", "Trace a release", "Lock", "Undo", "Suggestions"] {
    press(tab, label)
  }

  tab
}

test "it outlasts an edit that's undone before Suggestions is opened again" {
  tab = open_fan_after_an_undone_lock()
  expect left_out(tab) == ["c"] and figures(tab)[0] == "Change 2 mirrors"
}

fn headings_of_kept_lists(tab: BrowserTab) -> List<Text> {
  text = download(tab, label: "Download the lists of the last plan that you applied")
  text.lines().filter(it => it.starts_with("Changes for")).map(it => Text(it))
}

test "a second plan's lists replace the first one's, and Undo doesn't bring those back" {
  tab = open_fan_after_an_undone_lock()
  press(tab, "Apply to my tree")
  press(tab, "Search again")
  expect headings_of_kept_lists(tab) == ["Changes for Bea"] and changed(tab) == ["c"]
  press(tab, "Apply to my tree")
  press(tab, "Undo")
  expect rows(tab)[2..]
    == ["b,a,60,00:10,5,,Bea,,", "c,a,60,00:00,20,,Cal,,", "d,a,60,00:10,15,,Bea,,"]
  expect headings_of_kept_lists(tab) == ["Changes for Cal"]
}

test "a lock forgets it, and so does a reload" {
  tab = open_fan()
  press(tab, "Leave out c")
  press(tab, "Lock b")
  expect asked(tab) == ["Cal", "c", "Bea", "d"] and left_out(tab) == []
  press(tab, "Leave out c")
  tab.reload()
  press(tab, "Suggestions")
  expect asked(tab).has("c") and left_out(tab) == []
}

test "redoing the full plan shows all of it as applied" {
  tab = open_fan()
  for label in ["Apply to my tree", "Undo", "Leave out c", "Redo"] { press(tab, label) }
  expect figures(tab) == ["Applied to 3 mirrors", "1 h 29 min", "1 h 19 min"]
  expect left_out(tab) == []
}

const detour = """
  name,source,interval,start,duration,limit,volunteer,locked,late
  o,,,,,1,,,0
  a,o,60,00:00,40,,Ann,yes,
  s,a,720,00:40,10,,,yes,
  e,s,60,00:00,30,,Eve,,
  """

test "with every change left out there's nothing to apply, and no note to a new source" {
  tab = open_suggestions(detour)
  cards = tab.texts(css(".volunteer"))
  expect asked(tab) == ["Eve", "e", "Ann"]
  expect tab.texts(css(".welcome")) == ["Let e copy from a, every 1 h from 00:40 UTC."]
  press(tab, "Leave out e")
  expect figures(tab) == ["Every change was left out"] and asked(tab) == []
  expect not tab.is_visible("Apply to my tree") and not tab.is_visible("Download all")
  press(tab, "Put back e")
  expect tab.texts(css(".volunteer")) == cards
  expect tab.is_visible("Apply to my tree") and tab.is_visible("Download all")
}

fn open_example() -> BrowserTab {
  tab = open_tab("/")
  press(tab, "Suggestions")
  tab
}

test "a change that another depends on only goes with it, and only once that's agreed" {
  tab = open_example()
  screen = tab.texts(css(".suggestions"))
  press(tab, "Leave out warsaw")
  expect tab.is_visible("Leave out 2 changes together?")
  expect tab.is_visible(
    "If only warsaw's change were left out, frankfurt would be over its connection limit. To avoid that, the change for denver can be left out too."
  )
  press(tab, "Cancel")
  expect tab.texts(css(".suggestions")) == screen

  press(tab, "Leave out warsaw")
  press(tab, "Leave out both")
  expect left_out(tab) == ["warsaw", "denver"] and figures(tab)[0] == "Change 6 mirrors"
  press(tab, "Put back denver")
  press(tab, "Put back both")
  expect tab.texts(css(".suggestions")) == screen
}

test "changes that would make a loop apart go together, and come back together" {
  tab = open_suggestions("""
    name,source,interval,start,duration,limit,volunteer,locked
    o,,,,,1,,
    d,o,1440,00:00,10,1,Di,yes
    a,d,60,00:10,55,,Al,
    b,a,60,00:10,10,,Bo,
    """)
  screen = tab.texts(css(".suggestions"))
  expect tab.texts(css(".change :is(h4, p:not([class]))")) == [
    "a",
    "Copy from b instead of d.",
    "Start every 1 h from 00:20 UTC instead of 00:10.",
    "b",
    "Copy from o instead of a.",
  ]
  press(tab, "Leave out b")
  expect tab.is_visible(
    "If only b's change were left out, no release could reach a, since its sources would make a loop. To avoid that, the change for a can be left out too."
  )
  press(tab, "Leave out both")
  press(tab, "Put back a")
  expect tab.is_visible(
    "If only a's change were put back, no release could reach a, since its sources would make a loop. To avoid that, the change for b can be put back too."
  )
  press(tab, "Put back both")
  expect tab.texts(css(".suggestions")) == screen
}

test "an answer is dropped if another tab has changed the tree meanwhile" {
  tab = open_example()
  press(tab, "Leave out osaka")
  other = open_tab("/")
  pick(other, "tallinn")
  other.click("Lock")
  settle(tab)
  screen = tab.texts(css(".suggestions"))
  press(tab, "Leave out both")
  expect tab.texts(css(".suggestions")) == screen and not asked(tab).has("tallinn")
}

test "an overload that's left by choice isn't blamed on the search" {
  tab = open_suggestions(small.replace("00:45", "00:39"))
  expect tab.texts(css(".limits")) == ["This brings every server back within its connection limit."]
  press(tab, "Allow new sources")
  press(tab, "Leave out side")
  expect tab.texts(css(".limits"))
    == ["top is still over its limit of 1, with 2 at 00:39. The full plan would ease this."]
}

test "a change that eases an overload reads the same when an unrelated one is left out" {
  tab = open_tab("/")
  for label in ["New", "Everyone on the hour", "Suggestions"] { press(tab, label) }
  helpful = tab.texts(css(".change")).filter(it => it.contains("helps other mirrors"))
  press(tab, "Leave out tbilisi")
  expect helpful.size == 2 and helpful.all(it => tab.texts(css(".change")).has(it))
}

// Only lab is over its limit, and y's change clears that whatever the other rows do.
fn open_beside_lab(other_rows: Str) -> BrowserTab {
  open_suggestions("""
    name,source,interval,start,duration,limit,volunteer,locked
    m0,,,,,1,,
    {other_rows}
    lab,m0,1440,23:50,10,1,,yes
    x,lab,1440,00:00,10,0,,yes
    y,lab,1440,00:00,10,0,,
    """)
}

fn worst_of(tab: BrowserTab, name: Str) -> Text {
  at = tab.texts(css(".comparison .mirror")).find(name) else panic("{name} isn't compared")
  tab.texts(css(".comparison .now"))[at]
}

const all_kept = "This brings every server back within its connection limit."

test "an overload elsewhere doesn't let Leave out slow a mirror unasked" {
  tab = open_beside_lab("""
    m1,m0,240,00:00,30,1,,
    m2,m1,60,00:10,30,1,,
    m3,m1,60,00:50,20,1,,yes
    m4,m3,120,01:00,40,1,,
    """)
  screen = tab.texts(css(".suggestions"))
  expect changed(tab) == ["m1", "m2", "m4", "y"]
  press(tab, "Leave out m4")
  expect tab.is_visible(
    "If only m4's change were left out, m2's worst delay would be longer than it is today. To avoid that, the change for m2 can be left out too."
  )
  press(tab, "Cancel")
  expect tab.texts(css(".suggestions")) == screen

  press(tab, "Leave out m4")
  press(tab, "Leave out both")
  expect changed(tab) == ["m1", "y"] and worst_of(tab, "m2") == "5 h 19 min"
  expect figures(tab)[2] == "13 h 30 min" and tab.is_visible(all_kept)
}

test "nor the very mirror that's left out" {
  tab = open_beside_lab("""
    m1,m0,240,03:10,20,1,,
    m2,m1,240,03:50,10,1,,
    m3,m2,60,00:40,40,1,,
    """)
  expect changed(tab) == ["m1", "m2", "m3", "y"]
  press(tab, "Leave out m2")
  expect tab.is_visible(
    "If only m2's change were left out, m2's worst delay would be longer than it is today. To avoid that, the changes for m1, m3 can be left out too."
  )
  press(tab, "Leave out all 3")
  expect changed(tab) == ["y"]
  expect figures(tab)[2] == "14 h 39 min" and tab.is_visible(all_kept)
}

test "a mirror that the full plan slows may stay that slow" {
  tab = open_suggestions("""
    name,source,interval,start,duration,limit,volunteer,locked
    o,,,,,,,
    h,o,60,00:00,10,1,,yes
    p,h,120,01:20,20,,,
    q,h,60,00:20,10,,,
    r,p,240,02:30,10,,,
    g,o,60,00:00,10,,,yes
    z,g,60,00:05,10,,,
    """)
  press(tab, "Allow new sources")
  expect changed(tab) == ["p", "q", "z"] and worst_of(tab, "q") == "1 h 39 min"
  press(tab, "Leave out z")
  expect tab.count(css("dialog")) == 0 and left_out(tab) == ["z"]
  expect worst_of(tab, "q") == "1 h 39 min" and worst_of(tab, "z") == "2 h 14 min"
}

fn press_key(tab: BrowserTab, key: Str) {
  wait(1s)
  tab.press(key)
}

test "the keyboard goes on from the next button, and is never left with none" {
  tab = open_fan()
  tab.focus("Leave out d")
  for next in ["Leave out c", "Leave out b", "Put back b", "Put back c", "Put back d"] {
    press_key(tab, if next.starts_with("Put") { "enter" } else { "space" })
    expect tab.is_focused(next)
  }

  press_key(tab, "enter")
  expect tab.is_focused("Leave out b") and left_out(tab) == []
}

test "the keyboard keeps its place after the question, whatever the answer" {
  tab = open_example()
  tab.focus("Leave out warsaw")
  press_key(tab, "enter")
  press_key(tab, "escape")
  expect tab.is_focused("Leave out warsaw")
  press_key(tab, "enter")
  tab.focus("Leave out both")
  press_key(tab, "enter")
  expect tab.is_focused("Leave out tallinn") and left_out(tab) == ["warsaw", "denver"]
}

test "both buttons fit a phone and take a tap, even beside a long name" {
  name = "mirror.department-of-computer-science.university.example"
  tab = open_on_phone(width: 320, height: 640, sheet_rows: fan.replace("\nc,", "\n{name},"))
  press(tab, "Suggestions")
  expect tab.bounding_box("Leave out {name}").y == tab.bounding_box("Lock {name}").y
  for label in ["Leave out {name}", "Put back {name}"] {
    box = tab.bounding_box(label)
    expect box.x >= 0.0 and box.x + box.width <= 320.0 and box.height >= 24.0
    wait(1s)
    tab.tap(label)
    expect not tab.is_visible(label) and not tab.overflows_horizontally(css("html"))
  }
}
