import test_tabs { BrowserTab, css, open_tab }
import ../helpers { open_file, open_with, pair, rows, small }

with test_tabs

fn names(tab: BrowserTab) -> List<Text> { tab.texts(css(".host .name")) }

test "a tree is built from nothing" {
  tab = open_tab("/")
  tab.click("New")
  tab.click("An empty tree")
  expect names(tab) == ["origin"]
  tab.click("All delays")
  expect tab.is_visible("There are no mirrors yet.")
  tab.click("Suggestions")
  expect tab.is_visible("Add some mirrors first.")
  tab.click("Trace a release")
  tab.click("Add the first mirror")
  tab.type("Name", "first")
  tab.press("enter")
  expect tab.texts(css(".worst")) == ["4 h 19 min"]
}

test "someone's own tree is only replaced if they agree, and Undo brings it back" {
  tab = open_with(small)
  for answer in ["Cancel", "Replace"] {
    expect names(tab) == ["top", "hub", "leaf", "side"]
    tab.click("New")
    tab.click("The five-minute miss")
    tab.click(answer)
  }

  expect names(tab) == ["origin", "national", "campus"]
  tab.click("Undo")
  expect names(tab) == ["top", "hub", "leaf", "side"]
}

test "a downloaded file opens in another browser" {
  first = open_with(small)
  first.click("Download CSV")
  second = open_tab("/", browser: "other")
  open_file(second, first.downloads()[0].body)
  expect names(second) == ["top", "hub", "leaf", "side"]
  expect rows(second) == small.lines()[1..].map(it => Text(it))
}

test "a wrong file is explained, and changes nothing" {
  tab = open_with(small)
  open_file(tab, small.replace("00:35", "0035").bytes)
  expect tab.is_visible(
    "That file wasn't opened. Line 4: The starting time has to be a time of day, such as 04:35."
  )
  open_file(tab, [255, 254, 0])
  expect tab.is_visible("That file wasn't opened. It isn't UTF-8 text.")
  expect tab.is_disabled("Undo")
}

test "a file may have a million bytes, and no more" {
  text = "name,source,interval,start,duration,limit,volunteer,locked\no,,,,,,,\na,o,60,00:00,5,,,"
  tab = open_tab("/")
  open_file(tab, text.pad_end(1_000_001).bytes)
  expect tab.is_visible("That file wasn't opened. It's too large to be a list of mirrors.")
  expect names(tab).size == 14 and tab.is_disabled("Undo")
  open_file(tab, text.pad_end(1_000_000).bytes)
  expect names(tab) == ["o", "a"] and tab.texts(css(".summary .figure"))[0] == "1 h 4 min"
}

test "a file that forgets the origin's row is refused, and the tree stays" {
  tab = open_with(small)
  open_file(tab, pair.replace("o,,,,,,,,3\na,o,", "a,,").bytes)
  expect tab.has_text(css("body"), "That file wasn't opened. Line 2: A mirror needs a source")
  expect names(tab) == ["top", "hub", "leaf", "side"] and tab.is_disabled("Undo")
}

test "the help opens and closes" {
  tab = open_with(small)
  tab.click("How it works")
  expect tab.count(css("dialog li")) == 6
  tab.click("Close")
  expect tab.count(css("dialog")) == 0
}

test "the question about replacing a tree warns that another tab's change ends Undo" {
  tab = open_with(small)
  tab.click("New")
  tab.click("The five-minute miss")
  question = tab.texts(css("dialog")).join("")
  tab.click("Replace")
  open_tab("/").click("Lock")
  expect tab.is_disabled("Undo")
  expect question.contains("another tab")
}

test "a misspelled column is named once its file opens, and not if it doesn't" {
  notice = "Opened the file, but skipped 1 column: “lateness”."
  tab = open_with(small)
  for answer in ["Cancel", "Replace"] {
    expect not tab.is_visible(notice)
    open_file(tab, pair.replace("late", "lateness").bytes)
    tab.click(answer)
  }

  expect tab.is_visible(notice)
  expect rows(tab)[0] == "o,,,,,,,,0"
  expect tab.texts(css(".worst")) == ["1 h 9 min", "1 h 14 min"]
}

test "allowances are downloaded and opened again, and a bad one is refused" {
  first = open_with(pair.replace("yes,", "yes,0"))
  first.click("Download CSV")
  text = first.downloads()[0].text()
  expect text.lines().map(it => Text(it.cut_last(',').1 else "?")) == ["late", "3", "0", ""]
  second = open_tab("/", browser: "other")
  open_file(second, text.bytes)
  expect rows(second) == rows(first)
  open_file(second, pair.replace("5,,,,", "5,,,,56").bytes)
  expect second.has_text(css("body"), "That file wasn't opened. Line 4: With that allowance")
  expect rows(second) == rows(first)
}
