import test_tabs { css, open_tab, wait }
import ../helpers { brisk, open_with, pair, small }

with test_tabs

test "the table lists the stalest first" {
  tab = open_with(small)
  tab.click("All delays")
  expect tab.texts(css("tbody tr:first-child td"))[..7] == [
    "leaf",
    "Bo",
    "hub",
    "every 4 h from 00:35",
    "4 h 45 min release at 00:10",
    "6 h 45 min",
    "8 h 44 min release at 00:11",
  ]
  expect tab.texts(css("tbody button")) == ["leaf", "hub", "side"]
  (track, bar) = (tab.bounding_boxes(css(".range"))[0], tab.bounding_boxes(css(".range span"))[0])
  expect ((bar.x - track.x) / track.width - 285.0 / 524.0).abs() < 0.01
  expect (bar.width / track.width - 239.0 / 524.0).abs() < 0.01
}

test "a search finds a volunteer's mirrors, or a mirror and those that copy from it" {
  tab = open_tab("/")
  tab.click("All delays")
  (words, expected): (Text, List<Text>) =
    each(("Wanjiru", ["cape-town", "nairobi"]), ("singapore", ["sydney", "osaka", "singapore"]))
  tab.type(css("[type=search]"), words)
  wait(1s)
  expect tab.texts(css("tbody button")) == expected
}

test "a name leads to its worst case" {
  tab = open_with(small)
  tab.click("All delays")
  tab.click("Trace the worst case for side")
  expect tab.is_visible("The 00:46 release takes 1 h 9 min")
}

test "once a copy can be late, the worst on time is given beside the worst" {
  tab = open_with(pair)
  tab.click("All delays")
  expect tab.has_text(css("thead"), "Worst on time")
  expect tab.texts(css("tbody tr:first-child td"))[4..8] == [
    "15 min release at 00:00",
    "45 min",
    "1 h 14 min release at 00:01",
    "2 h 17 min release at 00:01",
  ]
  expect tab.texts(css("tbody tr:last-child td"))[6..8]
    == ["1 h 9 min release at 00:01", "1 h 12 min release at 00:01"]
}

test "an allowance that no copy has room for adds no column" {
  tab = open_with(brisk.replace("00:00,4", "00:00,5"))
  tab.click("All delays")
  expect not tab.has_text(css("thead"), "Worst on time")
}

test "the table sorts by risk, and outlives the column that it's sorted by" {
  tab = open_with(pair + "\nc,a,240,00:12,5,,,,")
  tab.click("All delays")
  tab.click(css("th button", text: "At risk"))
  expect tab.texts(css("tbody button")) == ["b", "c", "a"]
  tab.type("Allowance for late copies", "0")
  tab.press("enter")
  expect tab.count(css("tbody button")) == 3 and not tab.has_text(css("thead"), "At risk")
}
