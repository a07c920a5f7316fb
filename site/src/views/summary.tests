import test_tabs { css }
import ../helpers { back_to_back, open_with, pick, small }

with test_tabs

test "the headline figures" {
  tab = open_with(small)
  expect tab.texts(css(".summary dd")) == [
    "8 h 44 min",
    "to leaf, for a release at 00:11",
    "4 h 47 min",
    "over 3 mirrors",
    "All kept",
    "at every minute of the day",
  ]
  pick(tab, "side")
  tab.click("Best case")
  tab.click("leaf, for a release at 00:11")
  expect tab.is_visible("The 00:11 release takes 8 h 44 min")
}

test "an exceeded limit is named" {
  tab = open_with(small.replace("00:45", "00:39"))
  expect tab.texts(css(".summary dd"))[4..] == [
    "1 exceeded",
    "top allows 1, and has 2 at 00:39",
    "The delays assume that no copy is turned away.",
  ]
}

test "the headline, the tree and the side panel say when only late copies exceed a limit" {
  tab = open_with(back_to_back)
  expect tab.is_visible("o allows 1, and has 2 at 00:00, only because of late copies")
  expect tab.texts(css(".host:has([aria-label='Over its limit, only because of late copies'])"))
    == ["o"]
  pick(tab, "o")
  expect tab.texts(css(".loads.over figcaption"))
    == ["Up to 2 copies at once, with a limit of 1. It's over, only because of late copies."]
}
