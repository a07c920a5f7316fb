import test_tabs { css, open_tab }
import ../helpers { open_with, pair, pick, small }

with test_tabs

test "it explains the worst case step by step" {
  tab = open_with(small)
  expect tab.texts(css(".about"))
    == ["Copies from hub every 4 h from 00:35, taking 20 min. Run by Bo."]
  expect tab.texts(css(".case > *"))
    == ["Worst", "8 h 44 min", "if released at 00:11", "Best", "4 h 45 min", "if released at 00:10"]
  expect tab.is_visible("The 00:11 release takes 8 h 44 min")
  expect tab.texts(css(".journey li > *")) == [
    "hub has it at 04:40",
    "It began a copy at 00:10, 1 min too soon, so it waits 3 h 59 min for its 04:10 copy.",
    "leaf has it at 08:55",
    "It began a copy at 04:35, 5 min too soon, so it waits 3 h 55 min for its 08:35 copy.",
  ]
}

test "it tells of no wait, a plain wait and the next day" {
  tab = open_with(small)
  pick(tab, "hub")
  tab.click(css(".case:last-child"))
  expect tab.texts(css(".journey small")) == ["No wait: its 00:10 copy begins as top gets it."]
  tab.type("Release time", "1380")
  expect tab.texts(css(".journey li > *"))
    == ["hub has it at 00:40 next day", "It waits 1 h 10 min for its 00:10 copy."]
}

test "the chart of delays has a tooth for each copy, and picks a release while it's pressed" {
  tab = open_with(small.replace("240", "720"))
  expect tab.attribute(css(".delays polygon"), "points")
    == "0,0 0,775 10,765 11,1484 730,765 731,1484 1439,776 1439,0"
  plot = css(".delays .plot")
  width = tab.bounding_box(plot).width
  tab.point_at(plot, width / 2.0, 20.0)
  tab.pointer_down()
  expect tab.value("A release at") == "12:00"
  marker = tab.bounding_box(css(".marker"))
  expect (marker.x - tab.bounding_box(plot).x - width / 2.0).abs() < 2.0
  expect (marker.height / tab.bounding_box(plot).height - 775.0 / 1484.0).abs() < 0.01
  tab.point_at(plot, width + 10.0, 20.0)
  tab.pointer_up()
  tab.point_at(plot, 5.0, 20.0)
  expect tab.value("A release at") == "23:59"
}

test "a host shows its connections through the day" {
  tab = open_with(small.replace("240,00:10", "1440,00:10").replace("60,00:45", "720,00:39"))
  expect tab.count(css(".loads")) == 0
  pick(tab, "top")
  expect tab.texts(css(".loads.over figcaption")) == ["Up to 2 copies at once, with a limit of 1."]
  expect tab.attribute(css(".loads polygon"), "points")
    == "0,0 10,0 10,1 39,1 39,2 40,2 40,1 49,1 49,0 759,0 759,1 769,1 769,0"
  (plot, limit) = (tab.bounding_box(css(".loads .plot")), tab.bounding_box(css(".limit")))
  expect (limit.y - plot.y - plot.height / 2.0).abs() < 2.0
}

test "once a copy can be late, it gives the worst on time too, and traces each case" {
  tab = open_with(pair)
  expect tab.texts(css(".lateness p")) == [
    "At risk, with 0 min to spare. If a runs later than that, a copy can begin too soon.",
    "Its copy may take up to 8 min.",
  ]
  expect tab.texts(css(".case > *")) == [
    "Worst", "2 h 17 min", "if released at 00:01", "Best", "15 min", "if released at 00:00",
    "Worst on time", "1 h 14 min", "if released at 00:01",
  ]
  expect tab.is_visible("The 00:01 release takes 2 h 17 min")
  expect tab.is_visible("with every copy at its longest")
  expect (tab.attribute(css(".delays polygon"), "points") else "").starts_with("0,0 0,78 1,137 ")
  tab.click(css(".case:last-child"))
  expect tab.is_visible("The 00:01 release takes 1 h 14 min")
  expect tab.is_visible("with every copy on time")
  expect (tab.attribute(css(".delays polygon"), "points") else "").starts_with("0,0 0,15 1,74 ")
}

test "a double click removes only one mirror, and selects its source" {
  tab = open_tab("/")
  names = tab.texts(css(".host .name"))
  tab.double_click("Remove cape-town")
  expect tab.texts(css(".host .name")) == names.filter(it => it != "cape-town")
  expect tab.texts(css(".inspector h2")) == ["nairobi"]
  expect tab.texts(css(".summary .figure"))[0] == "9 h 44 min"
  expect tab.texts(css(".summary .link"))[0].starts_with("santiago,")
}

test "no length of time breaks across lines, at any width" {
  tab = open_with(small)
  expect tab.texts(css(".journey .unbroken")) == ["1 min", "3 h 59 min", "5 min", "3 h 55 min"]
  for width in 280..520 by 20 {
    tab.resize(width, 800)
    expect tab.bounding_boxes(css(".unbroken")).all(it => it.height < 24.0)
  }
}
