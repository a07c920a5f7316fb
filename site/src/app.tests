import json
import test_tabs { css, open_tab, wait }
import ./examples { Example }
import ./helpers { open_file, open_with, pick, press, rows, small }
import ./rules/network { Network }

with test_tabs

test "the first visit shows an example, until it's changed" {
  tab = open_tab("/")
  expect tab.count(css("[role=treeitem]")) == 14
  expect tab.is_visible("Example tree")
  tab.click("Lock")
  expect not tab.is_visible("Example tree")
}

test "the steps under Try it in README.md give what they show" {
  sheet_rows = """
    name,source,interval,start,duration,limit,volunteer,locked
    origin,,,,,1,,
    national,origin,60,00:00,45,2,Noor,yes
    campus,national,60,00:40,20,,Theo,
    """
  tab = open_tab("/")
  open_file(tab, sheet_rows.bytes)
  expect tab.texts(css(".summary dd"))[..2] == ["2 h 59 min", "to campus, for a release at 00:01"]
  expect tab.texts(css(".journey strong")) == ["national has it at 01:45", "campus has it at 03:00"]
  press(tab, "Suggestions")
  press(tab, "Copy the changes for Theo")
  expect tab.copied() == """
    Changes for Theo
    The changes work as a set, so wait for the agreed time. Making only some can slow a mirror or cut it off.

    campus
    - Start every 1 h from 00:45 UTC instead of 00:40.
      In cron (UTC): 45 * * * *
    Its worst delay falls from 2 h 59 min (release at 00:01) to 2 h 4 min (release at 00:01).

    """
  press(tab, "Apply to my tree")
  expect rows(tab)[2] == "campus,national,60,00:45,20,,Theo,,"
}

test "every tab fits a phone" {
  tab = open_tab("/")
  tab.resize(375, 740)
  expect tab.bounding_box(css(".lane[data-host=osaka]")).width > 150.0
  for name in ["Trace a release", "All delays", "Suggestions"] {
    tab.click(name)
    wait(2s)
    expect not tab.overflows_horizontally(css("html"))
  }
}

test "the tabs run across the page, from its left edge" {
  tab = open_tab("/")
  tab.resize(1400, 900)
  (row, panel) = (tab.bounding_box(css("[role=tablist]")), tab.bounding_box(css("[role=tabpanel]")))
  expect row.x == panel.x and row.width == panel.width
  last = tab.bounding_box("Suggestions")
  expect last.x + last.width < tab.bounding_box(css(".inspector")).x
}

// The example, as the page saved it before there were allowances.
const saved_earlier = """
  \{"origin":\{"name":"heron-releases","limit":1},"mirrors":[
  \{"name":"frankfurt","source":"heron-releases","schedule":\{"interval":120,"start":10,"duration":25},"limit":2,"volunteer":"Annika","is_locked":true},
  \{"name":"warsaw","source":"frankfurt","schedule":\{"interval":120,"start":30,"duration":20},"limit":1,"volunteer":"Piotr","is_locked":false},
  \{"name":"tallinn","source":"warsaw","schedule":\{"interval":240,"start":45,"duration":15},"limit":0,"volunteer":"Kadri","is_locked":false},
  \{"name":"nairobi","source":"frankfurt","schedule":\{"interval":240,"start":75,"duration":50},"limit":1,"volunteer":"Wanjiru","is_locked":false},
  \{"name":"cape-town","source":"nairobi","schedule":\{"interval":360,"start":120,"duration":45},"limit":0,"volunteer":"Wanjiru","is_locked":false},
  \{"name":"montreal","source":"heron-releases","schedule":\{"interval":120,"start":40,"duration":30},"limit":1,"volunteer":"Luc","is_locked":false},
  \{"name":"denver","source":"montreal","schedule":\{"interval":120,"start":20,"duration":20},"limit":1,"volunteer":"Sam","is_locked":false},
  \{"name":"vancouver","source":"denver","schedule":\{"interval":240,"start":60,"duration":20},"limit":0,"volunteer":"Sam","is_locked":false},
  \{"name":"sao-paulo","source":"montreal","schedule":\{"interval":240,"start":90,"duration":40},"limit":1,"volunteer":"Beatriz","is_locked":true},
  \{"name":"santiago","source":"sao-paulo","schedule":\{"interval":240,"start":120,"duration":25},"limit":0,"volunteer":"Beatriz","is_locked":false},
  \{"name":"singapore","source":"heron-releases","schedule":\{"interval":240,"start":75,"duration":45},"limit":2,"volunteer":"Mei","is_locked":false},
  \{"name":"osaka","source":"singapore","schedule":\{"interval":240,"start":150,"duration":20},"limit":1,"volunteer":"Haruto","is_locked":false},
  \{"name":"sydney","source":"singapore","schedule":\{"interval":360,"start":0,"duration":40},"limit":1,"volunteer":"Tess","is_locked":false}]}
  """

test "a tree that was saved before there were allowances opens as it was" {
  tab = open_tab("/")

  // A tree that couldn't be read would show as the example too, so this one has another name.
  tab.store(:local, "mirrors", saved_earlier.replace("heron-releases", "egret"))
  tab.reload()
  expect tab.texts(css(".host .name"))[0] == "egret"
  expect tab.texts(css(".summary .figure")) == ["12 h 34 min", "6 h 20 min", "All kept"]
  expect json.decode<Network>(saved_earlier) == Example.worldwide.network()
}

test "damaged storage gives the example" {
  tab = open_tab("/")
  tab.store(:local, "mirrors", `{"origin":{"name":""},"mirrors":[]}`)
  tab.reload()
  expect tab.is_visible("Example tree")
}

test "with the storage full, the page still shows each change" {
  tab = open_with(small)
  tab.set_storage_full(true)
  pick(tab, "hub")
  tab.click("Remove hub")
  expect tab.texts(css(".host .name")) == ["top", "leaf", "side"]
}

test "random clicking and typing breaks nothing" {
  set_time_limit(3m)
  open_with(small).run_random_steps(120)
}
