import test_tabs { css, open_tab, wait }
import ./helpers { open_with, pick, small }

with test_tabs

test "the first visit shows an example, until it's changed" {
  tab = open_tab("/")
  expect tab.count(css("[role=treeitem]")) == 14
  expect tab.is_visible("Example tree")
  tab.click("Lock")
  expect not tab.is_visible("Example tree")
}

test "every tab fits a phone" {
  tab = open_tab("/")
  tab.resize(375, 740)
  expect tab.bounding_box(css("[data-mirror=osaka]")).width > 150.0
  for name in ["Trace a release", "All delays", "Suggestions"] {
    tab.click(name)
    wait(2s)
    expect not tab.overflows_horizontally(css("html"))
  }
}

test "damaged storage gives the example" {
  tab = open_tab("/")
  tab.store(:local, "mirrors", `{"origin":{"name":""},"mirrors":[]}`)
  tab.reload()
  expect tab.is_visible("Example tree")
}

test "with the storage full, the page still shows each change" {
  tab = open_with(small)
  tab.set_storage_full(true)
  pick(tab, "hub")
  tab.click("Remove hub")
  expect tab.texts(css(".host .name")) == ["top", "leaf", "side"]
}

test "random clicking and typing breaks nothing" {
  set_time_limit(3m)
  open_with(small).run_random_steps(120)
}
