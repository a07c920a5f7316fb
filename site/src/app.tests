import test_tabs { css, open_tab }

with test_tabs

test "the first visit shows an example" {
  tab = open_tab("/")
  expect tab.count(css("[role=treeitem]")) == 14
}
