// What the page tests share.
import json
import test_tabs { BrowserTab, becomes_true, css, open_blank_tab, open_tab, wait }
import ./rules/network { Network }
import ./rules/sheet

// Small enough to work out by hand. The hub finishes at 00:40, 04:40 and so on, five minutes after
// the leaf has begun.
pub const small = """
  name,source,interval,start,duration,limit,volunteer,locked,late
  top,,,,,1,,,0
  hub,top,240,00:10,30,1,Ada,yes,
  leaf,hub,240,00:35,20,,Bo,,
  side,top,60,00:45,10,0,Cy,,
  """

// On time, a finishes just as b begins. Any copy may run three minutes late.
pub const pair = """
  name,source,interval,start,duration,limit,volunteer,locked,late
  o,,,,,,,,3
  a,o,60,00:00,10,,,yes,
  b,a,60,00:10,5,,,,
  """

// The interval has room for only one minute of the tree's allowance.
pub const brisk = """
  name,source,interval,start,duration,limit,volunteer,locked,late
  o,,,,,,,,10
  d,o,5,00:00,4,,,,
  """

// On time, a frees the only connection just as c needs it.
pub const back_to_back = """
  name,source,interval,start,duration,limit,volunteer,locked,late
  o,,,,,1,,,3
  a,o,60,00:50,10,,,yes,
  c,o,60,00:00,10,,,,
  """

// Each of b, c and d begins just before a finishes, and none of their changes depends on another.
pub const fan = """
  name,source,interval,start,duration,limit,volunteer,locked,late
  o,,,,,,,,0
  a,o,60,00:00,10,,Ann,yes,
  b,a,60,00:05,5,,Bea,,
  c,a,60,00:00,20,,Cal,,
  d,a,60,00:08,15,,Bea,,
  """

fn store_tree(tab: BrowserTab, sheet_rows: Str) {
  tab.store(:local, "mirrors", json.encode(sheet.read(sheet_rows).network))
}

pub fn open_with(sheet_rows: Str) -> BrowserTab {
  tab = open_tab("/")
  store_tree(tab, sheet_rows)
  tab.reload()
  tab
}

// Without any rows, the page opens on its example.
pub fn open_on_phone(width: Int = 390, height: Int = 800, sheet_rows: Str? = none) -> BrowserTab {
  tab = open_blank_tab()
  tab.add_touch_screen()
  tab.resize(width, height)
  if sheet_rows is some(given) { store_tree(tab, given) }
  tab.visit("/")
  tab
}

pub fn open_file(tab: BrowserTab, contents: [u8]) {
  tab.add_file("tree.csv", "text/csv", contents)
  tab.type("Open CSV", "tree.csv")
}

pub fn settle(tab: BrowserTab) {
  expect becomes_true(30s, () => tab.count(css(".searching")) == 0)
}

// Clicks, and waits for any search that this starts. The pause keeps a press from being taken for
// the second half of a double click.
pub fn press(tab: BrowserTab, label: Str) {
  wait(1s)
  tab.click(label)
  settle(tab)
}

pub fn open_suggestions(sheet_rows: Str) -> BrowserTab {
  tab = open_with(sheet_rows)
  press(tab, "Suggestions")
  tab
}

pub fn pick(tab: BrowserTab, name: Str) { tab.click(css(".host .name", text: name)) }

// The saved network, as the rows of a CSV file.
pub fn rows(tab: BrowserTab) -> List<Text> {
  saved = json.decode<Network>(tab.stored(:local, "mirrors") else "")
  sheet.write(saved).lines()[1..].map(line => Text(line))
}
