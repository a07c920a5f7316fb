// What the page tests share.
import json
import test_tabs { BrowserTab, becomes_true, css, open_tab }
import ./rules/network { Network }
import ./rules/sheet

// Small enough to work out by hand. The hub finishes at 00:40, 04:40 and so on, five minutes after
// the leaf has begun.
pub const small = """
  name,source,interval,start,duration,limit,volunteer,locked,late
  top,,,,,1,,,0
  hub,top,240,00:10,30,1,Ada,yes,
  leaf,hub,240,00:35,20,,Bo,,
  side,top,60,00:45,10,0,Cy,,
  """

// On time, a finishes just as b begins. Any copy may run three minutes late.
pub const pair = """
  name,source,interval,start,duration,limit,volunteer,locked,late
  o,,,,,,,,3
  a,o,60,00:00,10,,,yes,
  b,a,60,00:10,5,,,,
  """

// The interval has room for only one minute of the tree's allowance.
pub const brisk = """
  name,source,interval,start,duration,limit,volunteer,locked,late
  o,,,,,,,,10
  d,o,5,00:00,4,,,,
  """

// On time, a frees the only connection just as c needs it.
pub const back_to_back = """
  name,source,interval,start,duration,limit,volunteer,locked,late
  o,,,,,1,,,3
  a,o,60,00:50,10,,,yes,
  c,o,60,00:00,10,,,,
  """

// Each of b, c and d begins just before a finishes, and none of their changes depends on another.
pub const fan = """
  name,source,interval,start,duration,limit,volunteer,locked,late
  o,,,,,,,,0
  a,o,60,00:00,10,,Ann,yes,
  b,a,60,00:05,5,,Bea,,
  c,a,60,00:00,20,,Cal,,
  d,a,60,00:08,15,,Bea,,
  """

pub fn open_with(rows: Str) -> BrowserTab {
  tab = open_tab("/")
  tab.store(:local, "mirrors", json.encode(sheet.read(rows)))
  tab.reload()
  tab
}

pub fn settle(tab: BrowserTab) {
  expect becomes_true(30s, () => tab.count(css(".searching")) == 0)
}

pub fn open_suggestions(sheet_rows: Str) -> BrowserTab {
  tab = open_with(sheet_rows)
  tab.click("Suggestions")
  settle(tab)
  tab
}

pub fn pick(tab: BrowserTab, name: Str) { tab.click(css(".host .name", text: name)) }

// The saved network, as the rows of a CSV file.
pub fn rows(tab: BrowserTab) -> List<Text> {
  saved = json.decode<Network>(tab.stored(:local, "mirrors") else "")
  sheet.write(saved).lines()[1..].map(line => Text(line))
}
