# How Stale Is That Mirror

Download mirrors copy from one another on timers, and one that starts five minutes before its
source finishes stays a whole cycle behind. This page finds the worst delay before a release reaches
each mirror, shows how it comes about, and suggests schedules that shorten it. It runs in the
browser with no server, and saves your tree there.

It's written in Stet, whose pages are experimental. It has been tried only in Chromium.

    stet run --watch                  # serves it, with Node 22.15 or later
    stet prove --thorough             # proves the claims
    stet test --thorough --scripts    # runs the tests, which need Chromium and Python 3
    stet release                      # writes the site to site/dist

## Using it

- **Enter a tree.** It opens on a made-up example. Choose New for an empty one, then select a server
  and add mirrors under it. For many mirrors, download the CSV, fill it in and open it again.
- **Trace a release.** Select a mirror to see its worst release travel down the tree, or pick any
  other minute. Drag a lane to shift its schedule, or a name to change its source. The Edit form
  does both without dragging, and Undo takes back any change.
- **All delays** lists each mirror's best, average and worst.
- **Suggestions** gives new starting times and sources, with a change list and cron times for each
  volunteer. If someone can't change theirs, lock it, and the page plans around it.

## What the page takes for granted

The brief left these open.

- Times are whole minutes in UTC. A copy that begins at the very minute that its source finishes
  gets the release. Suggestions leave no slack, so enter the longest that a copy takes.
- An interval divides the day, so every day is alike. Every 90 minutes is allowed, but every five
  hours and weekly aren't. The form offers the usual intervals, and a CSV file can give any other.
- A copy takes the same time from any source, and no longer than its interval.
- A connection limit is how many mirrors may copy from a server at once. A tree that's over a limit
  is flagged, and its delays are worked out as if no copy were turned away.
- A lock keeps suggestions away from a mirror's starting time and source. You can still change it by
  hand, and its delay can change when a mirror above it does.
- A plan's changes work as a set. Making only some of them can slow a mirror or exceed a limit.
- A tree has one origin and up to 500 mirrors. At that size a search takes several seconds.

## The rules, and how they're checked

**Proved,** for every tree and every call that returns:

- A mirror has a release just when it has finished a copy that began once its source had it. The
  arrival times that are worked out along a line of mirrors are exactly those (`rules/route.stet`).
- Each mirror's worst delay comes with a release time that produces it, to the minute, and no
  release on any day takes longer. The same goes for its best (`rules/route.stet`,
  `rules/report.stet`).
- Every mirror is fed from the origin, with no loops and no name used twice (`rules/network.stet`).
- A server is found to be over its limit just when it is, at some minute of the day
  (`rules/connections.stet`).

**Checked on every search, by a check that's proved** to accept just the plans that keep these rules
(`rules/plan.stet`). A plan that broke one would give an error, and never be shown.

- A locked mirror is left as it is. Of the others, only starting times and sources change.
- A changed mirror has a free connection for every minute of every copy. So no server goes over its
  limit, or further over. If an overload is left, the page says so.
- No mirror's worst delay gets longer, unless the tree was over a limit to begin with.

**Only tested:**

- That the search keeps those rules by itself, and finds good plans. It first clears what overloads
  it can, and then lowers the sum of the worst delays, counting a price for each change. It's a
  local search, so it can miss a better plan, or a way to clear an overload.
- Averages, near misses, edits and Undo, CSV files, the change lists and their cron times.
- Everything that's drawn. Page tests read back the figures, lists and charts, and compare them with
  answers worked out by hand. `test/largest_tree.py` runs 500 mirrors through the built page, and
  checks the longest delay, the locks and the limits with arithmetic of its own.

## The code

In site/src, `rules/` has the types and plain functions, `search/` proposes plans, `state/` has the
page's vars, and `views/` draws them. Tests are beside what they test.

It uses Stet's look, tree_view, data_table, undo, uploads, icons, dialog, toasts, tabs, menus,
tooltips and shortcuts. It leaves out these parts:

- zoomable scales a picture, but the timeline's lanes are rows of the tree and fit themselves to it.
- panes fill a window, and this page scrolls as one. The names' column sizes itself.
- combobox wasn't needed to choose a source, since a plain select finds a name as it's typed.
- diff_view compares text, and a change list is sentences for a volunteer to act on.
