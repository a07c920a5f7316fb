# How Stale Is That Mirror

Download mirrors copy from one another on timers, and one that starts five minutes before its
source finishes stays a whole cycle behind. This page finds the worst delay before a release reaches
each mirror, shows how it comes about, and suggests schedules that shorten it. It runs in the
browser with no server, and saves your tree there.

It's written in Stet, whose pages are experimental. It has been tried only in Chromium.

    stet run --watch                  # serves it, with Node 22.15 or later
    stet prove --thorough             # proves the claims
    stet test --thorough --scripts    # runs the tests, which need Chromium and Python 3
    stet release                      # writes the site to site/dist

## Using it

- **Enter a tree.** It opens on a made-up example. Choose New for an empty one, then select a server
  and add mirrors under it. For many mirrors, download the CSV, fill it in and open it again.
  Other columns are skipped, but only if the file has both `limit` and `locked`, so that a
  misspelled heading can't lose those. Rows may come in any order. The origin's has a blank source
  and no schedule, and a row with a schedule but no source is refused by its line. So is the first
  row whose source isn't in the file.
- **Allow for late copies.** Set the tree's allowance beside the headline figures, and a mirror's own
  in its Edit form.
- **Trace a release.** Select a mirror to see its worst release travel down the tree, or pick any
  other minute. Drag a lane to shift its schedule, or a name to change its source. The Edit form
  does both without dragging, and Undo takes back any change, until a reload or a change in
  another tab. An open form follows other tabs, except in the fields that you've changed. A tree
  of more than 13 mirrors scrolls in a box, which opens at the selected lane. Very deep names may be
  hard to read there, above all on a phone.
- **On a touch screen,** a finger that stays within 12 px of where it landed is a tap, which only
  selects its mirror. A touch that a second finger joins changes nothing, even if a drag had begun.
  A longer drag by one finger shifts a lane, and a message gives the new start. To drag a name, rest
  on it first. A pen counts as a finger.
- **All delays** lists each mirror's best, average and worst, and marks those at risk.
- **Suggestions** gives new starting times and sources, with a change list and cron times for each
  volunteer. If someone can't change theirs, lock it, and the page plans around it. If a change just
  isn't worth asking for now, leave it out. The lists of the last plan that you applied stay in the
  browser to download, even if you undo it. Applying another replaces them, so send one plan's lists
  before you apply the next.

## Leaving a change out

- **Leave out** keeps a mirror at today's starting time and source, with no new search. **Put back**
  restores its change. Neither asks a volunteer for anything that the full plan didn't, and neither
  is offered once the plan is applied.
- **The figures, the change lists and Apply** always describe the same changes: those on screen.
- **Some changes depend on others.** What's left of a plan has to keep every rule that a full plan
  does, so it can't make a loop, take a server over its limit, or slow a mirror whose old route is
  still free. Where one change can't go or come back alone, the page says why, names others to go
  with it, and asks first. In the example, warsaw's takes denver's with it, since denver was given
  warsaw's connection.
- **No mirror's worst delay may be longer than both today's and the full plan's,** whether or not the
  plan eases an overload. Where a press would break that, the page names the mirror, and asks in the
  same way.
- **An overload that's there today** may stay, if you leave out the change that eased it. The page
  then says that the full plan would ease it.
- **A change that saves its own mirror nothing** is said to help others. Once anything is left out,
  that's only said while a mirror under it is faster, or its old connection is needed.
- **It isn't an edit.** It isn't saved, locks nothing and adds no step to Undo. It lasts until the
  next search begins. So it outlasts a look at the other tabs, undoing Apply, and an edit that's
  undone before you return to Suggestions.

## Copies that run late

- **Allowances.** The tree's allowance is how many minutes a copy may run late, from 0 to 1440. A
  mirror may have its own, which is refused if a copy could then outlast its interval. One that
  leaves it blank gets the tree's, cut short to fit its interval. Each copy starts on schedule, and
  takes anything from its duration to its duration plus its allowance, whatever other copies do.
- **Delays.** "Worst" always means the worst with late copies. Best and average are with every copy
  on time. Once any copy can be late, All delays and the side panel give the worst on time too.
- **The trace** shows every copy on time, or every copy at its longest. Choosing the worst case picks
  late, and the best case or the worst on time picks on time. Switching keeps the release time.
- **At risk.** A mirror is at risk if one of its copies begins once a copy of its source's would have
  finished on time, but before that would finish at its longest. Its minutes to spare are the
  shortest gap from such an on-time finish to its own start.
- **Limits** are judged with every copy at its longest. A server is over "only because of late
  copies" if, with every copy on time, it's within its limit all day.
- **Suggestions** shorten the worst with late copies, so the worst on time may grow. They never change
  an allowance. When no copy can be late, a plan leaves no slack, and the page says so.
- **In a CSV file,** the optional column `late` has the allowances. The origin's row has the tree's,
  where blank means 0. When a file opens, the page names the columns that it skipped, apart from any
  with neither a heading nor a value.

## What the page takes for granted

The brief left these open.

- Times are whole minutes in UTC. A copy that begins at the very minute that its source finishes
  gets the release.
- An interval divides the day, so every day is alike. Every 90 minutes is allowed, but every five
  hours and weekly aren't. The form offers the usual intervals, and a CSV file can give any other.
- A copy takes the same time from any source, and no longer than its interval.
- A connection limit is how many mirrors may copy from a server at once. A tree that's over a limit
  is flagged, and its delays are worked out as if no copy were turned away.
- A lock keeps suggestions away from a mirror's starting time and source. You can still change it by
  hand, and its delay can change when a mirror above it does.
- Easing an overload comes before any delay, so it may slow the mirrors that have to make way, and
  those under them. One that was never crowded can be among them, if the plan gives its connection
  to another. A mirror whose old route is still free is never slowed.
- Volunteers whose names differ only in case are one person. A mirror that names none gets a change
  list of its own.
- A plan's changes work as a set. Making only some of them can slow a mirror, exceed a limit, or
  make a loop that no release reaches. So each message that asks for a change says to wait for an
  agreed time, and changes should only be dropped with Leave out, which checks for all three.
- Whoever uses the page runs the origin, which gets no list of its new mirrors. A mirror that's only
  slowed by one above it gets no list either, and shows as slower in the comparison.
- A tree has one origin and up to 500 mirrors.

## How long it takes

These times are for 500 mirrors on an idle desktop machine. A phone takes longer.

- **A search** takes up to 30 seconds. It takes longer if servers have limits, new sources are
  allowed, and many mirrors copy every quarter of an hour or more often. That's up to 90 seconds
  with a hundred such mirrors, and up to three minutes with several hundred.
- **Leave out or Put back** holds the page up for at most two seconds, however many changes go with
  it. It can take up to ten seconds if hundreds of mirrors compete for one server's connections, or
  if a line of mirrors is hundreds deep.

`slow/every_shape.py` holds 22 shapes of tree to these times, with Balanced. They aren't proved, and
the slowest search comes so near to three minutes that a busy machine can take it over.

## The rules, and how they're checked

**Proved,** for every tree. The proofs are about the answers, and not about whether or how soon the
page gives one. The files are in site/src/rules.

- A mirror has a release just when it has finished a copy that began once its source had it. The
  times that are worked out for a traced release are exactly those, for every mirror in the tree,
  on time or late (`route.stet`, `report.stet`). No lane is given another mirror's times
  (`timeline.stet`), though it's only tested that each mirror gets one.
- Each mirror's worst delay comes with a release time that produces it, to the minute, and no
  release on any day takes longer. The same goes for its best, its worst on time and the delays that
  a plan promises. The longest delay and the averages are right too (`route.stet`, `report.stet`,
  `changes.stet`).
- Whichever copies run late, each by any whole minutes within its allowance, no release takes longer
  than a mirror's worst delay or less than its best (`lateness.stet`).
- However late copies run within their allowances, no plan takes a server over its limit, or further
  over than the same late copies would without it (`lateness.stet`).
- A mirror is marked at risk just when "At risk" above says so, and its minutes to spare are right
  (`risk.stet`).
- Every mirror is fed from the origin, with no loops and no name used twice (`network.stet`). A tree
  that's read from the browser's storage is checked for this as it's read.
- Adding, editing, moving or removing a host leaves every other mirror its schedule, limit,
  volunteer, lock and own allowance. It keeps its source too, unless that was renamed or removed.
  No allowance lets a copy outlast its interval (`network.stet`). Which edits are accepted is only
  tested.
- The list of overloads is empty, which shows as "All kept", just when every server is within its
  limit at every minute, with every copy at its longest. Each server that isn't is listed once, with
  its peak, when that first comes, and whether it would fit on time (`connections.stet`).
- Each mirror that a plan changes is in exactly one change list, once, and no other mirror is asked
  to change. Taking just the listed steps gives the plan's tree (`changes.stet`). The proof stops at
  the steps. Their words, and matching mirrors to volunteers by name, are only tested.
- Whatever is left out or put back, each mirror has today's starting time and source, or the full
  plan's. One that still changes has the same steps, for the same volunteer. With none left out, the
  plan is the full one (`selection.stet`). What's proved above of a plan holds for what's left of one.

**Checked after every search, Leave out and Put back.** A plan is only shown if it passes a check,
which is proved to accept just the plans that keep these rules (`plan.stet`). Delays and connections
are judged with every copy at its longest.

- A locked mirror is left as it is. Of the others, only starting times and sources change, and with
  "Allow new sources" off, only starting times.
- A changed mirror has a free connection for every minute of every copy. So no server goes over its
  limit, or further over.
- A plan that eases no overload makes no mirror's worst delay longer.
- A plan that eases one may slow a mirror, but only if that mirror, or one that was above it, was
  changed and its old connection is no longer free. Any overload counts, even in another branch.

Whatever is left out or put back, no mirror's worst delay is longer than both today's and the full
plan's. That's checked at every press too, and it's proved that nothing which breaks it gets through
(`selection.stet`). That the check refuses nothing else is only tested.

**Only tested:**

- That the search keeps those rules by itself, and finds good plans. It first clears what overloads
  it can, and then lowers the sum of the worst delays, counting a price for each change. It's a
  local search, so it can miss a better plan, a way to clear an overload, or a way to clear one
  without slowing a mirror. If an overload is left, the page says so.
- That with every allowance 0, delays and plans are what they were before there were allowances, and
  that a tree which was saved then still opens.
- That the plan which can be applied is for the tree and the settings on screen, and is the one that
  the figures and lists describe. Two `tested claim`s in `state/advice.stet` check that after every
  event of the page tests.
- That Leave out and Put back move just the change that you pressed whenever the rules allow it, and
  which others they name when they don't (`search/ties.stet`). Once in a while they name more than
  are needed.
- The change lists' words, which a test carries out for generated plans. Cron times are tried for
  every interval and start.
- The notes to whoever runs a new source, and that leaving a change out adds no new one.
- Which near misses are pointed out, reading the form, what two tabs do to each other, Undo, the
  kept lists, CSV files and the limit of 500 mirrors.
- That a tap or a pinch never changes the tree. Drawn touches are tried on names and lanes, in
  Chromium's emulation and not on a real phone.
- Everything that's drawn, and which release and mirror it's drawn for. Page tests read back the
  figures, lists and charts, and compare them with answers worked out by hand.
  `test/largest_tree.py` runs 500 mirrors through the built page, with and without allowances, and
  with changes left out. It carries out the change lists, and checks each promised delay, the locks
  and the limits with arithmetic of its own.
- How long it takes. `test/long_waits.py` times a few presses and a search in the built page.
  `slow/every_shape.py` does so for 22 large trees, with Balanced. That takes a quarter of
  an hour, so it's run by hand, as its first lines say.

## The code

In site/src, `rules/` has the types and plain functions, `search/` proposes plans, `state/` has the
page's vars, and `views/` draws them. Tests are beside what they test.

It uses Stet's look, tree_view, data_table, undo, uploads, icons, dialog, toasts, tabs, menus,
tooltips and shortcuts. It leaves out these parts:

- zoomable scales a picture, but the timeline's lanes are rows of the tree and fit themselves to it.
- panes fill a window, and this page scrolls as one, apart from a long tree. The names' column sizes
  itself.
- combobox wasn't needed to choose a source, since a plain select finds a name as it's typed.
- diff_view compares text, and a change list is sentences for a volunteer to act on.
