# How Stale Is That Mirror

Download mirrors copy from one another on timers, and one that starts five minutes before its
source finishes stays a whole cycle behind. This page is for whoever maintains a tree of such
mirrors. It finds the worst delay before a release reaches each one, and suggests schedules that
shorten it, with a change list for each volunteer. It runs in the browser with no server, and saves
your tree there.

## Try it

1. Start the page from this folder, and open http://127.0.0.1:8080. You need Stet, and Node 22.15 or
   later.

       stet run --watch

2. Save this as `mirrors.csv`. The page opens on a made-up example, so press **Open CSV** and choose
   your file. Intervals and durations are in minutes.

       name,source,interval,start,duration,limit,volunteer,locked
       origin,,,,,1,,
       national,origin,60,00:00,45,2,Noor,yes
       campus,national,60,00:40,20,,Theo,

3. Read the first headline figure. The longest delay is **2 h 59 min, to campus, for a release at
   00:01**. That release just misses national's 00:00 copy, so national has it at 01:45. By then
   campus has begun its 01:40 copy, so it waits for the next, which ends at 03:00.

4. Open **Suggestions**, and press **Copy** on Theo's card. You now have this message to send:

       Changes for Theo
       The changes work as a set, so wait for the agreed time. Making only some can slow a mirror or cut it off.

       campus
       - Start every 1 h from 00:45 UTC instead of 00:40.
         In cron (UTC): 45 * * * *
       Its worst delay falls from 2 h 59 min (release at 00:01) to 2 h 4 min (release at 00:01).

**Apply to my tree** then makes the same change on the page.

## The rules

### Your tree

- A tree has one origin and up to 500 mirrors. To enter your own, choose New, select a server and
  add mirrors under it, or download the CSV file, fill it in and open it again.
- Times are whole minutes in UTC. A mirror receives what its source had finished copying when its
  own copy began, even if that was the very same minute.
- An interval divides the day, so every 90 minutes is allowed, but every five hours and weekly
  aren't. The form offers the usual intervals, and a CSV file can give any other.
- A copy takes the same time from any source, and no longer than its interval.
- A connection limit is how many mirrors may copy from a server at once. A tree that's over a limit
  is flagged, and its delays are worked out as if no copy were turned away.
- Undo takes back any change, until you reload or make a change in another tab. An open form follows
  other tabs, except in the fields that you've changed.

### CSV files

- A file may have up to 1,000,000 bytes, and its rows may come in any order.
- The origin's row has a blank source and no schedule. A row with a schedule but no source is
  refused by its line, and so is the first row whose source isn't in the file.
- The optional column `late` has the allowances. The origin's row has the tree's, where blank means 0.
- Columns that the page doesn't know are skipped, but one with values is only skipped if the file
  has both `limit` and `locked`, so that a misspelled heading can't lose those. The page names the
  columns that it skipped, apart from any with neither a heading nor a value.

### Delays and late copies

- An allowance is how many minutes a copy may run late. Each copy starts on schedule, and takes
  anything from its duration to its duration plus its allowance, whatever other copies do.
- You set the tree's allowance beside the headline figures, from 0 to 1440. A mirror gets that, cut
  short to fit its interval, unless you give it its own in its Edit form. Its own is refused if it
  doesn't fit.
- Worst delays and connection limits are judged with every copy at its longest, and best and average
  delays with every copy on time. **All delays** lists all three for each mirror. Once any copy can
  be late, that table and the side panel give the worst on time too.
- A server is over its limit "only because of late copies" if, with every copy on time, it's within
  its limit all day.
- A mirror is marked **at risk** if one of its copies begins once a copy of its source's would have
  finished on time, but before that would finish at its longest. Its minutes to spare are the
  shortest gap from such an on-time finish to its own start.

### Tracing a release

- Select a mirror to see its worst release travel down the tree, or pick any other minute. A tree of
  more than 13 mirrors scrolls in a box, which opens at the selected lane.
- The trace shows every copy on time, or every copy at its longest, and switching keeps the release
  time. Choosing the worst case picks late, and the best case or the worst on time picks on time.
- Drag a lane to shift its schedule, or a name to change its source. The Edit form does both too.
- On a touch screen, a finger that stays within 12 px of where it landed is a tap, which only selects
  its mirror. A longer drag shifts a lane, and a message gives the new start. To drag a name, rest on
  it first. A touch that a second finger joins changes nothing, even if a drag had begun. A pen
  counts as a finger.

### Suggestions

The search first clears what overloads it can. It then lowers the sum of the worst delays, counting
a price for each change, so the worst on time may grow. If an overload is left, the page says so.
When no copy can be late, it warns that the plan leaves no slack.

Every plan keeps these four rules, whether it's the full plan or has changes left out.

1. **It changes only starting times and sources,** and only starting times if "Allow new sources" is
   off. It makes no loop, and leaves a locked mirror as it is. You can still change a locked mirror
   by hand, and its delay can change when a mirror above it does.
2. **A changed mirror has a free connection** for every minute of every copy. So no server goes over
   its limit, or further over.
3. **It only slows a mirror to ease an overload,** which comes before any delay. To slow a mirror is
   to make its worst delay longer than today's. The plan has to ease some overload, in any branch,
   and the mirror's old route must no longer be free. That means that it, or a mirror that was above
   it, was changed and has lost its old connection. This can happen to one that was never crowded,
   if the plan gives its connection to another.
4. **No mirror's worst delay is longer than both today's and the full plan's.**

### Leaving a change out

If a volunteer can't change a schedule, lock it, and the page plans around it. If a change just
isn't worth asking for now, leave it out.

- **Leave out** keeps a mirror at today's starting time and source, with no new search, and **Put
  back** restores its change. Neither asks a volunteer for anything that the full plan didn't, and
  neither is offered once the plan is applied.
- If moving one change alone would break a rule above, the page says what would go wrong and where,
  names others to go with it, and asks first. In the made-up example, warsaw's change takes denver's
  with it, since denver was given warsaw's connection.
- The figures, the change lists and Apply always describe the same changes, which are those on screen.
- Today's overload may stay if you leave out the change that eased it. The page then says that the
  full plan would ease it.
- Leaving out isn't an edit, so it isn't saved, locks nothing and adds no step to Undo. It lasts
  until the next search begins. So it outlasts a look at the other tabs, undoing Apply, and an edit
  that's undone before you return to Suggestions.

### Change lists

- Each volunteer gets one list, with cron times. Names that differ only in case are one person, and
  a mirror that names no volunteer gets a list of its own. You're taken to run the origin, so it
  gets no list of its new mirrors.
- Making only some of a plan's changes can slow a mirror, exceed a limit or make a loop. So each
  message that asks for a change says to wait for an agreed time, and you should only drop a change
  with Leave out.
- A change that saves its own mirror nothing is said to help others. Once anything is left out,
  that's only said while a mirror under it is faster, or its old connection is needed.
- The lists of the last plan that you applied stay in the browser to download, even if you undo it.

## Limits to know about

- Applying a second plan replaces the first one's lists without asking, and Undo doesn't bring them
  back. So send one plan's lists before you apply the next.
- The search can miss a better plan, or a simple way to clear an overload. So "No free connection
  was found" doesn't mean that the limit has to be raised. It may also slow a mirror where another
  plan would have cleared the overload and slowed nobody.
- A volunteer isn't told when a change above slows their mirror, even a locked one. The mirror only
  shows as slower in your comparison.
- Once in a while, Leave out or Put back names more changes than are needed.
- The names of very deep mirrors are hard to read in the trace. On a phone, they can't be told apart
  from about five levels down, and deeper ones are drawn over their lanes.
- Stet's pages are experimental. This one has been tried only in Chromium, and touch only in its
  emulation of a phone.

## How long it takes

This is for 500 mirrors on an idle desktop machine. A phone takes longer.

- **A search** takes up to 30 seconds. It takes longer if servers have limits, new sources are
  allowed, and many mirrors copy every quarter of an hour or more often. That's up to 90 seconds
  with a hundred such mirrors, and up to three minutes with several hundred.
- **Leave out or Put back** holds the page up for at most two seconds, however many changes go with
  it. It can take up to ten seconds if hundreds of mirrors compete for one server's connections, or
  if a line of mirrors is hundreds deep.

These times are measured, and not proved. `slow/every_shape.py` checks them on 22 shapes of tree,
with Balanced. Its slowest search comes close to three minutes, and may pass that on a busy machine.

## What's proved, and what's only tested

**These are proved for every tree,** in the files named, which are in site/src/rules. The proofs are
about the answers, and not about whether or how soon the page gives one.

- A traced release reaches a mirror just when it finishes a copy that began once its source had the
  release, on time or late (`route.stet`, `report.stet`). No lane is given another mirror's times
  (`timeline.stet`), though it's only tested that each mirror gets one.
- Each worst delay comes with a release time that produces it, to the minute, and no release on any
  day takes longer. Best delays, worst delays on time and the delays that a plan promises are exact
  in the same way. The longest delay and the averages are right too (`route.stet`, `report.stet`,
  `changes.stet`).
- However late copies run within their allowances, no release takes longer than a mirror's worst
  delay or less than its best. Nor does a plan take a server over its limit, or further over than the
  same late copies would without it (`lateness.stet`).
- The at-risk marks and the minutes to spare follow their rule (`risk.stet`).
- "All kept" means that every server is within its limit at every minute. Otherwise each one that
  isn't is found once, with its peak, when that first comes, and whether it would fit on time
  (`connections.stet`).
- Every mirror is fed from the origin, with no loops and no name used twice, and no allowance lets a
  copy outlast its interval. A saved tree is checked for this as it's read. Adding, editing, moving or
  removing a server leaves every other mirror as it was, unless its source was renamed or removed,
  when only its source changes (`network.stet`).
- Each mirror that a plan changes is in exactly one change list, once, and no other is asked to
  change. Taking just the listed steps gives the plan's tree (`changes.stet`).
- Whatever is left out, each mirror has today's starting time and source, or the full plan's. One
  that still changes has the same steps, for the same volunteer. With none left out, the plan is the
  full one (`selection.stet`, `changes.stet`).

**The four rules for plans are checked each time.** The search isn't proved, so its plan is only
shown if it passes a check, and so is what's left after each Leave out or Put back. The check of
rules 1 to 3 is proved to accept just the plans that keep them (`plan.stet`). The check of rule 4 is
proved to let nothing through that breaks it (`selection.stet`), but it's only tested that it refuses
nothing else.

**The rest is only tested.**

- Tests show that the search keeps those rules by itself, and finds good plans. They show that a
  press moves just its own change whenever the rules allow, and which others it names when they don't.
- After every event of the page tests, two `tested claim`s in `state/advice.stet` check that the plan
  which can be applied is for the tree and the settings on screen, and is the one that the figures
  and lists describe.
- A test carries out the words of the change lists for generated plans, and cron times are tried for
  every interval and start. Tests also cover matching mirrors to volunteers by name, and the notes to
  whoever runs a new source, of which leaving a change out adds none.
- Page tests read back the figures, lists and charts, and compare them with answers worked out by
  hand, including those under "Try it". Generated taps and pinches are tried on names and lanes.
- Other tests cover which edits are accepted, which near misses are pointed out, the form, two tabs
  at once, Undo, the kept lists, CSV files, the limit of 500 mirrors, and opening a tree that was
  saved before there were allowances.
- `test/largest_tree.py` runs 500 mirrors through the built page, with and without allowances, and
  with changes left out. It carries out the change lists, and checks each promised delay, the locks
  and the limits with arithmetic of its own. `test/long_waits.py` times a few presses and a search.

## Working on the code

    stet prove --thorough             # proves the claims
    stet test --thorough --scripts    # runs the tests, which need Chromium and Python 3
    stet release                      # writes the site to site/dist

`slow/every_shape.py` takes a quarter of an hour, so run it by hand, as its first lines say.

In site/src, `rules/` has the types and plain functions, `search/` proposes plans, `state/` has the
page's vars, and `views/` draws them. Tests are beside what they test. They share the trees and plans
in `rules/samples.tests`, and the steps on the page in `helpers.tests`.

The page uses Stet's look, tree_view, data_table, undo, uploads, icons, dialog, toasts, tabs, menus,
tooltips and shortcuts. It leaves out these parts:

- zoomable scales a picture, but the timeline's lanes are rows of the tree and fit themselves to it.
- panes fill a window, and this page scrolls as one, apart from a long tree. The names' column sizes
  itself.
- combobox wasn't needed to choose a source, since a plain select finds a name as it's typed.
- diff_view compares text, and a change list is sentences for a volunteer to act on.
