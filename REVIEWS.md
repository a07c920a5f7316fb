# Reviews

## 2027-01-09, after "Leave one change out of a plan"

All of this was tried on the built page, in Chromium.

- About 1,300 random trees, with limits, locks, allowances and each setting, and 6,240 presses of
  Leave out and Put back. After each press the lists on screen were carried out with separate
  arithmetic. The delays, release times, locks, limits and applied trees were all right, and no step
  or note asked for anything new.
- About 1,900 smaller trees with an overload, for mirrors that are slowed needlessly, and trees of up
  to 500 mirrors, for time.
- Double clicks, a second tab, replacing the tree and getting it back, full and damaged storage, and
  bad text in the time and allowance fields. CSV files with repeated headings, ragged rows, semicolons
  and odd names, and a round trip. None of these showed a bug. Dragging and phones weren't tried.

### Bug 1: Leave out slows a mirror without asking, if the plan eases an overload anywhere else

Open this file, go to Suggestions (Balanced, new sources on), and press Leave out on m4.

    name,source,interval,start,duration,limit,volunteer,locked
    m0,,,,,1,,
    m1,m0,240,00:00,30,1,,
    m2,m1,60,00:10,30,1,,
    m3,m1,60,00:50,20,1,,yes
    m4,m3,120,01:00,40,1,,
    lab,m0,1440,23:50,10,1,,yes
    x,lab,1440,00:00,10,0,,yes
    y,lab,1440,00:00,10,0,,

**The right answer** is to say that m2 would be slowed, and offer to leave out both. README.md says
that what's left can't "slow a mirror that could have stayed as it was", and that the page asks first.
The only overload is at lab, and y's change clears it whatever m1 to m4 do. Start y at 00:10, so that
there's no overload, and the same press on the same three changes does ask.

**The page** asks nothing. It still tells m2's volunteer to copy from m4, and now says "Its worst
delay rises from 5 h 39 min … to 7 h 49 min …, to keep a connection limit." The full plan had it at
3 h 9 min. So the volunteer is asked for a change that costs 2 h 10 min, and eases no overload.
The average worst goes from 13 h 40 min today to 13 h 52 min, and Apply is offered.

It also happens to the very mirror that's left out, and then only its row in the comparison shows
it. Put these rows in place of m1 to m4, and leave out m2. It goes from 4 h 49 min today to 7 h 9 min.

    m1,m0,240,03:10,20,1,,
    m2,m1,240,03:50,10,1,,
    m3,m2,60,00:40,40,1,,

Of 882 small random trees with that overload at lab, 21 had such a press. No full plan slowed any
mirror outside lab's branch.

### Bug 2: Leave out freezes the page for over half a minute, when many mirrors follow the change

Make a tree with no limits, in which every mirror copies every 4 h and takes 10 min. Mirror a is
locked, and copies from the origin at 00:00. Mirror m1 copies from a at 00:05, which is the spec's
five-minute miss. Under m1 are m2 to m495, three to a source, each starting as its source finishes.
With Balanced and new sources off, the plan changes all 495. Press Leave out on m1.

**The right answer** is the question within "a second or two", as README.md says. It allows several
only where hundreds share a limit. The whole search for this plan takes 1 s.

**The page** froze for 39 s, with no sign of work, before it asked. It took 18 s with 498 hourly
mirrors straight under the late one, and 35 s for a single line of 100. The machine was otherwise idle.

### For the owner to decide

README.md names each of these, so they aren't counted as bugs.

- **Applying a second plan replaces the first one's lists without asking.** Leave out makes that
  likelier. In the example, leave out sydney, Apply, Search again and Apply. The eight kept lists
  become two. Undo brings back the tree, but not the kept lists.
- **A plan may slow a mirror, though one change would clear the overload and slow nobody** (12 of
  1,016 small overloaded trees). Say that h is locked, has a limit of 1 and copies hourly from 00:00,
  taking 10. From it, p copies every 2 h from 01:20, taking 20, and q hourly from 00:20, taking 10.
  From p, r copies every 4 h from 02:30, taking 10. With new sources off, the plan speeds p up and
  slows q by 10 min. Starting q at 00:10 would have been enough.
- **A volunteer isn't told when a change above slows their mirror, even a locked one.** Clearing a
  one-minute overlap between two daily copies cost a locked mirror below them 1 h. It showed in the
  maintainer's figures, and in no list.

## 2027-01-09, a second look

This looked where the review above didn't. All of it was tried on the built page, in Chromium. The
phone was Chromium's emulation with touch events, and not a real one. Bugs 1 and 2 weren't tried again.

- Dragging lanes and names with a mouse and a finger, and moving mirrors by keyboard. That included
  drops onto a mirror's own branch and above the origin, and Escape and Undo in the middle of a drag.
  The three tabs, the Edit form and Leave out were tried at phone widths.
- About 230 random trees, with any interval and the extremes of duration and allowance, through 1,100
  edits and Undos. The best, average and worst delays, at-risk marks, count of overloads, traced times
  and saved trees all matched separate arithmetic.
- About 3,000 plans for random trees. None added to an overload, or had a change that helped nobody.
- Over a dozen shapes of large tree, for the search's time. Scrolling and sorting 500 mirrors, huge
  limits, odd names in the form, Copy, the downloaded lists, and Back after another tab's edit.

### Bug 3: On a phone, a tap that slips or a pinch changes a mirror's schedule, and saves it

Open the example at 390 px wide, and scroll down to the timeline. Tap cape-town's lane to select it,
letting the finger slip 4 px to the right, which is under a millimeter. Or put two fingers on denver's
lane, 40 px apart, and spread them sideways to 120 px, as if to zoom in.

**The right answer** is that the tree doesn't change. README.md says that dragging a lane shifts its
schedule, and neither of these is a drag. The browser itself reports the first as a click.

**The page** saves a new starting time, with no message:

| Touch | Start | What the page then reports |
|-|-|-|
| Tap cape-town, slipping 4 px right | 02:00 becomes 02:05 | A longest delay of 10 h 39 min, not 12 h 34 min |
| Tap frankfurt, which is locked, slipping 5 px right | 00:10 becomes 00:35 | 12 h 9 min, and a limit exceeded |
| Tap denver, slipping 5 px left | 00:20 becomes 01:55 | A limit exceeded |
| Spread two fingers on denver | 00:20 becomes 01:30 | A limit exceeded |

A tap moves the copies only a few pixels, and the headline figures and Undo are off the screen. So
the maintainer may go on with a schedule that the mirror doesn't have, and after a reload the real
one is lost. All 12 taps that slipped 4 to 6 px changed the tree, and none that slipped 3 px did.

### Bug 4: A search takes minutes, when a few busy sources copy every minute

Give the origin a limit of 20. Under it, t0 to t9 copy every minute, take 1 min, and have a limit of
10. Each of those feeds 49 mirrors, which start at 00:00, take 20 min and have a limit of 5. Their
intervals go round 60, 120, 240, 360 and 1440. This prints the file. Open it, and go to Suggestions.

    print("name,source,interval,start,duration,limit\no,,,,,20")
    for i in range(10): print(f"t{i},o,1,00:00,1,10")
    for i in range(490): print(f"m{i},t{i % 10},{[60, 120, 240, 360, 1440][i // 10 % 5]},00:00,20,5")

**The right answer** is a plan in "several seconds, or most of a minute if many mirrors copy every
minute", as README.md says. Only ten do here. If those ten copy every 5 min, the search takes 9 s.

**The page** searched for 2 min 6 s, with nothing else running. It showed a spinner, and didn't
freeze. Three random trees of 500, with limits and from 10 to 500 such mirrors, took 4 to 6 min each,
though those ran side by side on four cores.

### For the owner to decide

- **The search can miss a simple way to clear an overload,** as README.md allows. Give the origin a
  limit of 1, and four hourly mirrors that take 14 min and have a limit of 0. Start them at 00:00,
  00:20, 00:40 and 00:00. At each of the three efforts, the page says "No change to suggest" and "No
  free connection was found". Starting them a quarter of an hour apart would clear it. A maintainer
  could take those words to mean that the limit has to be raised.
- **On a phone, deep mirrors' names can't be told apart in the timeline.** At 360 px, mirror5.example.org
  shows as "mirr…" five levels down. From the sixth level, names are drawn over their lanes.
