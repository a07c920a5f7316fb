# Reviews

## 2027-01-09, after "Leave one change out of a plan"

All of this was tried on the built page, in Chromium.

- About 1,300 random trees, with limits, locks, allowances and each setting, and 6,240 presses of
  Leave out and Put back. After each press the lists on screen were carried out with separate
  arithmetic. The delays, release times, locks, limits and applied trees were all right, and no step
  or note asked for anything new.
- About 1,900 smaller trees with an overload, for mirrors that are slowed needlessly, and trees of up
  to 500 mirrors, for time.
- Double clicks, a second tab, replacing the tree and getting it back, full and damaged storage, and
  bad text in the time and allowance fields. CSV files with repeated headings, ragged rows, semicolons
  and odd names, and a round trip. None of these showed a bug. Dragging and phones weren't tried.

### Bug 1: Leave out slows a mirror without asking, if the plan eases an overload anywhere else

Open this file, go to Suggestions (Balanced, new sources on), and press Leave out on m4.

    name,source,interval,start,duration,limit,volunteer,locked
    m0,,,,,1,,
    m1,m0,240,00:00,30,1,,
    m2,m1,60,00:10,30,1,,
    m3,m1,60,00:50,20,1,,yes
    m4,m3,120,01:00,40,1,,
    lab,m0,1440,23:50,10,1,,yes
    x,lab,1440,00:00,10,0,,yes
    y,lab,1440,00:00,10,0,,

**The right answer** is to say that m2 would be slowed, and offer to leave out both. README.md says
that what's left can't "slow a mirror that could have stayed as it was", and that the page asks first.
The only overload is at lab, and y's change clears it whatever m1 to m4 do. Start y at 00:10, so that
there's no overload, and the same press on the same three changes does ask.

**The page** asks nothing. It still tells m2's volunteer to copy from m4, and now says "Its worst
delay rises from 5 h 39 min … to 7 h 49 min …, to keep a connection limit." The full plan had it at
3 h 9 min. So the volunteer is asked for a change that costs 2 h 10 min, and eases no overload.
The average worst goes from 13 h 40 min today to 13 h 52 min, and Apply is offered.

It also happens to the very mirror that's left out, and then only its row in the comparison shows
it. Put these rows in place of m1 to m4, and leave out m2. It goes from 4 h 49 min today to 7 h 9 min.

    m1,m0,240,03:10,20,1,,
    m2,m1,240,03:50,10,1,,
    m3,m2,60,00:40,40,1,,

Of 882 small random trees with that overload at lab, 21 had such a press. No full plan slowed any
mirror outside lab's branch.

### Bug 2: Leave out freezes the page for over half a minute, when many mirrors follow the change

Make a tree with no limits, in which every mirror copies every 4 h and takes 10 min. Mirror a is
locked, and copies from the origin at 00:00. Mirror m1 copies from a at 00:05, which is the spec's
five-minute miss. Under m1 are m2 to m495, three to a source, each starting as its source finishes.
With Balanced and new sources off, the plan changes all 495. Press Leave out on m1.

**The right answer** is the question within "a second or two", as README.md says. It allows several
only where hundreds share a limit. The whole search for this plan takes 1 s.

**The page** froze for 39 s, with no sign of work, before it asked. It took 18 s with 498 hourly
mirrors straight under the late one, and 35 s for a single line of 100. The machine was otherwise idle.

### For the owner to decide

README.md names each of these, so they aren't counted as bugs.

- **Applying a second plan replaces the first one's lists without asking.** Leave out makes that
  likelier. In the example, leave out sydney, Apply, Search again and Apply. The eight kept lists
  become two. Undo brings back the tree, but not the kept lists.
- **A plan may slow a mirror, though one change would clear the overload and slow nobody** (12 of
  1,016 small overloaded trees). Say that h is locked, has a limit of 1 and copies hourly from 00:00,
  taking 10. From it, p copies every 2 h from 01:20, taking 20, and q hourly from 00:20, taking 10.
  From p, r copies every 4 h from 02:30, taking 10. With new sources off, the plan speeds p up and
  slows q by 10 min. Starting q at 00:10 would have been enough.
- **A volunteer isn't told when a change above slows their mirror, even a locked one.** Clearing a
  one-minute overlap between two daily copies cost a locked mirror below them 1 h. It showed in the
  maintainer's figures, and in no list.
