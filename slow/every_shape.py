#!/usr/bin/env python3
"""Times the built page on large trees of many shapes, against the times that README.md gives.

    stet build && SITE=site/tmp/site slow/every_shape.py [WORD]

With WORD, it only tries the shapes that have that in their names. All of them take about a quarter
of an hour, and need an idle machine.
"""
import pathlib
import sys

sys.path.append(str(pathlib.Path(__file__).parent.parent / "test"))
from chromium import built_page
from trees import busy_sources, crowd, drawn, followers, rotating
from waiting import press, search

# The most seconds that each may take. These are the figures under "How long it takes" in README.md.
SEARCH = 30
SEARCH_WITH_100_BRISK = 90
SEARCH_WITH_HUNDREDS_BRISK = 180
PRESS = 2
PRESS_IF_DEEP_OR_CROWDED = 10

# Each has a name, a tree, whether new sources are allowed, and the seconds for a search and a press.
SHAPES = [
    ("followers, 2 to a source", followers(499, 2), False, SEARCH, PRESS),
    ("followers, all of one source", followers(499, 499, interval=60), False, SEARCH, PRESS),
    ("followers, all under one limit", followers(499, 499, interval=60, limit=499), False, SEARCH, PRESS),
    ("followers, 20 to a limit", followers(499, 20, interval=60, limit=20), False, SEARCH, PRESS),
    ("followers, every 30 min", followers(499, 3, interval=30, duration=2), False, SEARCH, PRESS),
    ("followers, in a line of 100", followers(100, 1, interval=60), False, SEARCH, PRESS),
    ("followers, in a line of 499", followers(499, 1), False, SEARCH, PRESS_IF_DEEP_OR_CROWDED),
    ("crowded, all at midnight", crowd(), False, SEARCH, PRESS_IF_DEEP_OR_CROWDED),
    ("drawn, with no limits", drawn(1, 5, [None]), True, SEARCH, PRESS),
    ("drawn, with tight limits", drawn(2, 2, [1, 2]), True, SEARCH, PRESS),
    ("drawn, with tight limits and old sources", drawn(3, 2, [1, 2]), False, SEARCH, PRESS),
    ("drawn, with wide limits", drawn(4, 100, [10, 20]), True, SEARCH, PRESS),
    ("drawn, with wide limits and old sources", drawn(5, 250, [20]), False, SEARCH, PRESS),
    ("brisk, 10 sources", busy_sources(), True, SEARCH, PRESS),
    ("brisk, 2 sources", busy_sources(count=2), True, SEARCH, PRESS),
    ("brisk, 10 drawn", drawn(6, 5, [2, 3, 4], brisk=10), True, SEARCH, PRESS),
    ("brisk, 100 drawn", drawn(7, 5, [2, 3, 4], brisk=100), True, SEARCH_WITH_100_BRISK, PRESS),
    ("brisk, 250 drawn", drawn(8, 5, [2, 3, 4], brisk=250), True, SEARCH_WITH_HUNDREDS_BRISK, PRESS),
    ("brisk, 500 drawn", drawn(9, 5, [2, 3, 4], brisk=500), True, SEARCH_WITH_HUNDREDS_BRISK, PRESS),
    ("brisk, every few minutes", rotating([2, 3, 5, 10, 15], 4, limit=2), True, SEARCH_WITH_HUNDREDS_BRISK, PRESS),
    ("brisk, among daily mirrors", rotating([1, 1440, 2, 720, 5], 4, limit=3), True, SEARCH_WITH_HUNDREDS_BRISK, PRESS),
    ("brisk, in a line of 500", rotating([1, 2], 1, limit=1), True, SEARCH_WITH_HUNDREDS_BRISK, PRESS_IF_DEEP_OR_CROWDED),
]


def labels(page, move):
    return page.run(f"[...document.querySelectorAll('button.{move}')].map(it => it.ariaLabel).join()").split(",")


def slowest_press(page):
    """Leaves out the changes nearest the origin, which most others depend on, and puts back the last."""
    by_number = lambda label: int(label.split()[-1][1:] or 0)
    waits = [0]
    for move, pick in [("leave_out", min)] * 3 + [("put_back", max)] * 2:
        if (offered := labels(page, move)) != [""]:
            waits.append(press(page, pick(offered, key=by_number))[1])
    return max(waits)


too_slow = []
with built_page() as page:
    for name, tree, new_sources, search_limit, press_limit in SHAPES:
        if "".join(sys.argv[1:]) not in name:
            continue
        seconds = search(page, tree, new_sources)
        print(f"{seconds:5.1f} s to search: {name}", flush=True)
        if seconds > search_limit:
            too_slow.append(f"the search: {name}")
        if slowest_press(page) > press_limit:
            too_slow.append(f"a press: {name}")
sys.exit("\n".join(["Too slow:", *too_slow]) if too_slow else 0)
