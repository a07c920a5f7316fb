#!/usr/bin/env python3
"""Times the built page on large trees of many shapes, against what README.md promises.

    stet build && SITE=site/tmp/site slow/every_shape.py [WORD]
"""
import pathlib
import random
import sys

sys.path.append(str(pathlib.Path(__file__).parent.parent / "test"))
from chromium import built_page
from waiting import followers, mirror, press, search, tree_of

USUAL = [60, 120, 240, 360, 720, 1440]


def drawn(seed, per_source, limits):
    """500 mirrors at random times."""
    rng = random.Random(seed)
    mirrors = []
    for number in range(1, 501):
        source = rng.randrange(number // per_source + 1)
        interval = rng.choice(USUAL)
        duration = rng.randint(5, 40)
        mirrors.append(mirror(
            f"m{number}", f"m{source}" if source else "o", interval, rng.randrange(interval), duration,
            limit=rng.choice(limits), is_locked=rng.random() < 0.1,
        ))
    return tree_of(mirrors, limit=rng.choice(limits))


# Each has a name, a tree, whether new sources are allowed, and the seconds that a press may take.
SHAPES = [
    ("followers, 2 to a source", followers(499, 2), False, 2),
    ("followers, all of one source", followers(499, 499, interval=60), False, 2),
    ("followers, all under one limit", followers(499, 499, interval=60, limit=499), False, 2),
    ("followers, 20 to a limit", followers(499, 20, interval=60, limit=20), False, 2),
    ("followers, every 30 min", followers(499, 3, interval=30, duration=2), False, 2),
    ("followers, in a line of 100", followers(100, 1, interval=60), False, 2),
    ("followers, in a line of 499", followers(499, 1), False, 15),
    ("drawn, with no limits", drawn(1, 5, [None]), True, 2),
    ("drawn, with tight limits", drawn(2, 2, [1, 2]), True, 2),
    ("drawn, with tight limits and old sources", drawn(3, 2, [1, 2]), False, 2),
    ("drawn, with wide limits", drawn(4, 100, [10, 20]), True, 2),
    ("drawn, with wide limits and old sources", drawn(5, 250, [20]), False, 2),
]


def labels(page, move):
    return page.run(f"[...document.querySelectorAll('button.{move}')].map(it => it.ariaLabel).join()").split(",")


def slowest_press(page):
    """Leaves out the changes nearest the origin, which most others depend on, and puts back the last."""
    by_number = lambda label: int(label.split()[-1][1:] or 0)
    waits = [0]
    for move, pick in [("leave_out", min)] * 3 + [("put_back", max)] * 2:
        if (offered := labels(page, move)) != [""]:
            waits.append(press(page, pick(offered, key=by_number))[1])
    return max(waits)


too_slow = []
with built_page() as page:
    for name, tree, new_sources, press_limit in SHAPES:
        if "".join(sys.argv[1:]) not in name:
            continue
        print(f"{search(page, tree, new_sources):5.1f} s to search: {name}", flush=True)
        if slowest_press(page) > press_limit:
            too_slow.append(f"a press: {name}")
sys.exit("\n".join(["Too slow:", *too_slow]) if too_slow else 0)
