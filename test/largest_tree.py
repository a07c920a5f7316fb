#!/usr/bin/env python3
"""Opens the largest tree in the built page, in Chromium with a real clock, and applies its plan.

What the page shows and saves is compared with this script's own arithmetic. It's done for a tree
that was saved before there were allowances, and for the same one with them. Each plan is then undone,
and applied again with some of its changes left out.
"""
import copy
import json
import os
import random
import re
import time

from chromium import built_page, minutes_in

MIRRORS = int(os.environ.get("MIRRORS", 500))
DAY = 1440


def make_tree():
    rng = random.Random(1)
    mirrors = []
    for number in range(1, MIRRORS + 1):
        interval = rng.choice([60, 120, 240, 240, 360, 360, 720, 1440])
        mirrors.append({
            "name": f"m{number}",
            "source": f"m{rng.randrange(number // 5 + 1)}",
            "schedule": {"interval": interval, "start": rng.randrange(interval), "duration": rng.randint(5, 40)},
            "limit": rng.choice([2, 3, 4]),
            "volunteer": f"v{number // 2}",
            "is_locked": rng.random() < 0.15,
        })
    return {"origin": {"name": "m0", "limit": 3}, "mirrors": mirrors}


def with_allowances(tree):
    tree["origin"]["allowance"] = 4
    for number, mirror in enumerate(tree["mirrors"][::3]):
        mirror["allowance"] = number % 12
    return tree


def longest_copy(tree, mirror):
    allowance = mirror.get("allowance", tree["origin"].get("allowance", 0))
    return min(mirror["schedule"]["duration"] + allowance, mirror["schedule"]["interval"])


def worst_cases(tree):
    """For each host, its worst delay and the first release time that produces it."""
    arrivals = {"m0": range(DAY)}
    waiting = list(tree["mirrors"])
    while waiting:
        mirror = waiting.pop(next(i for i, it in enumerate(waiting) if it["source"] in arrivals))
        times, longest = mirror["schedule"], longest_copy(tree, mirror)
        arrivals[mirror["name"]] = [
            ready + (times["start"] - ready) % times["interval"] + longest
            for ready in arrivals[mirror["source"]]
        ]
    delays = {name: [at - release for release, at in enumerate(each)] for name, each in arrivals.items()}
    return {name: (max(each), each.index(max(each))) for name, each in delays.items()}


def longest_delay(tree):
    return max(delay for delay, _ in worst_cases(tree).values())


def excess_connections(tree):
    """For each host and minute, how many connections there are beyond the limit."""
    hosts = [tree["origin"]] + tree["mirrors"]
    excess = {host["name"]: [-host["limit"]] * DAY for host in hosts}
    for mirror in tree["mirrors"]:
        times = mirror["schedule"]
        for start in range(times["start"], DAY, times["interval"]):
            for minute in range(start, start + longest_copy(tree, mirror)):
                excess[mirror["source"]][minute % DAY] += 1
    return [max(0, count) for host in hosts for count in excess[host["name"]]]


def time_in(sentence):
    hours, minutes = re.search(r"(\d\d):(\d\d)", sentence).groups()
    return int(hours) * 60 + int(minutes)


def obey(tree, cards):
    """The tree once each volunteer has done what their card says, to the mirrors that they run."""
    changed = copy.deepcopy(tree)
    for volunteer, *lines in cards:
        own = {it["name"]: it for it in changed["mirrors"] if it["volunteer"] == volunteer}
        for line in lines:
            if line.startswith("Copy from "):
                mirror["source"] = line.split()[2]
            elif line.startswith("Start "):
                mirror["schedule"]["start"] = time_in(line)
            else:
                mirror = own.pop(line)
    return changed


def leave_out(page, name):
    """Presses Leave out, and agrees to any changes that have to go with it."""
    button = f"""document.querySelector('[aria-label="Leave out {name}"]')"""
    began = time.time()
    while page.run(f"{button} !== null"):
        assert time.time() - began < 120, f"{name} was never left out"
        page.run(f"(document.querySelector('dialog .primary') ?? {button}).click()")
        time.sleep(0.05)
    print(f"{time.time() - began:5.1f} s to leave out {name}")


def tap_at_the_edge(page):
    """A tap selects the mirror under the finger, though selecting it scrolls the tree."""
    page.run("document.querySelector('.scrolling').scrollIntoView({block: 'end'})")
    for _ in range(3):
        time.sleep(1)
        x, y, name = json.loads(page.run("""{
            const box = document.querySelector('.scrolling').getBoundingClientRect()
            const [x, y] = [box.right - 200, box.bottom - 20]
            JSON.stringify([x, y, document.elementFromPoint(x, y).dataset.mirror])
        }"""))
        page.call("Input.dispatchTouchEvent", type="touchStart", touchPoints=[{"x": x, "y": y}])
        page.call("Input.dispatchTouchEvent", type="touchEnd", touchPoints=[])
        time.sleep(1)
        assert page.text(".inspector h2") == name


def check(page, before):
    page.open(before)
    assert minutes_in(page.text(".summary .figure")) == longest_delay(before)
    tap_at_the_edge(page)

    page.run("document.querySelector('[role=tab]:last-of-type').click()")
    full = apply_plan(page, before)

    page.run("document.querySelector('[aria-label=Undo]').click()")
    page.text(".verdict .primary")
    chosen = [now["name"] for was, now in zip(before["mirrors"], full["mirrors"]) if now != was][:40:10]
    for name in chosen:
        leave_out(page, name)
    left_out = {name for name, in page.texts(".left-out li", ".name")}
    assert left_out > set(chosen), "some of these can't be left out alone"
    for was, planned, now in zip(before["mirrors"], full["mirrors"], apply_plan(page, before)["mirrors"]):
        assert now == (was if was["name"] in left_out else planned)


def apply_plan(page, before):
    """Applies the plan on show, checks it against what the page said, and returns the new tree."""
    promised = minutes_in(page.text(".verdict dd strong"))
    figures = page.texts(".comparison li", ".mirror, .now, .release")
    cards = page.texts(".volunteer", "h3, h4, .change p:not([class])")
    page.run("document.querySelector('.verdict .primary').click()")
    page.text(".verdict header button:not(.primary)")

    after = json.loads(page.run("localStorage.mirrors"))
    assert promised == longest_delay(after) < longest_delay(before)
    before["origin"].setdefault("allowance", 0)
    assert obey(before, cards) == after
    shown = {name: (minutes_in(delay), time_in(release)) for name, delay, release in figures}
    assert {"m0": (0, 0), **shown} == worst_cases(after)
    assert all(now == was for was, now in zip(before["mirrors"], after["mirrors"]) if was["is_locked"])
    assert all(now <= was for was, now in zip(excess_connections(before), excess_connections(after)))
    return after


with built_page() as page:
    for tree in make_tree(), with_allowances(make_tree()):
        check(page, tree)
