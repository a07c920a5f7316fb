#!/usr/bin/env python3
"""Opens the largest tree in the built page, in Chromium with a real clock, and applies its plan.

What the page shows and saves is compared with this script's own arithmetic. It's done for a tree
that was saved before there were allowances, and for the same one with them. Each plan is then undone,
and applied again with some of its changes left out.
"""
import copy
import json
import re
import time

from chromium import built_page, minutes_in
from trees import drawn
from waiting import press

DAY = 1440


def with_volunteers(tree):
    for number, mirror in enumerate(tree["mirrors"], 1):
        mirror["volunteer"] = f"v{number // 2}"
    return tree


def with_allowances(tree):
    tree["origin"]["allowance"] = 4
    for number, mirror in enumerate(tree["mirrors"][::3]):
        mirror["allowance"] = number % 12
    return tree


def longest_copy(tree, mirror):
    allowance = mirror.get("allowance", tree["origin"].get("allowance", 0))
    return min(mirror["schedule"]["duration"] + allowance, mirror["schedule"]["interval"])


def worst_cases(tree):
    """For each host, its worst delay and the first release time that produces it."""
    arrivals = {"o": range(DAY)}
    waiting = list(tree["mirrors"])
    while waiting:
        mirror = waiting.pop(next(i for i, it in enumerate(waiting) if it["source"] in arrivals))
        times, longest = mirror["schedule"], longest_copy(tree, mirror)
        arrivals[mirror["name"]] = [
            ready + (times["start"] - ready) % times["interval"] + longest
            for ready in arrivals[mirror["source"]]
        ]
    delays = {name: [at - release for release, at in enumerate(each)] for name, each in arrivals.items()}
    return {name: (max(each), each.index(max(each))) for name, each in delays.items()}


def longest_delay(tree):
    return max(delay for delay, _ in worst_cases(tree).values())


def excess_connections(tree):
    """For each host and minute, how many connections there are beyond the limit."""
    hosts = [tree["origin"]] + tree["mirrors"]
    excess = {host["name"]: [-host["limit"]] * DAY for host in hosts}
    for mirror in tree["mirrors"]:
        times = mirror["schedule"]
        for start in range(times["start"], DAY, times["interval"]):
            for minute in range(start, start + longest_copy(tree, mirror)):
                excess[mirror["source"]][minute % DAY] += 1
    return [max(0, count) for host in hosts for count in excess[host["name"]]]


def time_in(sentence):
    hours, minutes = re.search(r"(\d\d):(\d\d)", sentence).groups()
    return int(hours) * 60 + int(minutes)


def obey(tree, cards):
    """The tree once each volunteer has done what their card says, to the mirrors that they run."""
    changed = copy.deepcopy(tree)
    for volunteer, *lines in cards:
        own = {it["name"]: it for it in changed["mirrors"] if it["volunteer"] == volunteer}
        for line in lines:
            if line.startswith("Copy from "):
                mirror["source"] = line.split()[2]
            elif line.startswith("Start "):
                mirror["schedule"]["start"] = time_in(line)
            else:
                mirror = own.pop(line)
    return changed


def left_out(page):
    return {name for name, in page.texts(".left-out li", ".name")}


def tap_at_the_edge(page):
    """A tap selects the mirror under the finger, though selecting it scrolls the tree."""
    page.run("document.querySelector('.scrolling').scrollIntoView({block: 'end'})")
    for _ in range(3):
        time.sleep(1)
        x, y, name = json.loads(page.run("""{
            const box = document.querySelector('.scrolling').getBoundingClientRect()
            const [x, y] = [box.right - 200, box.bottom - 20]
            JSON.stringify([x, y, document.elementFromPoint(x, y).dataset.host])
        }"""))
        page.call("Input.dispatchTouchEvent", type="touchStart", touchPoints=[{"x": x, "y": y}])
        page.call("Input.dispatchTouchEvent", type="touchEnd", touchPoints=[])
        time.sleep(1)
        assert page.text(".inspector h2") == name


def check(page, before):
    page.open(before)
    assert minutes_in(page.text(".summary .figure")) == longest_delay(before)
    tap_at_the_edge(page)

    page.run("document.querySelector('[role=tab]:last-of-type').click()")
    full = apply_plan(page, before)

    page.run("document.querySelector('[aria-label=Undo]').click()")
    page.text(".verdict .primary")
    chosen = [now["name"] for was, now in zip(before["mirrors"], full["mirrors"]) if now != was][:40:10]
    for name in chosen:
        if name not in left_out(page):
            _, seconds = press(page, f"Leave out {name}")
            assert seconds < 60
    unchanged = left_out(page)
    assert unchanged > set(chosen), "some of these can't be left out alone"
    for was, planned, now in zip(before["mirrors"], full["mirrors"], apply_plan(page, before)["mirrors"]):
        assert now == (was if was["name"] in unchanged else planned)


def apply_plan(page, before):
    """Applies the plan on show, checks it against what the page said, and returns the new tree."""
    promised = minutes_in(page.text(".verdict dd strong"))
    figures = page.texts(".comparison li", ".mirror, .now, .release")
    cards = page.texts(".volunteer", "h3, h4, .change p:not([class])")
    page.run("document.querySelector('.verdict .primary').click()")
    page.text(".verdict header button:not(.primary)")

    after = json.loads(page.run("localStorage.mirrors"))
    assert promised == longest_delay(after) < longest_delay(before)
    before["origin"].setdefault("allowance", 0)
    assert obey(before, cards) == after
    shown = {name: (minutes_in(delay), time_in(release)) for name, delay, release in figures}
    assert {"o": (0, 0), **shown} == worst_cases(after)
    assert all(now == was for was, now in zip(before["mirrors"], after["mirrors"]) if was["is_locked"])
    assert all(now <= was for was, now in zip(excess_connections(before), excess_connections(after)))
    return after


with built_page() as page:
    tree = with_volunteers(drawn(1, 5, [2, 3, 4]))
    check(page, tree)
    check(page, with_allowances(tree))
