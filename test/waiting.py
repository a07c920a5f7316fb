"""Trees to build and presses to time, for the scripts that check how long the page takes."""
import time


def mirror(name, source, interval, start, duration, limit=None, is_locked=False):
    schedule = {"interval": interval, "start": start % interval, "duration": duration}
    found = {"name": name, "source": source, "schedule": schedule, "volunteer": "", "is_locked": is_locked}
    return found if limit is None else {**found, "limit": limit}


def tree_of(mirrors, limit=None):
    return {"origin": {"name": "o"} if limit is None else {"name": "o", "limit": limit}, "mirrors": mirrors}


def followers(count, per_source, interval=240, duration=10, limit=None):
    """m1 begins too soon, and each of the others begins just as its source finishes."""
    mirrors = [mirror("a", "o", interval, 0, duration, is_locked=True)]
    starts = {1: duration // 2}
    mirrors.append(mirror("m1", "a", interval, starts[1], duration, limit))
    for number in range(2, count + 1):
        source = (number - 2) // per_source + 1
        starts[number] = starts[source] + duration
        mirrors.append(mirror(f"m{number}", f"m{source}", interval, starts[number], duration, limit))
    return tree_of(mirrors)


def busy_sources(count=10):
    """A few sources copy every minute, and each has more mirrors at midnight than its limit allows."""
    sources = [mirror(f"t{i}", "o", 1, 0, 1, limit=10) for i in range(count)]
    intervals = [60, 120, 240, 360, 1440]
    fed = [mirror(f"m{i}", f"t{i % count}", intervals[i // count % 5], 0, 20, limit=5) for i in range(500 - count)]
    return tree_of(sources + fed, limit=2 * count)


def seconds_until(page, action, condition):
    """Does something on the page, and waits until the condition holds and has been drawn."""
    began = time.time()
    page.run(action)
    while not page.run(condition):
        assert time.time() - began < 600, f"{condition} never held"
        time.sleep(0.02)
    page.call("Runtime.evaluate", expression="new Promise(requestAnimationFrame)", awaitPromise=True)
    return time.time() - began


def search(page, tree, new_sources):
    """Opens the tree, and returns how long its plan takes."""
    page.open(tree)
    seconds_until(page, "", "!!document.querySelector('.summary .figure')")
    begin = "document.querySelector('[role=tab]:last-of-type').click()"
    if not new_sources:
        page.run(begin)
        begin = "document.querySelector('.settings [role=switch]').click()"
    shown = "!!document.querySelector('.verdict') && !document.querySelector('.searching')"
    return seconds_until(page, begin, shown)


def press(page, label):
    """Presses a button, and agrees if the page asks. Returns the words on the button that agreed,
    and the longer of the two waits."""
    button = f"""document.querySelector('[aria-label="{label}"]')"""
    agree = "document.querySelector('dialog .primary')"
    seconds = seconds_until(page, f"{button}.click()", f"!{button} || !!{agree}")
    offer = page.run(f"{agree}?.textContent")
    if offer:
        seconds = max(seconds, seconds_until(page, f"{agree}.click()", f"!{button} && !{agree}"))
    print(f"{seconds:5.1f} s for {label}: {offer or 'nothing asked'}", flush=True)
    return offer, seconds
