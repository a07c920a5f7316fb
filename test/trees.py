"""Large trees for the scripts, in the form that the page saves. The origin is called o."""
import random

USUAL = [60, 120, 240, 360, 720, 1440]


def mirror(name, source, interval, start, duration, limit=None, is_locked=False):
    schedule = {"interval": interval, "start": start % interval, "duration": duration}
    found = {"name": name, "source": source, "schedule": schedule, "volunteer": "", "is_locked": is_locked}
    return found if limit is None else {**found, "limit": limit}


def tree_of(mirrors, limit=None):
    return {"origin": {"name": "o"} if limit is None else {"name": "o", "limit": limit}, "mirrors": mirrors}


def followers(count, per_source, interval=240, duration=10, limit=None):
    """m1 begins too soon, and each of the others begins just as its source finishes."""
    mirrors = [mirror("a", "o", interval, 0, duration, is_locked=True)]
    starts = {1: duration // 2}
    mirrors.append(mirror("m1", "a", interval, starts[1], duration, limit))
    for number in range(2, count + 1):
        source = (number - 2) // per_source + 1
        starts[number] = starts[source] + duration
        mirrors.append(mirror(f"m{number}", f"m{source}", interval, starts[number], duration, limit))
    return tree_of(mirrors)


def crowd():
    """499 daily mirrors all begin at midnight, at a source that has ten connections."""
    source = mirror("a", "o", 1440, 0, 10, limit=10, is_locked=True)
    return tree_of([source] + [mirror(f"m{number}", "a", 1440, 0, 20) for number in range(1, 500)])


def busy_sources(count=10):
    """A few sources copy every minute, and each has more mirrors at midnight than its limit allows."""
    sources = [mirror(f"t{i}", "o", 1, 0, 1, limit=10) for i in range(count)]
    intervals = [60, 120, 240, 360, 1440]
    fed = [mirror(f"m{i}", f"t{i % count}", intervals[i // count % 5], 0, 20, limit=5) for i in range(500 - count)]
    return tree_of(sources + fed, limit=2 * count)


def drawn(seed, per_source, limits, brisk=0):
    """500 mirrors at random times, of which the first `brisk` copy every minute."""
    rng = random.Random(seed)
    mirrors = []
    for number in range(1, 501):
        source = rng.randrange(number // per_source + 1)
        interval = 1 if number <= brisk else rng.choice(USUAL)
        duration = min(interval, rng.randint(5, 40))
        mirrors.append(mirror(
            f"m{number}", f"m{source}" if source else "o", interval, rng.randrange(interval), duration,
            limit=rng.choice(limits), is_locked=rng.random() < 0.1,
        ))
    return tree_of(mirrors, limit=rng.choice(limits))


def rotating(intervals, per_source, limit):
    """500 mirrors that take a minute, whose intervals go round these."""
    sources = ["o"] + [f"m{number}" for number in range(1, 501)]
    return tree_of([
        mirror(f"m{number}", sources[(number - 1) // per_source], intervals[number % len(intervals)], 7 * number, 1, limit)
        for number in range(1, 501)
    ], limit)
