"""Searching and pressing in the built page, and how long each takes."""
import time


def seconds_until(page, action, condition):
    """Does something on the page, and waits until the condition holds and has been drawn."""
    began = time.time()
    page.run(action)
    while not page.run(condition):
        assert time.time() - began < 600, f"{condition} never held"
        time.sleep(0.02)
    page.call("Runtime.evaluate", expression="new Promise(requestAnimationFrame)", awaitPromise=True)
    return time.time() - began


def search(page, tree, new_sources):
    """Opens the tree, and returns how long its plan takes."""
    page.open(tree)
    seconds_until(page, "", "!!document.querySelector('.summary .figure')")
    begin = "document.querySelector('[role=tab]:last-of-type').click()"
    if not new_sources:
        page.run(begin)
        begin = "document.querySelector('.settings [role=switch]').click()"
    shown = "!!document.querySelector('.verdict') && !document.querySelector('.searching')"
    return seconds_until(page, begin, shown)


def press(page, label):
    """Presses a button, and agrees if the page asks. Returns the words on the button that agreed,
    and the longer of the two waits."""
    button = f"""document.querySelector('[aria-label="{label}"]')"""
    agree = "document.querySelector('dialog .primary')"
    seconds = seconds_until(page, f"{button}.click()", f"!{button} || !!{agree}")
    offer = page.run(f"{agree}?.textContent")
    if offer:
        seconds = max(seconds, seconds_until(page, f"{agree}.click()", f"!{button} && !{agree}"))
    print(f"{seconds:5.1f} s for {label}: {offer or 'nothing asked'}", flush=True)
    return offer, seconds
