#!/usr/bin/env python3
"""Times the built page on trees for which it once took far too long."""
from chromium import built_page
from waiting import followers, press, search

with built_page() as page:
    for tree, presses in [
        (followers(495, per_source=3), [("Leave out m1", "Leave out all 495")]),
        (followers(100, per_source=1), [("Leave out m1", "Leave out all 100"), ("Put back m100", "Put back all 100")]),
    ]:
        search(page, tree, new_sources=False)
        for label, expected in presses:
            offer, seconds = press(page, label)
            assert offer == expected and seconds < 2
