#!/usr/bin/env python3
"""Times the built page on trees for which it once took far too long."""
from chromium import built_page, minutes_in
from trees import busy_sources, followers
from waiting import press, search

with built_page() as page:
    for tree, presses in [
        (followers(495, per_source=3), [("Leave out m1", "Leave out all 495")]),
        (followers(100, per_source=1), [("Leave out m1", "Leave out all 100"), ("Put back m100", "Put back all 100")]),
    ]:
        search(page, tree, new_sources=False)
        for label, expected in presses:
            offer, seconds = press(page, label)
            assert offer == expected and seconds < 2

    seconds = search(page, busy_sources(), new_sources=True)
    print(f"{seconds:5.1f} s to search under ten busy sources")
    assert seconds < 60
    (longest, average), = page.texts(".verdict", "dd strong")
    assert minutes_in(longest) <= 24 * 60 + 20 and minutes_in(average) <= 7 * 60 + 15
    assert page.text(".limits") == "This brings every server back within its connection limit."
