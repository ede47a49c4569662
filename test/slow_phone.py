#!/usr/bin/env -S python3 -B
"""With 30 floors, a double tap on a wrong floor is one mistake, however late the page gets to it."""
import time
from support.browser import open_browser
from support.presses import middle, send_by, sleep_until, tallies, tap

with open_browser() as tab:
    tab.resize(390, 844)
    tab.open()
    tab.choose_week_without_clock()
    tab.send_right(13)
    tab.send_wrong(27)
    assert tallies(tab) == [13, 30], tallies(tab)

    wrong_floor, first = middle(tab, f"#floor-{tab.wrong_floor()}"), time.time()
    tap(tab, wrong_floor, first)
    sleep_until(first + 1.2)
    tap(tab, wrong_floor, first + 0.2)
    assert tallies(tab) == [13, 31], tallies(tab)

    send_by(tab, "tap", tab.right_floor(), first + 1)
    assert tallies(tab) == [14, 31], tallies(tab)
