#!/usr/bin/env -S python3 -B
"""Each rule about quick presses goes by when they were made, and not by when the page gets them."""
import time
from support.browser import open_browser, report
from support.presses import click, middle, press_key, send_by, sleep_until, tallies, tap

WAYS = ["digit", "enter", "space", "click", "tap", "drop"]
DEMOLISH = "dialog.confirm .danger"
faults = []


def expect_tallies(case, expected):
    if (found := tallies(tab)) != expected:
        faults.append(f"{case}: {found}, not {expected}")


def try_both_sides(rule, first, second, if_too_soon, if_in_time, prepare=lambda: None):
    """Hasty presses reach the page far apart, and unhurried ones reach it together."""
    for gap, expected in [(0.28, if_too_soon), (0.32, if_in_time)]:
        tab.open()
        prepare()
        start = time.time() + 0.15
        sleep_until(start if gap < 0.3 else start + gap)
        first(start)
        time.sleep(0.4 if gap < 0.3 else 0)
        second(start + gap)
        expect_tallies(f"{rule}, {gap} s apart", expected)


with open_browser() as tab:
    # The first visitor belongs on 2, and the second on the top floor.
    for mistake, way in zip(WAYS, WAYS[1:] + WAYS[:1]):
        try_both_sides(f"a mistake by {mistake}, then {way}", lambda at: send_by(tab, mistake, 1, at),
                       lambda at: send_by(tab, way, 4, at), [0, 4], [1, 4])

    for way in ["click", "tap"]:
        press = lambda at: send_by(tab, way, 2, at)
        try_both_sides(f"a {way} on one floor twice", press, press, [1, 3], [1, 4])

    def take_break(asks_to_start_over):
        tab.send_right()
        tab.ask("document.querySelector('#floor-1').focus()")
        press_key(tab, "p", time.time())
        tab.wait_for(".tea-break[open]")
        if asks_to_start_over:
            tab.activate(".tea-break footer button")
            tab.wait_for("dialog.confirm[open]")
            tab.ask(f"document.querySelector({DEMOLISH!r}).focus()")

    # The focus goes back to floor 1, which is wrong for whoever is next.
    for ending, key, end_break in [
        ("Enter", "enter", lambda at: press_key(tab, "enter", at)),
        ("the space bar", "space", lambda at: press_key(tab, "space", at)),
        ("Escape", "enter", lambda at: press_key(tab, "escape", at)),
        ("a click", "space", lambda at: click(tab, middle(tab, ".tea-break .primary"), at)),
        ("a click outside", "enter", lambda at: click(tab, dict(x=5, y=5), at)),
        ("Enter on Demolish it", "enter", lambda at: press_key(tab, "enter", at)),
        ("a click on Demolish it", "space", lambda at: click(tab, middle(tab, DEMOLISH), at)),
    ]:
        demolishes = "Demolish" in ending
        directed = 0 if demolishes else 1
        try_both_sides(f"a break ended by {ending}, then {key}", end_break, lambda at: press_key(tab, key, at),
                       [directed, 3], [directed, 4], prepare=lambda: take_break(demolishes))

    # The porter's report ignores its first second in the same way.
    tab.open()
    tab.choose_week_without_clock()
    tab.send_right(14)
    night = time.time()
    tab.send_right()
    tab.ask("document.querySelector('.report button').focus()")
    time.sleep(1.2)
    for at, is_night in [(night + 0.9, True), (time.time(), False)]:
        press_key(tab, "enter", at)
        if tab.ask("document.querySelector('.report') != null") != is_night:
            faults.append(f"Enter on the report after {at - night:.1f} s")

    # A phone is slowest with a tall tower, where a double tap on a wrong floor is still one mistake.
    tab.resize(390, 844)
    tab.open()
    tab.choose_week_without_clock()
    tab.send_right(13)
    tab.send_wrong(27)
    expect_tallies("building 30 floors", [13, 30])

    wrong_floor, first = middle(tab, f"#floor-{tab.wrong_floor()}"), time.time()
    tap(tab, wrong_floor, first)
    sleep_until(first + 1.2)
    tap(tab, wrong_floor, first + 0.2)
    expect_tallies("a late double tap among 30 floors", [13, 31])

    send_by(tab, "tap", tab.right_floor(), first + 1)
    expect_tallies("the tap after it", [14, 31])

report(faults)
