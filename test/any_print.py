#!/usr/bin/env -S python3 -B
"""Every screen can be used and read, with default fonts up to 24 pixels, in the tightest windows."""
import time
from support.browser import open_browser, report
from support.layout import faults_with, hand_in_longest_form, work_day

# Phones and laptops, and the smallest window of each layout with a font of 16 pixels and of 24.
WINDOWS = {
    12: [(320, 200), (560, 200), (700, 560), (1050, 560)],
    16: [(320, 200), (440, 480), (560, 200), (700, 200), (700, 560), (700, 620), (700, 740), (1050, 560)],
    20: [(320, 568), (400, 200), (700, 200), (875, 620), (875, 660)],
    24: [(320, 200), (320, 568), (390, 844), (480, 200), (660, 200), (720, 600), (720, 800), (840, 200), (844, 390),
         (1050, 200), (1050, 680), (1050, 760), (1050, 930), (1280, 800), (1575, 680), (1575, 760), (1920, 1080)],
}
faults = []


def measure(screen, has_longest_remark=True):
    # The longest remark leaves the least room for the memorandum.
    if has_longest_remark:
        tab.ask("document.querySelectorAll('.remark').forEach(it => it.firstChild.data = '“They sent me back down. There were builders.”')")
    for font, windows in WINDOWS.items():
        for width, height in windows:
            faults.extend(f"{screen}, {fault}" for fault in faults_with(tab, font, width, height))


def print_sizes(font, width, height):
    faults_with(tab, font, width, height)
    return tab.ask("['.memo p', '.paper dd'].map(it => parseFloat(getComputedStyle(document.querySelector(it)).fontSize))")


with open_browser() as tab:
    # A faultless start, as most players see it.
    tab.open()
    measure("a day's opening", has_longest_remark=False)
    tab.choose_week_without_clock()
    tab.send_right()
    hand_in_longest_form(tab)
    measure("the longest form", has_longest_remark=False)
    work_day(tab, 14)
    measure("a morning", has_longest_remark=False)

    tab.open("damaged")
    tab.choose_week_without_clock()
    measure("a week's opening")
    for window in [(390, 844), (720, 800), (1280, 720), (1280, 800), (1920, 1080)]:
        if not all(usual < large for usual, large in zip(print_sizes(16, *window), print_sizes(24, *window))):
            faults.append(f"print doesn't grow at {window}")

    # The longest notice shows from here on.
    tab.send_wrong()
    hand_in_longest_form(tab)
    tab.ask("localStorage.setItem('week', 'another tab')")
    tab.activate(".visitor:last-child")
    tab.send_right()
    measure("a memorandum")

    work_day(tab, 14)
    tab.send_right(20)
    measure("a report")

    # A touch screen has larger buttons, and Wednesday is the longest name in the header.
    tab.call("Emulation.setTouchEmulationEnabled", enabled=True)
    work_day(tab, 0)
    tab.send_wrong(7)
    measure("a full lobby")

    tab.activate("[aria-label='Tea break']")
    tab.activate("summary")
    measure("a tea break")
    tab.activate(".tea-break footer button")
    measure("the question")

    tab.activate("dialog.confirm button:not(.danger)")
    tab.activate(".tea-break .primary")
    time.sleep(0.35)
    tab.send_wrong()
    tab.wait_for(".review")
    measure("the review")

report(faults)
