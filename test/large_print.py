#!/usr/bin/env -S python3 -B
"""With a default font of 24 pixels, the page can still be used and read."""
from support.browser import open_browser, report
from support.layout import faults_with, hand_in_longest_form, work_day

with open_browser() as tab:
    tab.open()
    faults = faults_with(tab, 24, 720, 600) + faults_with(tab, 24, 320, 568)
    tab.choose_week_without_clock()
    tab.send_right()
    hand_in_longest_form(tab)
    faults += faults_with(tab, 24, 1280, 800)
    work_day(tab, 14)
    faults += faults_with(tab, 24, 720, 800)

report(faults)
