#!/usr/bin/env -S python3 -B
"""A finger of any width drags the thing that it's on, though a larger one is beside it."""
from driver.page import ISLA, JET, PEGGY, QUIET_START, finish, open_page, pen

UPRIGHT, ON_ITS_SIDE = (390, 800), (844, 390)
faults = []


def expect_drag(window, minute, penned, start, end, chore):
    for finger in [2, 16, 24, 28, 32]:
        page.open_night(window, QUIET_START, minute, [pen(0, penned)])
        page.drag(finger, page.middle(*start), page.middle(*end))
        done = [move["chore"] for move in page.moves()[1:]]
        if done != [chore]:
            faults.append(f"at {window}, a {finger} px finger from {start} to {end} did {done}")


with open_page() as page:
    for window in [UPRIGHT, ON_ITS_SIDE]:
        expect_drag(window, 50, PEGGY, ["Peggy's bedding"], ["Jet", ".mark"], {"rub": [JET, PEGGY]})
        expect_drag(window, 50, PEGGY, ["Peggy", ".body > path.wool"], ["Pen 3"], {"pen": [PEGGY, 2]})

    # A bottle's first path is its teat.
    expect_drag(UPRIGHT, 160, ISLA, ["Bottle 2", "path"], ["Jet", ".mark"], {"bottle": JET})

finish(faults)
