#!/usr/bin/env -S python3 -B
"""Hurry keeps its pace while the old shepherd looks ahead, on the longest single night."""
import statistics

from driver.page import finish, open_page

# The milliseconds that each of the next twelve minutes takes.
HURRY = """async is_advised => {
  const press = selector => document.querySelector(selector).click()
  if (is_advised) press('footer input')
  const times = []
  await new Promise(resolve => {
    new MutationObserver(() => times.push(performance.now()) > 12 && resolve())
      .observe(document.querySelector('.clock'), { subtree: true, childList: true, characterData: true })
    press('[aria-label=Hurry]')
  })
  press('[aria-label=Pause]')
  return times.slice(1).map((time, at) => time - times[at])
}"""


def pace(minute, is_advised):
    page.open_night((1280, 800), {"single": ["moon", 1]}, minute, [])
    return statistics.median(page.run(HURRY, is_advised))


faults = []
with open_page() as page:
    # She has furthest to look in the first, and the most moves to try in the second.
    for minute in [20, 320]:
        dozing, awake = pace(minute, False), pace(minute, True)
        if awake > dozing * 1.25:
            faults.append(f"from minute {minute}, a minute takes {awake} ms with advice, and {dozing} without")

finish(faults)
