#!/usr/bin/env python3
"""Checks that the plan for 3,000 runs opens within a few seconds, and times a tick."""
import pathlib
import sys
import time

from support import browser, plans

SAMPLE = pathlib.Path("site/src/sample.html").read_text()
WORD = '<p><span style="font-size:11pt;color:black">Some news, <b>in bold</b></span>'


def color(number):
    return f"#{number * 5591 % 0x1000000:06x}"


CASES = {
    "the sample 112 times": (SAMPLE * 112, "Clears 1,232, leaves 672"),
    "a paste from Word": (WORD * 1500, "Clears 3,000, leaves 0"),
    "a color for each run": ("".join(f"<p style=color:{color(i)}>a" for i in range(3000)), "leaves 0"),
}

TICK = """async () => {
  document.querySelector('.step input').click()
  for (let frame = 0; frame < 2; frame++) await new Promise(requestAnimationFrame)
}"""


def seconds_for(page, *call):
    start = time.monotonic()
    page.call(*call)
    return time.monotonic() - start


def main():
    with browser.start() as chromium:
        page = chromium.open_site()
        page.call(plans.SET_SCHEME, True)
        for name, (source, total) in CASES.items():
            pasting = seconds_for(page, browser.PASTE, source)
            opening = seconds_for(page, browser.PRESS, "Fix all")
            if not page.call(plans.TOTAL).endswith(total):
                sys.exit(f"The plan for {name} says: {page.call(plans.TOTAL)}")
            ticking = seconds_for(page, TICK)
            page.press("Cancel")
            print(f"For {name}: {pasting:.1f} s to paste, {opening:.1f} to open, {ticking:.1f} to tick.")

            # The time to paste stands for the speed of the machine.
            if opening > 1 + 6 * pasting:
                sys.exit("That's too slow.")


if __name__ == "__main__":
    main()
