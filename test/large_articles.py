#!/usr/bin/env python3
"""Checks that a picture which is embedded in an article doesn't slow down each of its runs."""
import base64
import random
import sys

from support import browser

PARAGRAPHS = '<p><span style="font-size:11pt;color:black">Some news, <b>in bold</b></span>' * 500
PICTURE = "data:image/png;base64," + base64.b64encode(random.Random(0).randbytes(300_000)).decode()

TIME = """async (paste, source) => {
  const start = performance.now()
  await paste(source)
  document.querySelector('.group .heading').click()
  await new Promise(requestAnimationFrame)
  return [(performance.now() - start) / 1000, document.querySelectorAll('.run.unknown').length]
}"""


def seconds_to_check(page, address):
    source = f'<div style="background:url({address})">{PARAGRAPHS}'
    page.paste("<p>Another article")
    seconds, unknown = page.call(f"source => ({TIME})({browser.PASTE}, source)", source)
    if unknown != 2000:
        sys.exit(f"{unknown} runs on themes are unknown, and not 2000.")
    return seconds


def main():
    with browser.start() as chromium:
        page = chromium.open_site()
        linked, embedded = seconds_to_check(page, "a.png"), seconds_to_check(page, PICTURE)

    print(f"1,000 runs took {linked:.1f} s on a linked picture, and {embedded:.1f} s if embedded.")
    sys.exit(embedded > 3 * linked + 3)


if __name__ == "__main__":
    main()
