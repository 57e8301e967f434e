#!/usr/bin/env python3
"""Copies reports to Chromium's own clipboard, and compares each with one made from the page."""
import math
import pathlib
import re
import sys
import time
from decimal import Decimal

from support import browser

SAMPLE = pathlib.Path("site/src/sample.html").read_text()
MANY_GROUPS = "".join(f"<p style=color:#{i * 5591 % 0x1000000:06x}>Run {i}" for i in range(3000))

# Opens each group, and reads its first rows and the target of each.
READ_GROUPS = """async () => {
  const all = (selector, within = document) => [...within.querySelectorAll(selector)]
  const text = (selector, within = document) => within.querySelector(selector).innerText
  const click = async button => {
    button.click()
    for (let frame = 0; frame < 2; frame++) await new Promise(requestAnimationFrame)
  }
  const groups = []
  for (const group of all('.group')) {
    await click(group.querySelector('.heading'))
    const rows = []
    for (const row of all('.member', group).slice(0, 5)) {
      await click(row)
      rows.push([text('.theme', row), text('.words', row), text('.figure', row), text('.ruling')])
    }
    groups.push([text('.name code', group), Number(text('.heading b', group)), rows])
  }
  return groups
}"""

COUNTS = "() => document.querySelector('.findings header p').innerText.split(' Click')[0]"

# Presses the button, and waits for the page to say this.
COPY = f"""async notice => {{
  await ({browser.PRESS})('Copy report')
  for (let frame = 0; frame < 600; frame++) {{
    if (document.body.innerText.includes(notice)) return
    await new Promise(requestAnimationFrame)
  }}
  throw new Error('The page never said: ' + notice)
}}"""


def line_for(theme, run, figure, ruling):
    words = run.split()
    subject = f'- {theme} theme: "{" ".join(words[:8])}{"…" if words[8:] else ""}"'
    if figure == "Unknown":
        return f"{subject} has to be checked by eye."
    target = math.ceil(Decimal(re.search(r"[\d.]+(?=:1)", ruling)[0]) * 10) / 10
    return f"{subject} is {figure.removesuffix(':1')[:-1]}:1, and needs {target:.1f}:1."


def report_from(page):
    lines = [f"Contrast report: {page.call(COUNTS)}"]
    for title, count, rows in page.call(READ_GROUPS):
        lines += ["", title, *(line_for(*row) for row in rows)]
        if count > 5:
            lines.append(f"- And {count - 5:,} more.")
    return "\n".join(lines)


def open_with(chromium, source):
    page = chromium.open_site()
    page.send("Emulation.setFocusEmulationEnabled", enabled=True)
    page.paste(source)
    return page


def copy(page):
    start = time.monotonic()
    page.call(COPY, "The report is copied.")
    print(f"{page.call(COUNTS)} Copying took {time.monotonic() - start:.2f} s.")
    return page.call("() => navigator.clipboard.readText()")


def main():
    with browser.start() as chromium:
        allowed = ["clipboardReadWrite", "clipboardSanitizedWrite"]
        chromium.send("Browser.grantPermissions", permissions=allowed)
        page = open_with(chromium, SAMPLE * 3)
        if (copied := copy(page)) != (expected := report_from(page)):
            sys.exit(f"This was copied:\n{copied}\n\nBut the page shows:\n{expected}")

        page = open_with(chromium, MANY_GROUPS)
        heading, *groups = copy(page).split("\n\n")
        titles = page.call("() => [...document.querySelectorAll('.name code')].map(it => it.textContent)")
        if heading != f"Contrast report: {page.call(COUNTS)}":
            sys.exit(f"The large report begins: {heading}")
        if [group.split("\n")[0] for group in groups] != titles:
            sys.exit("The large report's groups aren't the page's.")

        # Granting nothing denies everything.
        chromium.send("Browser.grantPermissions", permissions=[])
        page = open_with(chromium, "<p>Hello")
        page.call(COPY, "This browser wouldn't copy the report.")
        if "The report is copied." in page.call("() => document.body.innerText"):
            sys.exit("The page says that it copied a report which the browser refused.")


if __name__ == "__main__":
    main()
