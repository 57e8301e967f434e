"""Drives Fix all in the built page."""
import re

from support.browser import PRESS

COUNT_FINDINGS = "() => document.querySelectorAll('.run:is(.below, .unknown)').length"

SET_SCHEME = f"""async is_set => {{
  while (!document.querySelector('.app')) await new Promise(requestAnimationFrame)
  await ({PRESS})('Site themes')
  const box = document.querySelector('input[type=checkbox]')
  if (box.checked != is_set) box.click()
  await ({PRESS})('Site themes')
}}"""

TOTAL = "() => document.querySelector('.total').innerText"


def apply(page, source):
    """Returns how many findings the plan says are cleared and left, and the article after it."""
    if not page.press("Fix all"):
        return 0, 0, source

    cleared, left = map(int, re.findall(r"\d+", page.call(TOTAL).replace(",", "")))
    if not page.press("Apply"):
        page.press("Cancel")
    return cleared, left, page.call("() => sessionStorage.article")
