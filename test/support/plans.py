"""Drives Fix all in the built page."""
import re

COUNT_FINDINGS = "() => document.querySelectorAll('.run:is(.below, .unknown)').length"

# Presses a button, and waits for the page to be drawn. It gives up if the button is disabled.
PRESS = """async label => {
  const button = [...document.querySelectorAll('button')].find(it => it.innerText.trim() == label)
  if (button.disabled) return false
  button.click()
  for (let frame = 0; frame < 2; frame++) await new Promise(requestAnimationFrame)
  return true
}"""

SET_SCHEME = f"""async is_set => {{
  while (!document.querySelector('.app')) await new Promise(requestAnimationFrame)
  await ({PRESS})('Site themes')
  const box = document.querySelector('input[type=checkbox]')
  if (box.checked != is_set) box.click()
  await ({PRESS})('Site themes')
}}"""

TOTAL = "() => document.querySelector('.total').innerText"


def apply(page, source):
    """Returns how many findings the plan says are cleared and left, and the article after it."""
    if not page.call(PRESS, "Fix all"):
        return 0, 0, source

    cleared, left = map(int, re.findall(r"\d+", page.call(TOTAL).replace(",", "")))
    if not page.call(PRESS, "Apply"):
        page.call(PRESS, "Cancel")
    return cleared, left, page.call("() => sessionStorage.article")
