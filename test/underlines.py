#!/usr/bin/env python3
"""Checks the underlines that the built page draws, which a page test can't see."""
import sys

from support import browser, wcag

# A run's style, and its underline on the light theme and on the dark.
CASES = [
    ("", "none", "none"),
    ("color:#aaa", "wavy", "none"),
    ("color:#000", "none", "wavy"),
    ("background:#fff;color:#777", "wavy", "wavy"),
    ("background:#fff;color:#767676", "none", "none"),
    ("background:#000;color:#000", "wavy", "wavy"),
    ("opacity:0", "wavy", "wavy"),
    ("background:url(a)", "dotted", "dotted"),
    ("background:#000;color:var(--a)", "dotted", "dotted"),
    ("background:#fff;color:var(--a)", "dotted", "dotted"),
    ("background:navy;color:#fff;height:9px", "dotted", "dotted"),
    # These backgrounds are close to an underline's usual colors.
    *[(f"background:{c};color:{c}", "wavy", "wavy") for c in ["red", "#c00000", "#ff7a93", "#bbb"]],
    *[(f"background:{c};color:{c}", "wavy", "wavy") for c in ["#757575", "#767676"]],
    *[(f"background:{c};color:var(--a)", "dotted", "dotted") for c in ["#757575", "#767676"]],
]

SCALE = 2

# How much of its run's width each kind of underline has to show in.
LEAST_SHARE = {"none": 0, "dotted": 0.3, "wavy": 0.9}

READ_RUNS = """theme => [...document.querySelectorAll(`.preview.${theme} .run`)].map(run => {
  const {textDecorationLine: line, textDecorationStyle: style} = getComputedStyle(run)
  return {kind: line == 'underline' ? style : line, ...run.getBoundingClientRect().toJSON()}
})"""

SET_LINES = """line => {
  for (const run of document.querySelectorAll('.run')) run.style.textDecorationLine = line
}"""


def columns_through(run):
    rows = range(int(run["top"]) * SCALE, int(run["bottom"] + 6) * SCALE)
    places = range(int(run["left"] + 2) * SCALE, int(run["right"] - 2) * SCALE)
    return [[(x, y) for y in rows] for x in places]


def mistakes_on(page, theme):
    runs = page.call(READ_RUNS, theme)
    areas = [columns_through(run) for run in runs]
    points = [point for area in areas for column in area for point in column]

    # A pixel shows if it's 3:1 from what's there with no underline, as WCAG asks of a mark.
    drawn = page.pixels(points)
    page.call(SET_LINES, "none")
    bare = page.pixels(points)
    page.call(SET_LINES, "")
    showing = {at for at, a, b in zip(points, drawn, bare) if a != b and wcag.contrast(a, b) >= 3}

    for (style, light, dark), run, area in zip(CASES, runs, areas, strict=True):
        expected = light if theme == "light" else dark
        share = sum(not showing.isdisjoint(column) for column in area) / len(area)
        if run["kind"] != expected:
            yield f"{style}: its underline is {run['kind']}, and should be {expected}"
        elif share < LEAST_SHARE[expected]:
            yield f"{style}: its underline shows in only {share:.0%} of its width"


mistakes = []
with browser.start() as chromium:
    page = chromium.open_site()
    page.resize(1000, 1300, SCALE)
    for tag in ["span", "p"]:
        page.paste("".join(f'<p><{tag} style="{style}">text</{tag}>' for style, _, _ in CASES))
        for theme in browser.THEMES:
            mistakes += [f"<{tag}> on {theme}, {mistake}" for mistake in mistakes_on(page, theme)]

sys.exit("\n".join(mistakes) or 0)
