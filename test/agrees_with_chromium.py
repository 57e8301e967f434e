#!/usr/bin/env python3
"""Compares the built page's runs with what Chromium draws for the same articles, on both themes.

To try other articles, run `stet build --dev`, and then this with a first seed and a count.
"""
import collections
import sys

from support import articles, browser, wcag

# The page, text and link colors of the site's default themes.
SITE = {"light": ("#ffffff", "#1f2328", "#0b57d0"), "dark": ("#16181d", "#e6e8eb", "#8ab4f8")}
WIDTH, HEIGHT = 1000, 1000

# Chromium rounds each layer to 8 bits, and the page doesn't.
CHANNEL_TOLERANCE = 3

# These were once read wrongly. Each @ stands for some text.
KEPT = [
    "<table><b>@<td>@</table>@",
    "<table bgcolor=navy><table><td>@",
    "<b><p><i style=color:red>@<h2></b>@",
    "<li><ul style=color:red>@</li>@",
    "<p><big>@</p>" * 6,
    "<b>@</p>@</br>@",
    "<table bgcolor=navy style=color:white><caption>@<td>@",
    "<p style=visibility:hidden;background:#000>@<b style=visibility:visible;color:#fff>@",
    "<table><tr bgcolor=navy style=visibility:hidden><td style=visibility:visible>@",
    "<table><tr bgcolor=navy><td style=visibility:hidden><b style=visibility:visible>@",
    "<b><big><u><s><span><p></b>@",
    "<div style=display:flex><a style=background:red><p>@",
    "<i style=background:red><b style=float:left;display:inline>@",
    "<i style=background:red><b style=float:left;float:none>@",
    "<mark><b style=display:inline-block>@</b><b style=display:inline-block>@<br>@",
    "<table bgcolor=navy style=display:block><caption>@",
    "<mark>@<b style=font-size:30px>@</b><b style=font-size:48px>@",
    "<video>@</video><canvas>@</canvas><audio>@</audio><ruby>@<rp>@</rp></ruby>",
]

DRAW = """(source, page, text, link) => {
  document.open()
  document.write(`<!doctype html><style>
    html { background: ${page}; color: ${text}; font: 16px sans-serif }
    a[href] { color: ${link} }
    * { text-decoration: none !important; list-style: none; line-height: 1.5 !important }
  </style><body>${source}`)
  document.close()

  const isHighlighted = (element, largest = Infinity) => {
    const {display, backgroundColor: color, fontSize} = getComputedStyle(element)
    return display == 'inline' && color != 'rgba(0, 0, 0, 0)' && parseFloat(fontSize) <= largest
      || display.match(/inline|contents/) && isHighlighted(element.parentElement, largest)
  }

  // These are the only excuses for an unknown run.
  const isUnreadable = element => {
    if (element == document.documentElement) return false
    const style = getComputedStyle(element), parent = element.parentElement
    return style.backgroundImage != 'none'
      || parent.matches('table, tbody, tr')
        && style.visibility != getComputedStyle(parent).visibility
      || style.display.startsWith('table-') && isHighlighted(parent)
      || style.display.startsWith('inline-') && element.children.length && isHighlighted(parent)
      || isHighlighted(parent, parseFloat(style.fontSize) / 2)
      || isUnreadable(parent)
  }

  const runs = [], range = new Range()
  const walker = document.createTreeWalker(document.body, NodeFilter.SHOW_TEXT)
  while (walker.nextNode()) {
    const node = walker.currentNode, style = getComputedStyle(node.parentElement)
    const boxes = [0, 2].map(at => {
      range.setStart(node, at)
      range.setEnd(node, at + 1)
      return range.getBoundingClientRect()
    })
    if (boxes[0].width == 0 || style.visibility != 'visible') continue

    runs.push({
      text: node.data,
      size: parseFloat(style.fontSize),
      weight: Number(style.fontWeight),
      points: boxes.map(box => [box.x + box.width / 2, box.y + box.height / 2].map(Math.floor)),
      may_be_unknown: isUnreadable(node.parentElement),
    })
  }
  return runs
}"""

READ_PREVIEW = """theme => [...document.querySelectorAll(`.preview.${theme} .run`)].map(run => ({
  text: run.textContent,
  size: parseFloat(run.style.fontSize),
  weight: Number(run.style.fontWeight),
  colors: [run.style.color, run.style.backgroundColor].map(css => css.match(/\\d+/g)?.map(Number)),
  status: ['passes', 'below', 'unknown'].find(name => run.classList.contains(name)),
}))"""


def drawn_runs(reference, source, theme):
    """A run has no colors if it's too small to sample, or is outside the window."""
    runs = reference.call(DRAW, source, *SITE[theme])
    sampled = [
        run for run in runs
        if run["size"] >= 6 and all(0 <= x < WIDTH and 0 <= y < HEIGHT for x, y in run["points"])
    ]
    pixels = reference.pixels([point for run in sampled for point in run["points"]])
    for index, run in enumerate(sampled):
        run["colors"] = pixels[2 * index : 2 * index + 2]
    return runs


def extremes(color):
    errors = [-CHANNEL_TOLERANCE, CHANNEL_TOLERANCE]
    return [[min(max(channel + error, 0), 255) for channel in color] for error in errors]


def fair_statuses(drawn):
    """What the drawn colors could earn, given how far they may have been rounded."""
    points = drawn["size"] * 0.75 + 0.001
    target = 3 if points >= 18 or (points >= 14 and drawn["weight"] >= 700) else 4.5
    text, background = map(extremes, drawn["colors"])
    ratios = [wcag.contrast(a, b) for a in text for b in background]
    return {"passes" if ratio >= target else "below" for ratio in ratios}


def run_difference(ours, drawn, counts):
    # The preview keeps its sizes from 7 to 64 pixels.
    size = min(max(drawn["size"], 7), 64)
    if abs((ours["size"] or 0) - size) > 0.01 or ours["weight"] != drawn["weight"]:
        return "font"
    if ours["status"] == "unknown":
        counts["unknown"] += 1
        return None if drawn["may_be_unknown"] else "needless unknown"
    if "colors" not in drawn:
        counts["not sampled"] += 1
        return None

    counts[ours["status"]] += 1
    channels = zip(sum(ours["colors"], []), sum(drawn["colors"], []), strict=True)
    if any(abs(a - b) > CHANNEL_TOLERANCE for a, b in channels):
        return "colors"
    return None if ours["status"] in fair_statuses(drawn) else "status"


def difference(page, reference, parts, counts):
    source = "".join(parts)
    page.paste(source)
    for theme in browser.THEMES:
        previewed, drawn = page.call(READ_PREVIEW, theme), drawn_runs(reference, source, theme)
        ours, theirs = [[run["text"] for run in runs] for runs in (previewed, drawn)]
        if ours != theirs:
            return f"the runs differ\n  page: {ours}\n  Chromium: {theirs}"
        for pair in zip(previewed, drawn):
            if kind := run_difference(*pair, counts):
                return f"{kind}, on the {theme} theme\n  page: {pair[0]}\n  Chromium: {pair[1]}"


def shrink(parts, differs):
    for index in reversed(range(len(parts))):
        fewer = parts[:index] + parts[index + 1 :]
        if fewer and differs(fewer):
            parts = fewer
    return parts


def main(first_seed=0, count=100):
    cases = {source: articles.from_pattern(source) for source in KEPT}
    cases |= {name: articles.from_pattern(source) for name, source in articles.SURVEYS.items()}
    for seed in range(first_seed, first_seed + count):
        cases[f"seed {seed}"] = articles.random_article(seed)

    counts, failures = collections.Counter(), 0
    with browser.start() as chromium:
        page, reference = chromium.open_site(), browser.Tab(chromium)
        reference.resize(WIDTH, HEIGHT)

        def differs(parts):
            return difference(page, reference, parts, collections.Counter())

        for name, parts in cases.items():
            if failures < 8 and difference(page, reference, parts, counts):
                failures += 1
                smallest = shrink(parts, differs)
                print(f"{name}: {differs(smallest)}\n  in {''.join(smallest)}", flush=True)

    print(f"{failures} of {len(cases)} articles differ. Runs on themes: {dict(counts)}")
    if min(counts["passes"], counts["below"]) <= counts["not sampled"]:
        sys.exit("Too few runs were compared.")
    sys.exit(failures)


if __name__ == "__main__":
    main(*map(int, sys.argv[1:]))
