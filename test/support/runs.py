"""Reads an article's runs, as the page has them and as Chromium draws them."""
from support import wcag

# The page, text and link colors of the site's default themes.
SITE = {"light": ("#ffffff", "#1f2328", "#0b57d0"), "dark": ("#16181d", "#e6e8eb", "#8ab4f8")}
WIDTH, HEIGHT = 1000, 1000

# Chromium rounds each layer to 8 bits, and the page doesn't.
CHANNEL_TOLERANCE = 3

# The preview keeps its sizes within these, as preview.stet says.
LEAST_PIXELS, MOST_PIXELS = 7, 64

# Like the site, this puts the article in a page of its own, without its <html> and <body> tags.
DRAW = """(source, page, text, link, scheme = 'normal') => {
  document.open()
  document.write(`<!doctype html><style>
    html { background: ${page}; color: ${text}; font: 16px sans-serif; color-scheme: ${scheme} }
    a[href] { color: ${link} }
    * { text-decoration: none !important; list-style: none; line-height: 1.5 !important }
  </style><body>${source.replace(/<\\/?(html|body)\\b[^>]*>/gi, '')}`)
  document.close()

  const isHighlighted = (element, largest = Infinity) => {
    const {display, backgroundColor: color, fontSize} = getComputedStyle(element)
    return display == 'inline' && color != 'rgba(0, 0, 0, 0)' && parseFloat(fontSize) <= largest
      || display.match(/inline|contents/) && isHighlighted(element.parentElement, largest)
  }

  // These are the only excuses for an unknown run.
  const isUnreadable = element => {
    if (element == document.documentElement) return false
    const style = getComputedStyle(element), parent = element.parentElement
    return style.backgroundImage != 'none'
      || (parent.matches('table, tbody, tr') || style.display.startsWith('table-'))
        && style.visibility != getComputedStyle(parent).visibility
      || style.display.startsWith('table-') && isHighlighted(parent)
      || style.display.startsWith('inline-') && element.children.length && isHighlighted(parent)
      || isHighlighted(parent, parseFloat(style.fontSize) / 2)
      || isUnreadable(parent)
  }

  const runs = [], range = new Range()
  const walker = document.createTreeWalker(document.body, NodeFilter.SHOW_TEXT)
  while (walker.nextNode()) {
    const node = walker.currentNode, style = getComputedStyle(node.parentElement)
    const first = node.data.search(/\\S/)
    if (first < 0) continue

    const boxes = [first, first + 2].map(at => {
      range.setStart(node, at)
      range.setEnd(node, at + 1)
      return range.getBoundingClientRect()
    })
    if (boxes[0].width == 0 || style.visibility != 'visible') continue

    runs.push({
      text: node.data,
      fill: style.webkitTextFillColor,
      size: parseFloat(style.fontSize),
      scale: node.parentElement.currentCSSZoom * new DOMMatrix(style.transform).a
        * (parseFloat(style.scale) || 1),
      weight: Number(style.fontWeight),
      points: boxes.map(box => [box.x + box.width / 2, box.y + box.height / 2].map(Math.floor)),
      may_be_unknown: isUnreadable(node.parentElement),
    })
  }
  return runs
}"""

READ_PREVIEW = """theme => [...document.querySelectorAll(`.preview.${theme} .run`)].map(run => ({
  text: run.textContent,
  size: parseFloat(run.style.fontSize),
  weight: Number(run.style.fontWeight),
  colors: [run.style.color, run.style.backgroundColor].map(css => css.match(/\\d+/g)?.map(Number)),
  status: ['passes', 'below', 'unknown'].find(name => run.classList.contains(name)),
}))"""


def drawn_runs(reference, source, theme, sets_scheme=False):
    """A run has no colors if it's too small to sample, or is outside the window."""
    runs = reference.call(DRAW, source, *SITE[theme], theme if sets_scheme else "normal")
    sampled = [
        run for run in runs
        if run["size"] >= 6 and all(0 <= x < WIDTH and 0 <= y < HEIGHT for x, y in run["points"])
    ]
    pixels = reference.pixels([point for run in sampled for point in run["points"]])
    for index, run in enumerate(sampled):
        run["colors"] = pixels[2 * index : 2 * index + 2]
    return runs


def colors_differ(ours, drawn):
    channels = zip(sum(ours["colors"], []), sum(drawn["colors"], []), strict=True)
    return any(abs(a - b) > CHANNEL_TOLERANCE for a, b in channels)


def size_differs(ours, pixels):
    """Whether the preview has another size than it would for these pixels, or an unknown one."""
    return abs((ours["size"] or 0) - min(max(pixels, LEAST_PIXELS), MOST_PIXELS)) > 0.01


def extremes(color):
    errors = [-CHANNEL_TOLERANCE, CHANNEL_TOLERANCE]
    return [[min(max(channel + error, 0), 255) for channel in color] for error in errors]


def fair_statuses(drawn):
    """What the drawn colors could earn, given how far they may have been rounded."""
    points = drawn["size"] * 0.75 + 0.001
    target = 3 if points >= 18 or (points >= 14 and drawn["weight"] >= 700) else 4.5
    text, background = map(extremes, drawn["colors"])
    ratios = [wcag.contrast(a, b) for a in text for b in background]
    return {"passes" if ratio >= target else "below" for ratio in ratios}
