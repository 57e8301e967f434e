#!/usr/bin/env python3
"""Makes every small slip in some colors and fonts, and asks Chromium which of them it still takes.

One that it ignores has to change nothing. One that it takes has to count.
"""
import collections
import html
import itertools
import re
import sys

from support import browser, styles
from support.runs import READ_PREVIEW, colors_differ, size_differs

COLORS = """
  rgb(9,90,200); rgba(9%,40%,80%,.5); rgb(9 40% none / 50%); hsl(210,100%,20%); hsl(2rad 50 20%);
  hsla(210deg,90%,20%,50%); hwb(210 9% 20 / .5); lab(50 20 -30); oklch(50% .1 210deg);
  color(srgb .1 40% .8); rgb(from red r g b / alpha); color(from #123 xyz x y z);
  lch(from rgb(1,2,3) l c h); alpha(from red / .5); contrast-color(red); light-dark(red,rgb(1,2,3));
  color-mix(in srgb,red 20%,blue); color-mix(in hsl longer hue,20% red,currentcolor);
  color-mix(red,blue); rgb(calc(9),90,200); rgb(var(--a),90,200)
"""
IN_COLORS = """
  , / 20 120% -1 1. 1e1 +.5 9px 9deg none red junk #12 graytext inherit r h alpha from in oklab
  hsl(1,2,3) rbg(1,2,3) calc(9) var(--a) var(a) 'a' ;
""".split()
FUNCTIONS = "rgb rgba hsl hsla hwb lab lch oklab oklch color light-dark rbg".split()

OTHER_COLORS = [
    # The page gives this one the site's color for links.
    *[color for color in styles.SYSTEM_COLORS if color != "linktext"],
    *"-webkit-activelink -webkit-text revert revert-layer revert-rule red\\9 #12345 123456".split(),
    *"rgb(1,2,3 rgb(1,2,3)) rgb(1,2,3] rgb(1%2%3%) rgb(1,2,3)red rgb(1,2,3)no-repeat rgb()".split(),
    *"var() var(--) var(--a,) var(--a)) env(a) env() attr(a) if(else:red) --f() junk()".split(),
    *["rgb (1,2,3)", "rgb(1,2,3) red", "junk var(--a)", "var(--a b)", "'var(--a)'", "0 0#123"],
]

FONTS = """
  24px Arial; bold 24px/1.5 'Open Sans',serif; italic small-caps 600 condensed 150% Open Sans;
  oblique 9deg large/normal a,b; normal normal normal normal 0/0 a; caption
"""
IN_FONTS = """
  , / 3 700 0 -1 9px 50% 9deg 91deg normal bold bolder italic oblique small-caps expanded small
  inherit initial unset revert default serif system-ui math junk junkcondensed -a -1a a.b #a \\31a
  宋体 'a' 'a(b)' 'var(--a)' (a) junk(a) calc(9px) var(--a)
""".split()
OTHER_FONTS = ["24px 'a", "24px 'a\nb'", "-webkit-small-control", "1.e1px a", "24px\xa0a"]

# A browser may take these, and the page still not work them out.
UNREADABLE = [
    r"from|mix|contrast|light-dark|math|(calc|var|env|attr|if|--f)\(",
    r"^[a-z-]+$",  # a system's color or font
    r"\d%\d|\([^)]*$",  # no space between channels, or no closing bracket
    r"hsl\(\S+ 120%",
]

BASE = "color:#c00000;background:#ffd;font:300 18px a"
AT_ONCE = 1000

DRAWN = """(base, cases) => {
  document.open()
  document.write('<!doctype html><body style="color:#1f2328">')
  document.close()
  const canvas = new OffscreenCanvas(1, 1).getContext('2d', {willReadFrequently: true})
  const paint = (...colors) => {
    for (canvas.fillStyle of ['white', ...colors]) canvas.fillRect(0, 0, 1, 1)
    return [...canvas.getImageData(0, 0, 1, 1).data.slice(0, 3)]
  }

  const element = document.body.appendChild(document.createElement('p'))
  return cases.map(style => {
    element.style = style
    if (element.style.length == 0) return null

    element.style = `${base};${style}`
    const {backgroundColor, webkitTextFillColor, fontSize, fontWeight} = getComputedStyle(element)
    const colors = [paint(backgroundColor, webkitTextFillColor), paint(backgroundColor)]
    return {colors, size: parseFloat(fontSize), weight: Number(fontWeight)}
  })
}"""


def slips(words, others):
    """The words as they are, and with each one left out, replaced, or preceded by another."""
    yield words
    for at in range(len(words) + 1):
        yield words[:at] + words[at + 1 :]
        for other, end in itertools.product(others, [at, at + 1]):
            yield [*words[:at], other, *words[end:]]


def words_of(value):
    return re.findall(r"'.*?'|[^ ,/(]+(?:\(.*?\))?|[,/]", value)


def color_cases():
    values = []
    for color in re.split(r";\s+", COLORS.strip()):
        name, inside = color[:-1].split("(", 1)
        values += [f"{name}({' '.join(words)})" for words in slips(words_of(inside), IN_COLORS)]
        values += [f"{other}({inside})" for other in FUNCTIONS]

    names = ["color", "background", "background-color", "-webkit-text-fill-color", "background"]
    return [*zip(itertools.cycle(names), values), *itertools.product(names, OTHER_COLORS)]


def font_cases():
    values = list(OTHER_FONTS)
    for font in re.split(r";\s+", FONTS.strip()):
        for words in slips(words_of(font), IN_FONTS):
            values += [" ".join(words), re.sub(r" ?([,/'%]) ?", r"\1", " ".join(words))]
    return [
        *[("font", value) for value in values],
        *[("font-size", word) for word in IN_FONTS],
        # A weight that has to be calculated is taken to be normal.
        *[("font-weight", word) for word in IN_FONTS if not word.startswith("calc")],
    ]


def mistake(value, ours, drawn, base):
    is_unknown = ours is not None and (ours["status"] == "unknown" or not ours["size"])
    if not drawn:
        # What a calc() comes to isn't worked out, so nor is whether it fits where it stands.
        is_ignored = ours == base or (is_unknown and "calc(" in value)
        return None if is_ignored else f"Chromium ignores it, and the page says {ours}."
    if not ours:
        return "The page misses its text." if drawn["size"] else None
    if is_unknown:
        return None if re.search("|".join(UNREADABLE), value) else "It's needlessly unknown."

    if colors_differ(ours, drawn):
        return f"It says {ours['colors']}, and not {drawn['colors']}."
    if size_differs(ours, drawn["size"]) or ours["weight"] != drawn["weight"]:
        return f"It says {ours}, and not {drawn}."


def read(page, declarations):
    """Each declaration's run, or None if it has none."""
    styled = enumerate(html.escape(f"{BASE};{it}") for it in declarations)
    page.paste("".join(f'<p style="{style}">{number}' for number, style in styled))
    runs = {int(run.pop("text")): run for run in page.call(READ_PREVIEW, "light")}
    return [runs.get(number) for number in range(len(declarations))]


def main():
    cases = list(dict.fromkeys(color_cases() + font_cases()))
    counts, found = collections.Counter(), []
    with browser.start() as chromium:
        page, reference = chromium.open_site(), browser.Tab(chromium)
        [base] = read(page, [""])
        for start in range(0, len(cases), AT_ONCE):
            batch = cases[start : start + AT_ONCE]
            declarations = [f"{name}:{value}" for name, value in batch]
            results = zip(read(page, declarations), reference.call(DRAWN, BASE, declarations))
            for (name, value), (ours, drawn) in zip(batch, results):
                counts["taken" if drawn else "ignored"] += 1
                if wrong := mistake(value, ours, drawn, base):
                    found.append(f"{name}:{value}\n  {wrong}")

    print(*found[:60], f"{len(found)} of {len(cases)} values are wrong. {dict(counts)}", sep="\n")
    if min(counts["taken"], counts["ignored"]) < 0.1 * len(cases):
        sys.exit("Too few values were taken, or too few ignored.")
    sys.exit(bool(found))


if __name__ == "__main__":
    main()
