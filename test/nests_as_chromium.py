#!/usr/bin/env python3
"""Checks that each text lies in the same elements as in Chromium, however its tags are tangled.

That decides all that it inherits. To try other articles, run `stet build --dev`, and then this with
a first seed and a count.
"""
import random
import re
import sys

from support import articles, browser, elements

NAMES = [name for name in elements.NAMES if name not in ["html", "body"]]
NAMES += "head frame frameset object select option optgroup o:p".split()
USUAL = "p p div span b b i font font a li ul h1 table tr td".split()
ATTRIBUTES = ["", "", "", " id=a lang=b", " lang=b id=a"]
GAPS = [*articles.GAPS, "&#32;", "&nbsp;", "\v", "<!---->", "<!---->\n", "<pre>\n"]

# Every element takes the place of N in each of these, and each @ stands for some text.
PROBES = [
    "<p><b>@</p><N> </N><p>@",
    "<p><b>@</p></N><p>@",
    "<p><b>@</p><N>\n<p>@</N>@",
    "<b><N>@</b>@</N>@",
    "<span><N>@</span>@</N>@",
    "<p><N>@<p>@</N>@",
    "<li><N>@<li>@</N>@",
    "<N><b>@</N>@",
    "<N><span>@</N>@",
    "<N><p>@</N>@",
    "<N>@<N>@</N>@</N>@",
    "<div><N></div><N>@</N>@",
    "<ruby><rp>@<N>@</N>@",
    "<p><b>@</p><table> <N> </N> <td>@</table>@",
    "<table><N>@</N>@<td><b>@<N>@</N>@</table>@",
    "<N><table><N>@</table>@</N>@",
]

# The preview draws an element as a part, down to this depth.
DEEPEST = 32

OURS = """() => [...document.querySelectorAll('.preview.light .run')].map(run => {
  const around = []
  for (let it = run; it = it.parentElement.closest('.part'); ) around.unshift(it.dataset.tag)
  return [run.textContent, around]
})"""

# Text in a closed <details> or the like counts, so this goes by names and not by what's drawn.
THEIRS = """source => {
  document.open()
  document.write('<!doctype html><body>' + source)
  document.close()
  const unseen = `script, style, title, desc, rp, datalist, noframes, audio, video, canvas, iframe,
    meter, progress, noscript, noembed, template`
  const texts = [], walker = document.createTreeWalker(document.body, NodeFilter.SHOW_TEXT)
  while (walker.nextNode()) {
    const node = walker.currentNode, around = []
    for (let it = node.parentElement; it != document.body; it = it.parentElement) {
      around.unshift(it.localName.toLowerCase())
    }
    if (!node.parentElement.closest(unseen)) texts.push([node.data, around])
  }
  return texts
}"""


def numbered(parts):
    return [f"[{number}]" if part == "@" else part for number, part in enumerate(parts)]


def probes(name):
    """Each is in a cell of its own, which keeps its unclosed tags from the next."""
    source = "".join(f"<table><td>{probe}</table>" for probe in PROBES).replace("N", name)
    return numbered(re.findall("<[^>]*>|[^<]", source))


def tangle(seed):
    rng = random.Random(seed)
    names = rng.sample(USUAL, rng.randint(2, 8)) + rng.sample(NAMES, rng.randint(0, 3))
    parts = []
    for _ in range(rng.randint(10, 60)):
        name = rng.choice(names)
        choices = [f"<{name}{rng.choice(ATTRIBUTES)}>", f"</{name}>", rng.choice(GAPS), "@"]
        parts += rng.choices(choices, weights=[4, 2, 2, 2])
    return numbered(parts)


def places(texts):
    return [
        (number, " ".join(around[:DEEPEST]))
        for text, around in texts
        for number in re.findall(r"\[\d+\]", text)
    ]


def main(first_seed=0, count=400):
    cases = [*map(probes, NAMES), *map(tangle, range(first_seed, first_seed + count))]
    failures = 0
    with browser.start() as chromium:
        page, reference = chromium.open_site(), browser.Tab(chromium)

        def difference(parts):
            source = "<br>" + "".join(parts)
            page.paste(source)
            ours, theirs = places(page.call(OURS)), places(reference.call(THEIRS, source))
            if ours != theirs:
                return f"{source!r}\n  page: {ours}\n  Chromium: {theirs}"

        for parts in filter(difference, cases):
            failures += 1
            if failures <= 4:
                print(difference(articles.shrink(parts, difference)), flush=True)

    print(f"{failures} of {len(cases)} articles differ.")
    sys.exit(bool(failures))


if __name__ == "__main__":
    main(*map(int, sys.argv[1:]))
