"""Draws many small cases side by side, and checks that the page gives none a wrong verdict.

The page may call a run or its size unknown. What it does say has to be what Chromium draws.
"""
import collections
import re
import sys

from support import articles, browser
from support.runs import HEIGHT, READ_PREVIEW, WIDTH, colors_differ, drawn_runs, size_differs

# Many cases are drawn at once, each in a box that it can't get out of.
BOX_WIDTH, BOX_HEIGHT = 140, 120
BOX = f'<div style="float:left;width:{BOX_WIDTH}px;height:{BOX_HEIGHT}px;contain:strict">'
AT_ONCE = (WIDTH // BOX_WIDTH) * (HEIGHT // BOX_HEIGHT)


def mistake(ours, drawn):
    if not ours:
        return "It misses this text." if drawn else None
    if ours["status"] == "unknown":
        return None
    if not drawn:
        return "It judges text that isn't drawn."

    size = drawn["size"] * drawn["scale"]
    if ours["size"] and size_differs(ours, size):
        return f"It says {ours['size']}px, and not {size}px."
    if ours["size"] and ours["weight"] >= 700 > drawn["weight"]:
        return "It says that the text is bold."
    if "colors" in drawn and drawn["text"].startswith("█") and colors_differ(ours, drawn):
        return f"It says {ours['colors']}, and not {drawn['colors']}."


def by_number(runs):
    """In an element such as <xmp>, a text's &nbsp; is left as it's written."""
    return {int(n): run for run in runs for n in re.findall(r"[\xa0;](\d+) ", run["text"])}


def mistakes(page, reference, cases, counts):
    filled = [case.replace("@", articles.text(number)) for number, case in enumerate(cases)]
    source = "".join(f"{BOX}{case}</div>" for case in filled)
    page.paste(source)
    ours = by_number(page.call(READ_PREVIEW, "light"))
    drawn = by_number(drawn_runs(reference, source, "light"))
    for number, case in enumerate(cases):
        is_judged = number in ours and ours[number]["status"] != "unknown"
        counts["compared" if is_judged and "colors" in drawn.get(number, {}) else "other"] += 1
        if found := mistake(ours.get(number), drawn.get(number)):
            yield f"{case}\n  {found}"


def check(make_cases, least_share):
    """Exits with whether any case is wrong, or too few were compared.

    `make_cases` is given a blank tab to ask Chromium in. Each @ in a case stands for some text.
    """
    counts, found = collections.Counter(), []
    with browser.start() as chromium:
        page, reference = chromium.open_site(), browser.Tab(chromium)
        reference.resize(WIDTH, HEIGHT)
        cases = make_cases(reference)
        for start in range(0, len(cases), AT_ONCE):
            found += mistakes(page, reference, cases[start : start + AT_ONCE], counts)

    print(*found, f"{len(found)} of {len(cases)} cases are wrong. {dict(counts)}", sep="\n")
    if counts["compared"] < least_share * len(cases):
        sys.exit("Too few cases were compared.")
    sys.exit(bool(found))
