#!/usr/bin/env python3
"""Compares the built page's runs with what Chromium draws for the same articles, on both themes.

A third of the random ones are drawn again with spaces, line breaks and empty tags put in.
To try other articles, run `stet build --dev`, and then this with a first seed and a count.
"""
import collections
import sys

from support import articles, browser
from support.runs import (
    HEIGHT, READ_PREVIEW, WIDTH, colors_differ, drawn_runs, fair_statuses, size_differs,
)

# These were once read wrongly. Each @ stands for some text.
KEPT = [
    "<table><b>@<td>@</table>@",
    "<table bgcolor=navy><table><td>@",
    "<b><p><i style=color:red>@<h2></b>@",
    "<li><ul style=color:red>@</li>@",
    "<p><big>@</p>" * 6,
    "<b>@</p>@</br>@",
    "<table bgcolor=navy style=color:white><caption>@<td>@",
    "<p style=visibility:hidden;background:#000>@<b style=visibility:visible;color:#fff>@",
    "<table><tr bgcolor=navy style=visibility:hidden><td style=visibility:visible>@",
    "<table><tr bgcolor=navy><td style=visibility:hidden><b style=visibility:visible>@",
    "<b><big><u><s><span><p></b>@",
    "<div style=display:flex><a style=background:red><p>@",
    "<i style=background:red><b style=float:left;display:inline>@",
    "<i style=background:red><b style=float:left;float:none>@",
    "<mark><b style=display:inline-block>@</b><b style=display:inline-block>@<br>@",
    "<table bgcolor=navy style=display:block><caption>@",
    "<mark>@<b style=font-size:30px>@</b><b style=font-size:48px>@",
    "<video>@</video><canvas>@</canvas><audio>@</audio><ruby>@<rp>@</rp></ruby>",
]


def run_difference(ours, drawn, counts):
    if size_differs(ours, drawn["size"]) or ours["weight"] != drawn["weight"]:
        return "font"
    if ours["status"] == "unknown":
        counts["unknown"] += 1
        return None if drawn["may_be_unknown"] else "needless unknown"
    if "colors" not in drawn:
        counts["not sampled"] += 1
        return None

    counts[ours["status"]] += 1
    if colors_differ(ours, drawn):
        return "colors"
    return None if ours["status"] in fair_statuses(drawn) else "status"


def difference(page, reference, parts, counts):
    source = "".join(parts)
    page.paste(source)
    for theme in browser.THEMES:
        previewed, drawn = page.call(READ_PREVIEW, theme), drawn_runs(reference, source, theme)
        ours, theirs = [[run["text"] for run in runs] for runs in (previewed, drawn)]
        if ours != theirs:
            return f"the runs differ\n  page: {ours}\n  Chromium: {theirs}"
        for pair in zip(previewed, drawn):
            if kind := run_difference(*pair, counts):
                return f"{kind}, on the {theme} theme\n  page: {pair[0]}\n  Chromium: {pair[1]}"


def main(first_seed=0, count=100):
    cases = {source: articles.from_pattern(source) for source in KEPT}
    cases |= {name: articles.from_pattern(source) for name, source in articles.SURVEYS.items()}
    cases |= articles.random_articles(first_seed, count)

    counts, failures = collections.Counter(), 0
    with browser.start() as chromium:
        page, reference = chromium.open_site(), browser.Tab(chromium)
        reference.resize(WIDTH, HEIGHT)

        def differs(parts):
            return difference(page, reference, parts, collections.Counter())

        for name, parts in cases.items():
            if failures < 8 and difference(page, reference, parts, counts):
                failures += 1
                smallest = articles.shrink(parts, differs)
                print(f"{name}: {differs(smallest)}\n  in {''.join(smallest)}", flush=True)

    print(f"{failures} of {len(cases)} articles differ. Runs on themes: {dict(counts)}")
    if min(counts["passes"], counts["below"]) <= counts["not sampled"]:
        sys.exit("Too few runs were compared.")
    sys.exit(failures)


if __name__ == "__main__":
    main(*map(int, sys.argv[1:]))
