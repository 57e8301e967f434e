#!/usr/bin/env python3
"""Applies Fix all in the built page, and has Chromium draw each article before and after.

Each is tried with and without the site's color-scheme.
To try other articles, run `stet build --dev`, and then this with a first seed and a count.
"""
import collections
import sys

from support import articles, browser, plans
from support.runs import HEIGHT, READ_PREVIEW, WIDTH, colors_differ, drawn_runs, fair_statuses

# Each @ stands for some text.
KEPT = [
    '<p style="color:#c00000">@</p><font color="#00b050">@</font>',
    '<p style="background:light-dark(#eee, rgba(255,255,255,.1));color:light-dark(#777, #aaa)">@',
    "<p style=color:windowtext>@<b style=background:yellow>@</b><i style=background:window>@",
    "<p style=color:black>@<b style=background:yellow>@</b><i style=background:url(a)>@",
    "<p style=color:black>@<b style=color:var(--none)>@</b><p style=color:navy>@<b style=all:unset>@",
    "<p style=color:#c00000>@<b style='color:color-mix(in srgb,currentcolor,blue)'>@",
    "<p style=color:#c00000>@<b style=color-scheme:light>@</b><i style=color-scheme:dark>@",
    "<p style=color:windowtext>@<b style=color-scheme:dark>@",
    "<p style=color:navy;background:currentcolor>@<p style=color:#111>@<b style=background:currentcolor>@",
    "<h1 style=color:#777>@<small style=font-size:12px>@</small>@",
    "<p style=color:#000><mark style=background:none>@</mark><a href=# style=color:inherit>@",
    "<p><font color=black>@" * 3 + "<p style=background:yellow><font color=black>@" * 5 + "<p>@",
    "<table style=color:#000>@<td bgcolor=yellow>@<td>@</table>",
    "<p style=-webkit-text-fill-color:#111;color:red>@<b style=background:#ff0>@",
    *[f"<p style=background:yellow><b>@</p>{gap}<table><td>@</table>" for gap in articles.GAPS],
]


def run_fault(ours, before, after):
    """Each argument has a run on both themes: as the page now has it, and as it's drawn."""
    for old, new in zip(before, after):
        if any(old[key] != new[key] for key in ["text", "size", "weight"]):
            return "its text or its font changed"
        if "colors" in old and "colors" in new and old["colors"][1] != new["colors"][1]:
            return "its background changed"

    is_recolored = [run["fill"] for run in before] != [run["fill"] for run in after]
    if is_recolored and any(run["status"] != "passes" for run in ours):
        return "its color changed, and it doesn't pass"
    for run, drawn in zip(ours, after):
        if run["status"] != "unknown" and "colors" in drawn:
            if colors_differ(run, drawn) or run["status"] not in fair_statuses(drawn):
                return "it isn't drawn as the page says"


def fault(page, reference, source, sets_scheme, counts):
    page.paste(source)
    findings = page.call(plans.COUNT_FINDINGS)
    cleared, left, fixed = plans.apply(page, source)
    counts["cleared"] += cleared
    counts["left"] += left
    if (findings - cleared, page.call(plans.COUNT_FINDINGS)) != (left, left):
        return f"it doesn't clear {cleared} and leave {left}"

    ours = [page.call(READ_PREVIEW, theme) for theme in browser.THEMES]
    before, after = [
        [drawn_runs(reference, html, theme, sets_scheme) for theme in browser.THEMES]
        for html in [source, fixed]
    ]
    if len({len(runs) for runs in ours + before + after}) > 1:
        return f"the runs differ in {fixed}"
    for run in zip(zip(*ours), zip(*before), zip(*after)):
        if kind := run_fault(*run):
            return f"{kind}: {run}\n  in {fixed}"


def main(first_seed=0, count=20):
    counts, failures = collections.Counter(), 0
    with browser.start() as chromium:
        page, reference = chromium.open_site(), browser.Tab(chromium)
        reference.resize(WIDTH, HEIGHT)
        for sets_scheme in [False, True]:
            page.call(plans.SET_SCHEME, sets_scheme)
            cases = [articles.from_pattern(source) for source in KEPT]
            cases += articles.random_articles(first_seed, count).values()
            for source in map("".join, cases):
                if found := fault(page, reference, source, sets_scheme, counts):
                    failures += 1
                    print(f"With {sets_scheme=}, {found}\n  from {source}", flush=True)

    print(f"{failures} articles went wrong. Findings: {dict(counts)}")
    if counts["cleared"] < count:
        sys.exit("Too few findings were cleared.")
    sys.exit(failures)


if __name__ == "__main__":
    main(*map(int, sys.argv[1:]))
