#!/usr/bin/env python3
"""Makes tables of any tags by `display`, and checks which backgrounds lie behind their text.

The page may call a run unknown. What it does say has to be what Chromium draws.
"""
import itertools

from support import elements, grid, styles

PARTS = [f"table-{part}" for part in "caption cell row row-group footer-group".split()]
COLUMNS = ["table-column", "table-column-group"]
DISPLAYS = list(dict.fromkeys([*styles.DISPLAYS, *PARTS, "inherit"]))

NAVY = "margin:0;background:navy;color:white"
TEAL = "min-height:99px;overflow:hidden;background:teal"
CAPTION = "margin:0;display:table-caption"


def nest(*styles):
    return "".join(f'<div style="{style}">' for style in styles) + "@" + "</div>" * len(styles)


def displays():
    for display in DISPLAYS:
        box = f"display:{display}"
        yield nest(f"{NAVY};{box}", CAPTION)
        yield nest(f"{NAVY};display:table", box)
        yield nest(f"{NAVY};display:table", box, CAPTION)
        yield nest(f"{NAVY};display:table", CAPTION, box)
        yield f'<table style="{NAVY};{box}"><caption>@</table>'
        yield f'<table style="{NAVY}"><caption style="{box}">@</table>'
        yield f'<table style="{NAVY}"><tbody style="{box}"><td>@</table>'


def captions():
    tables = ["display:table", "display:inline-table", "display:table;opacity:.5"]
    tables += ["display:table;float:left", "display:table;background:#00008080"]
    extras = ["caption-side:bottom", "float:left", "background:#0f08"]
    extras.append("position:absolute;background:red")
    for table, extra in itertools.product(tables, extras):
        yield nest(TEAL, f"{NAVY};{table}", f"{CAPTION};{extra}")
        yield f'<table style="{NAVY};{table}"><caption style="{extra}">@</table>'


def tags():
    """It leaves out a <textarea>, whose text Chromium gives no place on the page."""
    yield f'<details open style="{NAVY};display:table"><summary style="{CAPTION}">@</details>'
    for name in [name for name in elements.NAMES if name != "textarea"]:
        tag = f"{name} {elements.ATTRIBUTES.get(name, '')}"
        caption = f'<{tag} style="{CAPTION};background:none">@</{name}>'
        yield nest(f"{NAVY};display:table").replace("@", caption)
        yield f'<{tag} style="{NAVY};display:table">{nest(CAPTION)}</{name}>'


def rows_and_columns():
    for table, column in itertools.product(["table", "inline-table"], COLUMNS):
        painted = f'<div style="display:{column};background:lime"></div>'
        for columns in [painted, f'<div style="display:table-column-group">{painted}</div>']:
            for cell in ["display:table-cell", "display:inline", CAPTION]:
                yield f'<div style="display:{table}">{columns}{nest(cell)}</div>'
    for outer, inner in itertools.product(PARTS, ["table-cell", "block"]):
        hidden, shown = "visibility:hidden", "visibility:visible"
        yield nest(f"{NAVY};display:{outer};{hidden}", f"display:{inner};{shown}")
        yield nest(f"{NAVY};display:{outer}", f"display:{inner};{hidden}", shown)


def cases(_reference):
    return [*displays(), *captions(), *tags(), *rows_and_columns()]


if __name__ == "__main__":
    grid.check(cases, least_share=0.7)
