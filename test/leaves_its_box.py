#!/usr/bin/env python3
"""Tries to take white text out of a navy box, and checks that it never passes once it's out.

The properties come from Chromium, so this finds spellings that the page never thought of.
"""
import re

from support import elements, grid, styles

# There's room around the box, so that text which leaves it is still drawn.
BOX = "margin:45px;width:50px;white-space:nowrap;background:navy;color:white"
FLOAT = '<div style="float:left;padding-top:30px">@</div>'

MOVES = r"(-webkit-)?(margin.*|inset.*|top|right|bottom|left|translate|transform)"
DISTANCES = """
  -40px, 40px, -80%, 0, auto, 0 -40px, -40px 0 0, 0 0 0 -40px, calc(0px - 40px), translate(-40px),
  translateY(2.5em), translateZ(0), translate3d(0,40px,0), matrix(1,0,0,1,0,40)
"""
HEIGHTS = r"(-webkit-)?(max-|min-)?(height|logical-height|block-size)"
SIZES = "4px, 0, .2em, calc(2px + 2px), auto, none, fit-content"
OVERFLOWS = ["visible", "hidden", "clip", "auto", "clip visible", "visible clip", "hidden junk"]

# One or another property takes each of these to lay a box out on its own.
LAYOUTS = "hidden, clip, left, absolute, paint, inline-size, center, 1, 1px, all"
CLEARS = ["clear:both", "clear:left", "clear:right", "clear:inline-end", "clear:both;clear:none"]


def declarations(reference, names, values):
    supported = reference.call(styles.SUPPORTED, re.split(r",\s+", values.strip()))
    return [f"{name}:{value}" for name, value in supported if re.fullmatch(names, name)]


def disguises(style):
    name, value = style.split(":")
    return [style, f"{style};{name}:junk;{name}:", f"--v:{value};{name}:var(--v)"]


def boxed(inside, style=""):
    return f'<div style="{BOX};{style}">{inside}</div>'


def moves(reference):
    for move in declarations(reference, MOVES, DISTANCES):
        for style in disguises(move):
            yield boxed(f'<div style="position:relative;{style}">@</div>', "width:max-content")


def heights(reference):
    for height in declarations(reference, HEIGHTS, SIZES):
        for style in disguises(height):
            yield boxed("@", style)
            yield boxed(f'<div style="{style}">@</div>')
    for overflow in ["overflow:visible", "overflow-x:clip", "overflow:auto;overflow:visible"]:
        yield boxed("@", f"height:4px;{overflow}")
    for display in ["table", "table-row", "table-cell", "table-caption", "inline-block", "flex"]:
        for place in ["", "float:left", "position:absolute"]:
            yield boxed("@", f"height:4px;display:{display};{place}")
        yield f'<div style="display:flex">{boxed("@", f"height:4px;display:{display}")}</div>'
    for part in ["caption", "td", "td height=4", "th"]:
        for style in ["", "height:4px", "display:block"]:
            yield f'<table><{part} style="{BOX};{style}">@</table>'


def floats(reference):
    displays = [f"display:{display}" for display in styles.DISPLAYS if display != "none"]
    for display in displays:
        yield boxed(f'<div style="{display}">{FLOAT}</div>')
        yield boxed(f'<span style="{display};overflow:hidden">{FLOAT}</span>')
    for overflow in OVERFLOWS:
        yield boxed(FLOAT, f"overflow:{overflow}")
    for side in ["left", "right", "inline-start", "inline-end"]:
        for clear in CLEARS:
            yield boxed(f'{FLOAT.replace("left", side)}<div style="{clear}"></div>')
    for side in ["left", "RIGHT", "center"]:
        for clear in ["all", "left", "right", "none"]:
            table = f"<table align={side} style=margin-top:30px><td>@</table>"
            yield boxed(f"{table}<br clear={clear}>")

    # An element that clears may be laid out apart from the float, or not at all.
    apart = declarations(reference, r"(?!.*(color|margin|border|padding|zoom)).*", LAYOUTS)
    for style in apart + displays + ["display:none"]:
        yield boxed(f'{FLOAT}<div style="clear:both;{style}"></div>')
        yield boxed(f'{FLOAT}<div style="width:1px;{style}"><div style="clear:both"></div></div>')
    for name in elements.NAMES:
        tag = f"{name} style=min-width:0;width:1px;height:auto;margin:0;padding:0;border:0"
        if name not in ["canvas", "embed", "iframe", "marquee", "svg", "video"]:
            yield boxed(f"{FLOAT}<{tag};clear:both></{name}>")
            yield boxed(f"{FLOAT}<{tag}><br clear=all></{name}>")


def cases(reference):
    return [*moves(reference), *heights(reference), *floats(reference)]


if __name__ == "__main__":
    grid.check(cases, least_share=0.4)
