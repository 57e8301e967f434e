"""Makes badly nested articles, as lists of tags and texts. A seed always gives the same one."""
import random
import re

TAGS = """
  p div span span b i u s em strong font a h1 h2 h3 h4 h5 h6 ul li dl dt dd blockquote center
  table tbody tr td th caption mark small big o:p
""".split()

COLORS = [
    "black", "white", "navy", "#777", "#A6A6A6", "#c00000", "#ff0", "#0008", "#ffffff99",
    "rgb(0, 176, 80)", "rgba(0,120,212,.18)", "rgb(232 17 35 / 60%)", "hsl(40, 90%, 50%)",
    "transparent", "currentcolor", "inherit", "initial", "unset", "windowtext", "nonsense",
]

STYLES = [
    ("color", COLORS),
    ("color", COLORS),
    ("background", COLORS + ["none", "linear-gradient(lime, aqua)", "no-repeat teal", "red blue"]),
    ("background-color", COLORS),
    ("-webkit-text-fill-color", ["teal", "#f008", "currentcolor", "inherit", "initial", "unset"]),
    ("visibility", ["hidden", "visible", "visible", "inherit", "initial"]),
    ("display", "block inline inline-block contents none flex grid inherit".split()),
    ("opacity", [".5", "80%", "1", "2", "inherit", "initial", "half", "0."]),
    ("font-size", "11pt 14pt 18pt 23px 150% .8em 1.5rem larger x-large inherit 12 30.px".split()),
    ("font-weight", ["bold", "normal", "bolder", "lighter", "600", "inherit", "heavy"]),
    ("font", ["bold 14pt Calibri", "italic 20px/1.5 Arial", "inherit", "9pt"]),
]

ATTRIBUTES = 'href="#" color="green" color=00B050 size=5 size=2px size="-1" bgcolor=navy'.split()

GAPS = [" ", "\n", "\r\n\t", "<style></style>", "<meta>", "<o:p></o:p>"]

RARER_TAGS = """
  article section main aside nav address header footer figure figcaption hgroup ol menu pre summary
  form fieldset code tt nobr strike sub sup cite
""".split()

SIZES = """
  xx-small x-small small medium large x-large xx-large xxx-large smaller initial unset 0
  1.5pc .3in .6cm 7mm
""".split()

# Between them, these use the entries of the page's tables that the random articles leave out.
SURVEYS = {
    **{tag: f"<div><mark><{tag} style=color:red>@</mark></div>@" for tag in RARER_TAGS},
    "sizes": "<h2>" + "".join(f"<span style=font-size:{size}>@</span>" for size in SIZES),
    "old sizes": "".join(f"<font size={size}>@</font>" for size in [*range(9), "+1", "+9", "-9"]),
    "weights": "".join(
        f"<p style=font-weight:{weight}>@<b>@</b><i style=font-weight:lighter>@</i>"
        for weight in [100, 349, 350, 549, 550, 749, 750, 900, 1001]
    ),
    "items": "".join(f"<{tag} style=opacity:.8>@" for tag in "dd dt dd li li p p h1 h2".split()),
    "body": "<body bgcolor=navy text=yellow>@<p style=background:window;color:canvastext>@",
    "rows": "<table><thead bgcolor=red><th>@<tfoot style=background:#0008><td style=opacity:.5>@",
}


def text(number):
    """A block shows the text's color, and the gap after it shows the background."""
    return f"█&nbsp;&nbsp;&nbsp;{number} "


def declaration(rng):
    name, values = rng.choice(STYLES)
    return f"{name}:{rng.choice(values)}" + (" !important" if rng.random() < 0.1 else "")


def start_tag(rng, name):
    attributes = rng.sample(ATTRIBUTES, rng.randrange(4))
    if rng.random() < 0.7:
        style = ";".join(declaration(rng) for _ in range(rng.randint(1, 3)))
        attributes.append(f'style="{style}"')
    return f"<{' '.join([name, *attributes])}>"


def from_pattern(pattern):
    parts = re.findall("@|[^@]+", pattern)
    return [text(number) if part == "@" else part for number, part in enumerate(parts)]


def random_article(seed):
    rng = random.Random(seed)
    parts, opened = [], []
    for number in range(rng.randint(6, 40)):
        roll = rng.random()
        if roll < 0.45:
            name = rng.choice(TAGS)
            for each in ["table", "tr", "td"] if name == "td" and rng.random() < 0.5 else [name]:
                opened.append(each)
                parts.append(start_tag(rng, each))
        elif roll < 0.65:
            parts.append(f"</{rng.choice(opened[-5:] or TAGS)}>")
        else:
            parts.append(text(number))
    return parts


def spaced(parts, seed):
    """The same article, with something that shows nothing before about half of its tags."""
    rng, result = random.Random(seed), []
    for part in parts:
        result += [rng.choice(GAPS), part] if part[0] == "<" and rng.random() < 0.5 else [part]
    return result


def random_articles(first_seed, count):
    """Each seed's article by a name for it, and every third one spaced out too."""
    articles = {}
    for seed in range(first_seed, first_seed + count):
        articles[f"seed {seed}"] = random_article(seed)
        if seed % 3 == 0:
            articles[f"seed {seed}, spaced"] = spaced(random_article(seed), seed)
    return articles


def shrink(parts, differs):
    """Leaves out each part that the difference does not need."""
    for index in reversed(range(len(parts))):
        fewer = parts[:index] + parts[index + 1 :]
        if fewer and differs(fewer):
            parts = fewer
    return parts
