"""Makes a case for each CSS property that Chromium has, with each of these values that it takes."""

PICTURE = "linear-gradient(lime,lime)"

VALUES = [
    *"0.4 lime hidden text dark multiply absolute invert(1) scale(.4)".split(),
    *[PICTURE, f"{PICTURE} fill 0", "linear-gradient(#0004,#0004)", "inset 0 0 0 99px lime"],
]

UNITS = """
  px pt pc in cm mm q em rem ex rex ch rch cap rcap ic ric lh rlh % cqw cqh cqi cqb cqmin cqmax
""".split()
UNITS += [f"{kind}v{axis}" for kind in ["", *"sld"] for axis in [*"whib", "min", "max"]]

DISPLAYS = """
  inline block contents none flex grid flow flow-root list-item ruby math table inline-block
  inline-flex inline-grid inline-table table-cell table-row table-caption -webkit-box -webkit-flex
  -webkit-inline-box -webkit-inline-flex inline-junk table-junk
""".split()
DISPLAYS += [f"{a} {b}" for a in ["block", "inline"] for b in ["flow", "flow-root", "flex"]]

OTHERS = [
    *[f"font-size:.5{unit}" for unit in UNITS],
    *[f"background:{PICTURE} 0 0/500{unit} auto" for unit in UNITS],
    *[f"background:lime 1{unit} -0.0" for unit in UNITS],
    *[f"font-size:{size}" for size in "1e1px 1.2E+1px 5e-1em 0.0 math -webkit-xxx-large".split()],
    *[f"font:{font}" for font in ["initial", "junk 9px a", "small-caps condensed 400.5 9px a"]],
    *[f"background:{PICTURE} {box}" for box in ["text", "border-area", "padding-box text"]],
    "font:oblique 9deg 9px a",
    "font-weight:400.5",
    "background-clip:text,text",
    "background-clip:border-area",
    "background:color-mix(in srgb,lime,red);background-image:none",
    "--v:lime;background:var(--v);background-image:none",
    "display:contents;all:initial",
    "display:none;all:initial",
]

SYSTEM_COLORS = """
  accentcolor accentcolortext activeborder activecaption activetext appworkspace background
  buttonborder buttonface buttonhighlight buttonshadow buttontext canvas canvastext captiontext
  field fieldtext graytext highlight highlighttext inactiveborder inactivecaption
  inactivecaptiontext infobackground infotext linktext mark marktext menu menutext scrollbar
  selecteditem selecteditemtext threeddarkshadow threedface threedhighlight threedlightshadow
  threedshadow visitedtext window windowframe windowtext -webkit-link initial
""".split()
OTHERS += [
    f"color-scheme:dark;{name}:{color}"
    for name in ["color", "background"]
    for color in SYSTEM_COLORS
]

SUPPORTED = """values => {
  const names = Object.keys(document.body.style).map(name =>
    name.replace(/^webkit/, 'Webkit').replace(/[A-Z]/g, letter => '-' + letter.toLowerCase()))
  return names.flatMap(name => values.filter(it => CSS.supports(name, it)).map(it => [name, it]))
}"""


def cases(reference):
    """Each @ stands for some text."""
    styles = list(OTHERS)
    for name, value in reference.call(SUPPORTED, VALUES):
        styles.append(f"{name}:{value}")
        styles.append(f"{name}:{value};{name}:junk;{name}:")
        styles.append(f"--v:{value};{name}:var(--v)")
    styles += [f"{name}:initial" for name, _ in reference.call(SUPPORTED, ["initial"])]

    boxes = [f"display:{display}" for display in DISPLAYS]
    boxes += [f"float:{side}" for side in "left right inline-start inline-end".split()]
    boxes += ["--v:block;display:var(--v)", "--v:left;float:var(--v)"]
    return [
        *[f'<h2 style="margin:0;background:navy;color:white;{style}">@</h2>' for style in styles],
        *[f'<mark><b style="{box}">@</b></mark>' for box in boxes],
        *[f'<span style="background:lime;{box}"><div>@</div></span>' for box in boxes],
        *[f'<div style="{box}"><mark><div>@</div></mark></div>' for box in boxes],
    ]
