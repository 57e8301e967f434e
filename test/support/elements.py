"""Makes cases for the elements that HTML has or once had.

It leaves out a <head>, frames, an <object>, whose text shows only if it fails to load, and the
parts of a <select>, whose text has no place on the page.
"""

NAMES = """
  a abbr acronym address applet area article aside audio b base basefont bdi bdo bgsound big blink
  blockquote br button canvas caption center cite code col colgroup data datalist dd del details dfn
  dialog dir div dl dt em embed fieldset figcaption figure font footer form h1 h2 h3 h4 h5 h6 header
  hgroup hr i iframe image img input ins kbd keygen label legend li link listing main map mark
  marquee menu meta meter nav nobr noembed noframes noscript ol output p param picture pre progress
  q rb rp rt rtc ruby s samp script search section slot small source span strike strong style sub
  summary sup svg table tbody td template textarea tfoot th thead time title tr track tt u ul var
  video wbr xmp html body
""".split()

PATTERNS = [
    "<mark><TAG>@</{name}></mark>",
    "<TAG style=color-scheme:dark>@</{name}>",
    "<TAG bgcolor=lime color=red>@</{name}>",
    '<TAG style="margin:0;display:block;background:lime">@</{name}>',
    '<TAG style="margin:0;color:red"><TAG style="margin:0;background:lime">@</{name}></{name}>',
    '<p style="margin:0;color:red"><TAG style="margin:0;background:lime"><div>@</div></{name}></p>',
]

OTHERS = [
    "<noscript><p></noscript><template><p></template>@",
    "<h2><ruby><rt>@</rt></ruby></h2>",
    "<math><mi mathcolor=red mathbackground=lime>@</mi></math>",
    "<h2><math><mfrac><mi>@</mi><mi></mi></mfrac></math></h2>",
]

LIME_PICTURE = (
    "data:image/svg+xml,<svg xmlns='http://www.w3.org/2000/svg' style='background:lime'/>"
)

# These show what's closed, and keep the text inside its box.
ATTRIBUTES = {
    **dict.fromkeys(["details", "dialog"], "open"),
    **dict.fromkeys(["canvas", "svg", "video"], "height=9"),
    "marquee": "behavior=alternate scrollamount=0",
}


def banners():
    """Text lies on a lime backdrop that's none of its ancestors."""
    placed = "position:absolute;inset:0;width:100%;height:100%"
    backdrops = [
        f'<div style="{placed};background:lime"></div>',
        f'<i style="{placed};background:#00ff0080"></i>',
        f'<i style="{placed};box-shadow:inset 0 0 0 99px lime"></i>',
        f'<img style="{placed}" src="{LIME_PICTURE}">',
        f'<span style="{placed}"><img width=140 height=120 src="{LIME_PICTURE}"></span>',
        f'<svg style="{placed}"><rect width=140 height=120 fill=lime></rect></svg>',
    ]
    texts = ['<h2 style="position:relative">@</h2>', '<b style="position:relative">@</b>']
    frames = ["{0}{1}", "{1}{0}", "<div><a>{0}</a></div><div>{1}</div>"]
    return [
        f'<div style="position:relative;background:white">{frame.format(backdrop, text)}</div>'
        for backdrop in backdrops
        for text in texts
        for frame in frames
    ]


def cases():
    """Each @ stands for some text."""
    return OTHERS + banners() + [
        pattern.format(name=name).replace("TAG", f"{name} {ATTRIBUTES.get(name, '')}".strip())
        for name in NAMES
        for pattern in PATTERNS
    ]
