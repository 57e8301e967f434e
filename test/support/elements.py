"""Makes cases for the elements that HTML has or once had.

It leaves out a document's frame, an <object>, whose text shows only if it fails to load, and the
parts of a <select>, whose text has no place on the page.
"""

NAMES = """
  a abbr acronym address applet area article aside audio b base basefont bdi bdo bgsound big blink
  blockquote br button canvas caption center cite code col colgroup data datalist dd del details dfn
  dialog dir div dl dt em embed fieldset figcaption figure font footer form h1 h2 h3 h4 h5 h6 header
  hgroup hr i iframe image img input ins kbd keygen label legend li link listing main map mark
  marquee menu meta meter nav nobr noembed noframes noscript ol output p param picture pre progress
  q rb rp rt rtc ruby s samp script search section slot small source span strike strong style sub
  summary sup svg table tbody td template textarea tfoot th thead time title tr track tt u ul var
  video wbr xmp
""".split()

PATTERNS = [
    "<mark><TAG>@</{name}></mark>",
    "<TAG bgcolor=lime color=red>@</{name}>",
    '<TAG style="margin:0;display:block;background:lime">@</{name}>',
    '<TAG style="margin:0;color:red"><TAG style="margin:0;background:lime">@</{name}></{name}>',
    '<p style="margin:0;color:red"><TAG style="margin:0;background:lime"><div>@</div></{name}></p>',
]

OTHERS = [
    "<noscript><p></noscript><template><p></template>@",
    "<h2><ruby><rt>@</rt></ruby></h2>",
    "<math><mi mathcolor=red mathbackground=lime>@</mi></math>",
    "<h2><math><mfrac><mi>@</mi><mi></mi></mfrac></math></h2>",
]

# These show what's closed, and keep the text inside its box.
ATTRIBUTES = {
    **dict.fromkeys(["details", "dialog"], "open"),
    **dict.fromkeys(["canvas", "svg", "video"], "height=9"),
    "marquee": "behavior=alternate scrollamount=0",
}


def cases():
    """Each @ stands for some text."""
    return OTHERS + [
        pattern.format(name=name).replace("TAG", f"{name} {ATTRIBUTES.get(name, '')}".strip())
        for name in NAMES
        for pattern in PATTERNS
    ]
