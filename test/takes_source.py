#!/usr/bin/env python3
"""Pastes source that begins with each element, and with each attribute that needs no value.

Those attributes come from Chromium. Each paste has a code editor's syntax colors too.
"""
import sys

from support import browser, elements

NAMES = elements.NAMES + "head object select option optgroup o:p w:sdt v:shape st1:place".split()

# An attribute stands alone if setting its property to true adds it with no value.
ALONE = """names => {
  const found = new Map()
  for (const name of names) {
    for (const property in document.createElement(name)) {
      const element = document.createElement(name)
      if (element[property] !== false) continue
      try { element[property] = true } catch {}
      for (const it of element.attributes) if (!it.value) found.set(it.name, name)
    }
  }
  return [...found].map(([attribute, name]) => `<${name} ${attribute}>`)
}"""

OTHERS = [
    "<table border>", "<TABLE BORDER CELLPADDING>", "<div contenteditable>", "<a href download>",
    "<p class style>", "<div data-note>", "<video controls autoplay>", "<div ng-app class=''>",
]

PHRASES = """
  <Draft> <DRAFT> <draft> <A note from Sam> <a note from the editor> <A note> <Figure 1>
  <Table of contents> <Summary to follow> <insert name here> <Picture of the team> <I agree>
  <sam@example.com> <https://example.com/?a=b> <Re:Budget> <Follow-up> <3 days left>
""".replace("> <", ">\n<").strip().splitlines()


def main():
    with browser.start() as chromium:
        page = chromium.open_site()
        tags = [form.format(name) for name in NAMES for form in ["<{}>", '<{} class="">']]
        tags += browser.Tab(chromium).call(ALONE, NAMES) + OTHERS
        cases = [*tags, *map(str.strip, PHRASES)]
        wrong = []
        for start in cases:
            text = f'{start}<p style="color:#ccc">Late</p>'
            formatted = '<p style="color:#800">' + text.replace("<", "&lt;")
            if page.paste(text, formatted) != (start in tags):
                wrong.append(start)

    print(*wrong, f"{len(wrong)} of {len(cases)} pastes are taken wrongly.", sep="\n")
    sys.exit(bool(wrong))


if __name__ == "__main__":
    main()
