import test_tabs { css, open_tab }
import ./tree
import ./page_helpers { open_with }

test "a paste's formatting is taken, unless it has none or its text begins as source" {
  expect markup_in("<p>a</p>", "<span>&lt;p&gt;a</span>") == "<p>a</p>"
  expect markup_in("a < b", "<b>a &lt; b</b>") == "<b>a &lt; b</b>"
  expect markup_in("a", "") == "a"
  expect markup_in(each("<A note from Sam>", "<https://a.test/?b=c>", "< Back"), "<p>a") == "<p>a"
  expect markup_in(each(" <!doctype html>", "<!-- a -->", "<span id=a>"), "<p>a") != "<p>a"
}

const box = "Its HTML, or text copied with its formatting"

test "a paste replaces the article and its selection, and can be undone" with test_tabs {
  tab = open_with("<p>Old</p>")
  tab.click(css(".light .run"))
  tab.paste(css(".light .run"), `<p style="color:#000">New</p>`)
  expect tab.texts(css(".dark .run.below")) == ["New"]
  expect tab.count(css(".tracer")) == 0

  tab.click("Undo")
  expect tab.texts(css(".run")) == ["Old", "Old"]
  tab.click("Redo")
  expect tab.texts(css(".run")) == ["New", "New"]
}

test "a paste into the dialog is checked at once, unless it's blank" with test_tabs {
  tab = open_tab("/")
  tab.click("Paste an article")
  tab.paste(box, " ")
  expect tab.is_disabled("Check it")
  tab.paste(box, "<p>Fine</p>")
  expect tab.count(css("dialog")) == 0
  expect tab.is_visible("Every run meets its target on both themes.")
}

test "canceling keeps the article, and so does a reload" with test_tabs {
  tab = open_with("<p>Kept</p>")
  tab.click("Paste an article")
  tab.type(box, "<p>Half")
  tab.click("Cancel")
  tab.reload()
  expect tab.texts(css(".light .run")) == ["Kept"]
}

test "none of an article's markup reaches the page" with test_tabs {
  tab = open_with(
    `<script>x()</script><img src="/a" onerror="x()"><a href="javascript:x()">&lt;b&gt;</a>`
  )
  expect tab.texts(css(".light .run")) == ["<b>"]
  expect tab.count(css(".sheet :not(span)")) == 0
}

test "an article with no text isn't called fine" with test_tabs {
  tab = open_with("<p>&nbsp;</p>")
  expect tab.has_text(css(".stage"), "There's no text to check.")
  expect tab.is_visible("Nothing has been checked yet.")
}

test "text that's nested too deeply is unknown" with test_tabs {
  tab = open_tab("/")
  tab.paste(css(".top h1"), "Traced" + "<div>".repeat(300) + "Lost")
  expect tab.texts(css(".light .run.passes")) == ["Traced"]
  expect tab.texts(css(".light .run.unknown")) == ["Lost"]
  tab.click(css(".heading code", text: "tags nested too deeply"))
  expect tab.has_text(css(".remedies"), "No one edit was found")
}

test "a style sheet gets a warning" with test_tabs {
  expect open_with("<style></style>a").has_text(css(".alert"), "Only inline styles are checked")
}

test "the deepest article that's traced is drawn in full" with test_tabs {
  tab = open_tab("/")
  depth = tree.deepest_nesting - 1
  tab.paste(css(".top h1"), "<div>a".repeat(depth))
  expect tab.count(css(".dark .run")) == depth
}

test "a document keeps its formatting, though its words look like HTML" with test_tabs {
  tab = open_tab("/")
  tab.paste(css(".top h1"), "<Draft> News", html: `<p style="color:#eee">&lt;Draft&gt; News`)
  expect tab.texts(css(".light .run.below")) == ["<Draft> News"]
  tab.paste(css(".top h1"), "End with </b>", html: `<p style="color:#eee">End with &lt;/b&gt;`)
  expect tab.texts(css(".light .run.below")) == ["End with </b>"]
}

test "source is checked in place of a code editor's syntax colors" with test_tabs {
  tab = open_tab("/")
  starts = [`<div class="">`, "<details open>", "<picture>", "<o:p>", "<table border><tr><td>"]
  source = each(starts) + `<p style="color:#ccc">Late</p>`
  tab.paste(css(".top h1"), source, html: `<p style="color:#800">` + source.replace("<", "&lt;"))
  expect tab.is_visible("Pasted as HTML source.") and tab.is_visible("Use its formatting")
  expect tab.texts(css(".run:not(.passes)")) == ["Late"]
  expect tab.attribute(css(".light .run"), "data-tip") == "Below target, 1.60:1"
}

test "a document that begins with a note in angle brackets is formatted text" with test_tabs {
  tab = open_tab("/")
  text = each("<A note from Sam>", "<Draft>") + " News"
  tab.paste(css(".top h1"), text, html: `<p style="color:#eee">` + text.replace("<", "&lt;"))
  expect tab.is_visible("Pasted as formatted text.") and tab.is_visible("Read it as HTML")
  expect tab.texts(css(".light .run.below")) == [text]
}

test "a document that begins with an element's name is taken as source at first" with test_tabs {
  tab = open_tab("/")
  tab.paste(css(".top h1"), "<Summary> News", html: `<p style="color:#eee">&lt;Summary&gt; News`)
  expect tab.is_visible("Pasted as HTML source.")
  tab.click("Use its formatting")
  expect tab.texts(css(".light .run.below")) == ["<Summary> News"]
}

test "source that begins with a custom element is taken as formatted at first" with test_tabs {
  tab = open_tab("/")
  source = `<my-card><p style="color:#ccc">Late</p></my-card>`
  tab.paste(css(".top h1"), source, html: `<p style="color:#800">` + source.replace("<", "&lt;"))
  expect tab.is_visible("Pasted as formatted text.")
  tab.click("Read it as HTML")
  expect tab.texts(css(".light .run.below")) == ["Late"]
}

table Words | text: Str {
  plain     | "News"
  arrow     | "< Back"
  label     | "<Draft>"
  phrase    | "<A note from Sam>"
  address   | "<https://example.com/?a=b>"
  start_tag | `<font color="red">`
  end_tag   | "</font>"
  comment   | "<!-- x -->"
}

// Words alone can't always tell a document from source, so a wrong guess has to be easy to mend.
test "either form of a paste can be checked, whatever its words" with test_tabs {
  tab = open_tab("/")
  first = each(Words.all)
  for rest in [""] + Words.all.map(it => " {it.text}") {
    text = first.text + rest
    formatted = `<p style="color:#eee">` + text.replace("<", "&lt;")
    tab.paste(css(".top h1"), text, html: formatted)
    var checked = Set.of([tab.stored(:session, "article")])
    for offer in ["Use its formatting", "Read it as HTML"] {
      if tab.is_visible(offer) {
        tab.click(offer)
        checked.add(tab.stored(:session, "article"))
      }
    }

    expect checked.has(formatted)
    expect checked.has(text) or not text.contains(Words.start_tag.text)
  }
}

const not_kept =
  "This browser can't keep the article, so a reload would lose it. Copy its HTML before you leave."

test "an article that's too large to keep gets a warning" with test_tabs {
  tab = open_tab("/")
  tab.set_storage_full(true)
  tab.paste(css(".top h1"), "<p>Large</p>")
  expect tab.is_visible(not_kept)
}

type Act = paste | retype | mend | undo

test "however it changed, a reload brings the article back unless the page warned" with test_tabs {
  tab = open_tab("/")
  tab.paste(css(".top h1"), `<p style="color:#eee">Old`)

  // The storage either fills up or gets room again.
  is_full = each(true, false)
  tab.set_storage_full(not is_full)
  tab.paste(css(".top h1"), `<p style="color:#eee">New`)
  tab.set_storage_full(is_full)
  match each(Act.all) {
    :paste => tab.paste(css(".top h1"), "<p>Pasted")
    :retype => {
      tab.click("HTML")
      tab.type("Article HTML", "<p>Typed")
    }
    :undo => tab.click("Undo")
    :mend => {
      tab.click(css(".heading"))
      tab.click("Remove it")
    }
  }

  tab.click("Preview")
  (shown, has_warned) = (tab.texts(css(".run")), tab.is_visible(not_kept))
  tab.reload()
  expect has_warned == (tab.texts(css(".run")) != shown)
}
