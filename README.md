# Article Contrast Tracer

A web page that finds the hard-to-read text in a pasted article, on a site's light and dark themes, and traces each color back to the style that caused it. It has no server, and nothing leaves the browser. It's written in Stet, whose pages are experimental, and it has only been tried in Chromium.

## Using it

1. **Paste** an article's HTML onto the page, or text that was copied with its formatting. If it could be either, it's taken as HTML when it begins with a real tag, and a notice offers the other choice.
2. Choose the **targets** (WCAG's AA, AAA or your own), and match **Site themes** to your intranet.
3. A wavy underline is below its target, and a dotted one is unknown. **Click any text** to fan out the layers behind it. N and P step through the findings, and **All runs** lists every result.
4. **Open a group** of findings to see the edits that would help, each with what it clears, adds and worsens. Apply one, or edit the HTML yourself, and then **Copy HTML**. Undo takes a change back.
5. Or press **Fix all**, look over its plan, and apply it to the whole article at once. It also uncovers blacked-out or transparent text, unless you untick that text's row.
6. To send the article back to its author, **Copy report** copies its findings as a short message.

The settings are kept in the browser. The article is kept until its tab closes, and the page warns if it's too large to store.

    stet run --watch                 # serves the page
    stet prove --thorough            # proves its claims
    stet test --thorough --scripts   # runs its tests, some of which need Chromium and Python 3.10
    stet release                     # writes the site to site/dist

## The rules

A *run* is the visible text between two tags, and its *layers* are the backgrounds and effects around it. A *finding* is a run that doesn't pass on one theme.

These gaps apply to every rule:

- **Reading the HTML and CSS is only tested.** The proofs are about the runs as this page reads them, which a browser may draw differently. The page leaves out style sheets, layout, bullets and icons, so an edit or Fix all can make those worse without saying so.
- **The screen and its buttons are only tested.** That covers all that's drawn, that each button works from the current article and settings, and that it applies or copies what was worked out.
- No proof says that the page never stops with an error.

| Rule | Proved | Only tested |
|-|-|-|
| Translucent backgrounds are blended in nesting order. | A run's background is its theme's page, with its layers applied from the outermost in. Its text is its innermost color, or the theme's, over that. A `light-dark()` pair counts as its half for that theme. The fan that a click opens has a step for each layer, in order, and the last is that same background. | The arithmetic of one blend, which is compared with a separate model. The fan's earlier colors, and what it calls covered. |
| A ratio just below the target never passes through rounding. | A run's ratio is WCAG's, from the luminance of its text and its background. It passes exactly when that reaches the target. The ratio that's shown is cut to two places, and is always on the same side of the target. | Luminance, which is in double precision, and that no alpha or blend is rounded to 8 bits. That a ratio is from 1 to 21 is checked on every call. |
| Text over a background that can't be evaluated is unknown. | A run is unknown exactly when its text's color or its background is. A background is unknown exactly when it has an effect such as a filter, or when an unreadable layer, such as a picture, still shows through. | Recognizing which styles can't be evaluated. |
| Text never passes on a background that it may have left by a float, a height or a move. | | All of it, against a model of the rule and against Chromium. Text that overflows a narrow box, or lands on a neighbor's background, can still pass. |
| Large text has its own target. | A run's target is the one for its own font. The large one applies from 18pt, or from 14pt if bold. Text of unknown size is held to at least both targets. | Working out sizes and weights. |
| Each run is counted once per theme. | Each theme's three counts are right, and add up to the number of runs. A run that doesn't pass is one finding for that theme. | Cutting the HTML into runs. |
| Findings are grouped by one declaration. | Each finding is in exactly one group, and has its run's status. All in a group have one cause and one status, and no other group has both. | Telling whether two declarations are the same, and the groups' order. |
| A finding's cause is to blame for it. | It's a declaration that its run has, and is one of the *suspects* that "A finding's cause" describes below. The site's own colors are blamed only if there's no suspect. | That it's the suspect which the most findings share, and how ties are broken. That leaving a declaration out is like deleting it from the HTML. |
| An edit does what it says. | What an edit says it clears, adds and worsens is true of its edited HTML. It clears at least one finding, and keeps every run's text. If it "adds none", every run that passed still passes. If it worsens none either, no finding that remains shows a lower ratio. Edits are listed by the fewest added and worsened together, and then by the most cleared. | That any edit is found, that it's the change that its button names, and that it leaves other tags and declarations alone. The words and color that it gives the counts. |
| After Fix all, each run passes on both themes, or is as it was. | The article has the same runs, with the same text, fonts and backgrounds. Each passes on both themes, or has the text color and results that it had. This is checked on every call, by reading the new HTML again, and a fix that breaks it is given up. | That the rest of the HTML stays, that a `<span>` is added only where it's needed, and that an unknown color, background or size is still the same one. |
| The plan is true of the HTML that Apply puts in. | Each row's runs start in its old colors. If it's ticked they end in its new ones and pass, and no other run changes. That's checked on every call too. No two rows make the same change, and the row with the most runs comes first. The findings that the plan clears and leaves are those of the new HTML. | Naming the colors, each row's samples, and the totals for each reason. |
| A run stays below its target only for the reason given. | Of the findings that it leaves, the plan calls one "unknown" exactly when it is, and "unticked" only if it's in an unticked row. | The other reasons, that any run is fixed at all, and that it gets the first fix that passes. These are compared with a model. |
| The report's groups and counts are the page's. | It has one paragraph for each group, in order. Each has a line for each of the group's first five findings, and then counts the rest. | Joining the paragraphs. Adding up the first line, which the page's own total shares. The titles, each line's theme and words, and the last line about a style sheet. |
| No finding in the report seems to meet its target. | A finding's ratio is cut to one place and its target is rounded up to one, and the ratio is always the lower. An unknown finding says to check it by eye. | |
| Copying a report changes neither the article nor Undo. | | All of it. |
| Runs below their target are underlined. | | All of it. |

Page tests read back what's shown, and these scripts run the built page in Chromium:

- **test/takes_source.py** pastes source that begins with each element, and with each of Chromium's attributes that needs no value, and documents that begin with a phrase in angle brackets.
- **test/underlines.py** reads each kind of underline, and checks in the pixels that it has a contrast of 3:1 on light, dark and midtone backgrounds.
- **test/large_articles.py** checks that an embedded picture doesn't slow down the runs that lie on it.
- **test/fixes_all.py** applies Fix all to fixed and random articles, with and without the site's `color-scheme`, and has Chromium draw them before and after. A run's color may only change if it then passes, and its text, font and background may not.
- **test/large_plans.py** checks that a plan for 3,000 runs opens within a few seconds, even if each has its own color.
- **test/copies_report.py** reads a report back from the clipboard, and compares it with one that's made from what the page shows. It also copies one of 3,000 groups, and has the browser refuse one.
- **test/never_misleads.py** tries every CSS property that Chromium has, with a few values each, and some 130 elements. The page may say unknown, but any color or size that it gives has to be what's drawn.
- **test/ignores_as_chromium.py** makes some 13,000 small slips in colors and fonts. One that Chromium ignores has to change nothing, and one that it takes has to count.
- **test/lays_tables_as_chromium.py** makes some 600 tables, captions, rows and columns out of any tags by `display`. Text that isn't unknown has to be drawn on the background that it's judged on.
- **test/leaves_its_box.py** tries some 2,400 ways to write a float, a height or a move, and to hold a float in. Text that isn't unknown has to be drawn on the background that it's judged on.
- **test/nests_as_chromium.py** checks that each text lies in the same elements as in Chromium. It tries every element among unclosed tags, and 400 random tangles of tags, spaces and line breaks.
- **test/agrees_with_chromium.py** has Chromium draw 100 random, badly nested articles and some 50 fixed ones, on both themes. A third of the random ones are drawn again with spaces, line breaks and empty tags between their tags. It compares the runs, their fonts, their colors (to 3/255 a channel) and their verdicts with the page's, and shrinks any article that differs. After changing how HTML is read, try more seeds: `stet build --dev && test/agrees_with_chromium.py 1000 2000` takes about ten minutes.

## What was decided

- **A paste that could be either is HTML source if it begins with a real tag.** That's a comment, a doctype, or the name of one of HTML's or Word's elements with nothing after it but attributes. Words count as attributes if the tag has an `=`, or if each is one that HTML writes alone, such as `open` or `border`. So `<o:p>` and `<table border>` are source, and `<Draft>` and `<A note from Sam>` aren't. The limit is that only the beginning is looked at: a document that begins with `<Summary>` or `<Picture required>` is taken as source, and source that begins with text or `<my-card>` is taken as formatted. The notice's button mends either.
- **The site's colors are stand-ins,** which the editor can set in Site themes. Headings get a browser's usual sizes.
- **The site sets no `color-scheme`,** unless "The site sets color-scheme" is ticked in Site themes. While it isn't, Word's `windowtext` stays black on the dark theme and is reported, and `light-dark()` is unknown. While it is:
  - A *pair*, `light-dark(A, B)`, is A on the light theme and B on the dark. It's unknown on both if either half can't be read on its own theme, or is `currentcolor` or another pair. It's ignored if either isn't a color at all.
  - On the dark theme, `windowtext`, `canvastext` and `color: initial` are white, and other system colors are unknown.
  - Pairs and system colors are unknown under any `color-scheme` of the article's own, even `light` or `normal`. That covers a `<meta>`, and a color that's only inherited there.
- **A system color is unknown wherever the article's own `color-scheme` names `dark`,** in a style or in a `<meta>`. That covers one that's inherited there, `color: initial` and a `<dialog>`'s defaults. Other colors are unaffected, and a link keeps the site's.
- **The site names a font for `<code>`,** so its sizes are the usual ones.
- **The site drops `<html>` and `<body>` tags** with all their attributes, so an article is read as if they weren't there. Their contents are checked, and Copy HTML keeps the tags as written.
- **A tag such as `<b>` or `<font>` that's left open is reopened where a browser does it.** Even a space or a line break between two blocks does that, and the tag then goes around the next block, and not inside it.
- **Hidden and blank text** isn't counted as a run.
- **A color is taken to 8 bits a channel,** as Chromium draws it, so `hsl(0, 0%, 35%)` is `#595959`. Alphas and blends aren't rounded.
- **Inline styles are read,** with old attributes such as `bgcolor` and `<font>`, and the defaults of tags such as `<a>` and `<mark>`. Style sheets and classes aren't, and an article that has a sheet gets a warning.
- **A value that isn't CSS is ignored, as in a browser,** so the one before it still counts. That covers near misses such as `hsl(210,100,20)`, `rgb(1,2)`, `var(brand)` and `font: 24px Source Sans 3`. A color that's valid but can't be evaluated is unknown.
- **Unknown** covers pictures, gradients, `var()` and `calc()` in colors, most system colors, filters, blend modes, masks, inset shadows, filled border images, `all`, a rare or looked-up `display`, SVG text, and backgrounds that depend on the layout: positioned text, a table's columns, a table that's only partly visible, and a highlight around a box of several lines, or around text of over twice its size. A solid background inside such a highlight covers it.
- **A table's background color isn't behind its caption,** whether tags or `display` make them. A caption that's floated is a plain block inside the table.
- **A positioned picture or backdrop** (`absolute` or `fixed`) may lie behind its neighbors. So the text in its parent, and in the nearest positioned element around it, is unknown unless it has a solid background of its own.
- **Text is unknown if it may have left a box whose background shows behind it,** in one of three ways. The float, the height or the move is its cause, and has a chip in the fan. The preview draws the text on stripes. This flags some sound articles.
  - It's in a *float* inside that box, or in a table aligned left or right, and nothing is known to hold that float in. It's held by a table cell, `overflow` of `hidden`, `auto` or `scroll`, `display: flow-root`, an inline block, a flex box, a grid or another float. A later element inside the box that clears its side holds it too, unless that's in a cell or the like of its own. Chromium ignores a `<br clear>` at the very end of an inline element, so that doesn't count.
  - The box, or an element between it and the text, has a fixed *height* or `max-height` and lets its contents overflow. Any length or percentage counts, even on an inline element. `min-height` doesn't, and nor do tables and their parts, which grow to fit. A caption doesn't grow, so it counts.
  - An element between the box and the text is *moved* by a negative margin on any side, a relative offset or a translation. A `var()` may be any of these. `text-indent` doesn't count.
  - None of this applies if only the page is behind the text, or if a solid background goes with it. One that's faded by `opacity` over the box isn't solid.
- **A size is unknown** if it depends on the window or the typeface, if its `font` has a `calc()`, or if the text is zoomed or scaled.
- **Nothing is laid out,** so no other overflow or overlap is noticed, such as a line that's too long for its box. A text shadow earns no credit, and a list's bullets aren't measured.
- **A finding's cause** is a declaration that shows: the text's color, or a layer that nothing solid covers. If there's none, it's the site's own colors.
  - If the run is unknown, the *suspects* are those that can't be evaluated.
  - Otherwise the run is measured again with each one left out. The suspects are those without which it passes, or failing that those without which its ratio rises, or else all of them.
  - A run that has the same colors on both themes is taken to be written for a light page, so both of its findings are tried on the light theme. Navy on `background: #444` is one group, though leaving that background out cures only the light finding.
  - Of the suspects, the cause is the one that the most findings suspect. A tie goes to the one nearest the text.
  - Leaving a declaration out only takes away what it paints. Unlike deleting it from the HTML, that doesn't bring back a background, opacity or text fill that it overrode, uncover a float or a move, or change a `currentcolor` background. An edit's counts do come from the edited HTML.
- **Declarations are the same** if they differ only in capitals and in spaces that CSS ignores, so `#000` and `black` make two groups. An address of over 200 bytes, such as an embedded picture, is shown by its beginning and a hash.
- **An edit** changes a declaration only in the tags behind that group's findings. Those tags are written out again with double quotes. Their other declarations, and the rest of the HTML, stay as they were.
- **An edit's counts** are of runs on themes, across the whole article. It *clears* a finding that comes to pass, and *adds* one that wasn't there or had another status. It *worsens* one that's below its target both before and after, and whose shown ratio falls. An edit that adds or worsens any is still offered, in a warning's color.
- **Some markup is known to differ from Chromium,** and the comparisons leave it out:
  - Chromium draws a keyword size smaller in a `<pre>` or a plain `monospace` font, so that `x-large` is 20px and not 24px.
  - Text in a closed `<details>`, `<dialog>`, `<select>` or popover is checked, since it can be opened, and so is an `<object>`'s fallback. A popover's own default colors aren't known, and an `<input>`'s text isn't checked.
  - A `background` whose words are all CSS is read even if their order is wrong, as in `navy, none`, or `navy no-repeat center cover` with no slash. A browser ignores those.
  - Nothing is laid out, so text is judged on its own ancestors' backgrounds though it's floated beside a colored paragraph, pulled up onto a banner, stacked on a picture by a grid, in a table that's wider than its box, or in a box with `line-height: 0`.
  - A tag that's unclosed or out of place inside a `<template>`, a `<noscript>`, SVG or MathML can change how a browser reads what follows. So can a `</form>` in a table that its form didn't begin in.
  - A weight that has to be looked up or calculated, such as `revert`, is taken to be normal.
  - Mistakes aren't looked for in a `calc()`, a picture, a gradient or a shadow, so one that a browser ignores is still unknown.
  - A `display: table-column` that's in no table is taken to paint nothing behind its neighbors.
  - `linktext` is taken for the site's link color, and a `#` color with an escaped digit is ignored.
- Once tags are nested 250 deep, the rest of the article is unknown. That many paragraphs can do it, if each leaves a `<font>` open and is followed by a line break.

## Fix all

Each run that's below a target gets the first of these that passes on both themes:

1. **The site's own color,** if it's in a link, or is gray on both themes, with channels that differ by 16 at most. The colors that hid the site's are removed, unless other text prevents that.
2. **One shade,** the nearest to its color on a theme where it passes, or else on the light one.
3. **A pair,** if the site sets `color-scheme`. Each theme keeps its color if that passes, and otherwise gets the nearest shade.

The shades are the color itself, then those that "Change it to" tries, and then ones that go on to white or black. Every other run keeps exactly its colors, and so does unfaded text in the site's own colors on the bare page. Only text colors change, and a run is wrapped in a `<span>` only where no existing tag will do.

The plan comes first. It has a row for the runs that go from the same text colors to the same text colors, and an unticked row's runs keep theirs. It counts the findings that Apply clears, and those that it leaves by reason. Apply is one step of Undo.

- **Fix all uncovers blacked-out or transparent text, unless its row is unticked.** Black on black and `color: transparent` are findings like any other, and every row starts ticked. Delete what mustn't be read before you publish.
- **Style sheets aren't read,** so removing a color can let a sheet's unreadable one through.
- **The last shades end in solid white and black,** even for a translucent color. So "no color passes" means that none at all does, on one theme at least.
- **A run that's below its target on one theme and unknown on the other** is fixed if a color can pass on both.
- **Changed tags are written out again** with double quotes, as for an edit. A pair on a `<font>` goes in its `style`. A `<mark>` that should show the site's color gets `color: inherit`.
- **Bullets, list numbers, borders, icons and hidden text** aren't runs, and follow the text color of their element. A `currentcolor` background keeps its color.
- **Other text prevents a color's removal** if it couldn't be given that color back. The run then gets a shade or a pair, or "needs a pair". That happens around:
  - text whose color can't be evaluated, or may be worked out from its parent's, as with `color-mix()` of `currentcolor`, `all`, or a `var()` with no fallback color.
  - text that's nested over 250 deep.
  - text that would have to be wrapped, and can't be.
- **Some markup can't be fixed,** and the plan counts it under a sixth reason, "markup that can't be fixed", or as "needs a pair" if no one shade would do:
  - A run that needs a `<span>` can't have one in a `<textarea>`, `<xmp>`, `<select>`, SVG, MathML or the like, or if it's nested 249 deep. Nor can it if it has a stray tag in the middle, is joined from pieces outside a table's cells, or begins a `<pre>` with a line break.
  - A browser reopens at most three unclosed tags that are alike. If recoloring one would change another run's size or background that way, the nearest fixes are given up until it doesn't.
- **Unticking a row** can give another run its next fix, in the rare case where the unticked text prevents a removal. The plan shows that too.

## The report

Copy report copies plain text, and says whether that worked. It's disabled while there's no text to check, and changes neither the article nor what Undo would do.

    Contrast report: 3 findings in 2 groups.

    color: #7030a0
    - Dark theme: "Plan" is 2.2:1, and needs 3.0:1.

    background: url(a.png)
    - Light theme: "Welcome" has to be checked by eye.
    - Dark theme: "Welcome" has to be checked by eye.

Its counts, groups and order are the page's, and if there's nothing to list it says `Contrast report: no findings.` A group gives its first five findings, and counts the rest as in `- And 2 more.` A run of over eight words is given by its first eight and `…`. If the article has a style sheet, the report ends with a blank line and `The article's style sheet wasn't checked.` No line break follows the last line.

- **A ratio is cut to one place, and a target is rounded up to one,** so that no finding seems to meet its target. 4.47 against 4.5 "is 4.4:1, and needs 4.5:1", and 4.54 against your own 4.55 "is 4.5:1, and needs 4.6:1". The page keeps two places.
- **Any of Unicode's spaces and line breaks separates words,** including the no-break spaces that Word leaves.
- **A title is put on one line,** as the page shows it, even if its declaration was written on several.
- **Counts have commas from 1,000 on,** as in the page's total.

## The code

It's all in site/src. The rules have no vars or views:

- `tree`, `css`, `values`, `declarations`, `color_syntax`, `ink`, `font`, `obstacles`, `scheme`, `geometry`, `style`, `overlays`, `floats`, `exits` and `article` turn HTML into runs.
- `paint`, `blend`, `contrast`, `reading` and `audit` measure and count them.
- `trace`, `blame` and `groups` explain the findings, and `nearby`, `rewrite` and `remedies` mend them.
- `dye` and `fixes` choose Fix all's colors, `outline` and `placement` choose its tags, `repair` checks the result, and `plan` describes it.
- `report` writes the findings out for the author.

`desk` has the state, and `app` puts the views together.

It uses Stet's look, icons, data_table, code_view, undo, dialog, tabs, menus, toasts, tooltips and shortcuts. These parts might have fitted, and were left:

- **panes:** the two previews keep equal widths so that their lines match, and the whole page becomes one scrolling column on a phone.
- **data_table, for the plan:** its rows are cards in a fixed order that start ticked, and the ticks decide what the rows are.
- **tree_view:** the findings have only two levels, and an open group holds its edits as well as rows.
- **diff_view:** an edit is one declaration, which its button names and the HTML tab marks.
- **uploads:** articles arrive by pasting, and nothing is sent anywhere.
