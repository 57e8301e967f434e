# Article Contrast Tracer

This web page finds the text that's hard to read in an article, and the style that made it so. It's for the editor of an intranet, whose staff send in news with colors carried over from other documents. The page checks each piece of text on the site's light theme and on its dark one, and can mend most of what it finds.

It has no server, and nothing leaves the browser. It's written in Stet, whose pages are experimental, and it has only been tried in Chromium.

## Check an article

Run this in the project's folder, and open http://127.0.0.1:8080.

    stet run --watch

The page opens on a sample. Copy these three lines, and paste them anywhere on it.

```html
<p style="color:#c00000">Late</p>
<p>On time</p>
<p style="background:url(a.png)">Welcome</p>
```

The page draws the article on both themes, and says "3 findings in 2 groups." A *finding* is a piece of text that doesn't pass on one theme. "Late" gets a wavy underline on the dark theme, where its contrast is 2.74:1 and needs to be 4.50:1. "Welcome" gets a dotted one on both themes, since its contrast on a picture is unknown. **Copy report** gives you the same as a message for the author:

```text
Contrast report: 3 findings in 2 groups.

color: #c00000
- Dark theme: "Late" is 2.7:1, and needs 4.5:1.

background: url(a.png)
- Light theme: "Welcome" has to be checked by eye.
- Dark theme: "Welcome" has to be checked by eye.
```

Now open the group `color: #c00000`. It offers **Remove it**, and says "Clears 1, adds none". Press that, and "Late" passes on both themes.

With an article of your own, you can paste its HTML, or text that was copied with its formatting.

1. Choose the **targets**, which are WCAG's AA, its AAA or your own, and match **Site themes** to your intranet.
2. **Click any text** to fan out the layers behind it. N and P step through the findings, and **All runs** lists every result.
3. Apply a group's edit, or change the HTML yourself. Or press **Fix all**, look over its plan, and apply it to the whole article. Fix all also uncovers blacked-out or transparent text, unless you untick that text's row.
4. Press **Copy HTML** to take the article away. Undo takes any change back.

## What's proved, and what's only tested

The page cuts an article into *runs*, each of which is the visible text between two tags. These things are proved for any runs:

- Translucent backgrounds are blended in nesting order.
- A run passes exactly when its ratio reaches the target for its font. Rounding never makes a ratio seem to pass, on the page or in the report.
- A run is unknown exactly when its color or its background can't be evaluated.
- Each run is counted once per theme.
- Each finding is in exactly one group, whose cause is a declaration that its run has, or else the site's own colors.
- What an edit says it clears, adds and worsens is true of the edited HTML.
- The report has a paragraph for each group, in order, which lists or counts each of its findings.

Fix all checks its own work on every call, by reading its new HTML again. It's proved never to offer HTML that fails this check. So afterwards each run passes on both themes or is as it was, and the plan's counts of what's cleared and left are right.

These things are only tested:

- Reading the HTML and CSS is only tested, mostly against Chromium. That includes finding the runs, their sizes, what can't be evaluated, and text that may have left its box. A browser may draw an article [differently](#known-differences-from-chromium).
- The arithmetic of one blend, and of a color's luminance, is only tested.
- It's only tested that an edit or a fix is found, that it's the best one, and that it leaves the rest of the HTML alone.
- The screen and its buttons are only tested. That includes the underlines, and that each button works from the current article and settings.

No proof says that the page never stops with an error. Under "The rules", a paragraph that begins *Proofs* says where the proofs about its subject end.

## The rules

### Pasting and keeping an article

- **A paste that could be either source or formatted text is source if it begins with a real tag.** A notice says which was taken, and its button takes the other.
  - A real tag is a comment, a doctype, or the name of one of HTML's or Word's elements with nothing after it but attributes. Words count as attributes if the tag has an `=`, or if each is one that HTML writes alone, such as `open` or `border`. So `<o:p>` and `<table border>` are source, and `<Draft>` and `<A note from Sam>` aren't.
  - Only the beginning is looked at. A document that begins with `<Summary>` or `<Picture required>` is taken as source, and source that begins with text or `<my-card>` is taken as formatted.
- The settings are kept in the browser. The article is kept until its tab closes, and the page warns if it's too large to store.

### The site

- **The site's colors are stand-ins,** which the editor can set in Site themes. Headings get a browser's usual sizes, and so does `<code>`, since the site names a font for it.
- **The site drops `<html>` and `<body>` tags** with all their attributes, so an article is read as if they weren't there. Their contents are checked, and Copy HTML keeps the tags as written.
- **The site sets no `color-scheme`,** unless "The site sets color-scheme" is ticked in Site themes. While it isn't, Word's `windowtext` stays black on the dark theme and is reported, and `light-dark()` is unknown. While it is:
  - A *pair*, `light-dark(A, B)`, is A on the light theme and B on the dark. It's unknown on both if either half can't be read on its own theme, or is `currentcolor` or another pair. It's ignored if either isn't a color at all.
  - On the dark theme, `windowtext`, `canvastext` and `color: initial` are white, and other system colors are unknown.
- **An article's own `color-scheme` makes system colors unknown** wherever it names `dark`. If the site sets one, then any of the article's does that, even `light` or `normal`, and it makes pairs unknown too. It may be in a style or in a `<meta>`, and it covers a color that's only inherited there, `color: initial` and a `<dialog>`'s defaults. Other colors are unaffected, and a link keeps the site's.

### Reading HTML and CSS

- **Inline styles are read,** with old attributes such as `bgcolor` and `<font>`, and the defaults of tags such as `<a>` and `<mark>`.
- **Style sheets and classes aren't read,** and an article that has a sheet gets a warning. Bullets, list numbers and icons aren't measured, and a text shadow earns no credit. So an edit or Fix all can make those worse without saying so, as when removing a color lets a sheet's unreadable one through.
- **Hidden and blank text isn't a run.**
- **A tag such as `<b>` or `<font>` that's left open is reopened where a browser does it.** Even a space or a line break between two blocks does that, and the tag then goes around the next block, and not inside it.
- **Once tags are nested 250 deep, the rest of the article is unknown.** That many paragraphs can do it, if each leaves a `<font>` open and is followed by a line break.
- **A value that isn't CSS is ignored, as in a browser,** so the one before it still counts. That covers near misses such as `hsl(210,100,20)`, `rgb(1,2)`, `var(brand)` and `font: 24px Source Sans 3`.

### Measuring a run

- **A run's background** is its theme's page, under its *layers* from the outermost in. Those are the backgrounds and effects around it. Its text is its innermost color, or the theme's, over that. The fan has a step for each layer, in order, and the last is that same background.
- **A table's background color isn't behind its caption,** whether tags or `display` make them. A caption that's floated is a plain block inside the table.
- **A color is taken to 8 bits a channel,** as Chromium draws it, so `hsl(0, 0%, 35%)` is `#595959`. Alphas and blends aren't rounded, and luminance is in double precision.
- **The ratio is WCAG's.** It's shown cut to two places, and is always on the same side of the target as the exact one.
- **Large text has its own target,** from 18pt, or from 14pt if it's bold. A size is unknown if it depends on the window or the typeface, if its `font` has a `calc()`, or if the text is zoomed or scaled. Such text is held to both targets.

*Proofs* cover the order of the blend, a pair's half for each theme, the fan's steps, the ratio, the choice of target and each theme's three counts. The fan's earlier colors, what it calls covered, and that nothing is rounded to 8 bits are only tested. That a ratio is from 1 to 21 is checked on every call.

### What's unknown

A background is unknown exactly when it has an effect such as a filter, or when a layer that can't be evaluated still shows through. That much is proved, and recognizing the following is only tested.

- **Some styles are valid, but can't be evaluated.** They are pictures, gradients, `var()` and `calc()` in colors, most system colors, an old attribute's odd color such as `bgcolor="none"`, filters, blend modes, masks, inset shadows, filled border images, `all`, a rare or looked-up `display`, and SVG text.
- **Some backgrounds depend on the layout.** They are those of positioned text, of a table's columns, of a table that's only partly visible, and of a highlight around a box of several lines or around text of over twice its size. A solid background inside such a highlight covers it.
- **A positioned picture or backdrop** (`absolute` or `fixed`) may lie behind its neighbors. So the text in its parent, and in the nearest positioned element around it, is unknown unless it has a solid background of its own.
- **Text is unknown if it may have left a box whose background shows behind it,** in one of three ways. The float, the height or the move is its cause, and has a chip in the fan. The preview draws the text on stripes. This flags some sound articles.
  - It's in a *float* inside that box, or in a table aligned left or right, and nothing is known to hold that float in. It's held by a table cell, `overflow` of `hidden`, `auto` or `scroll`, `display: flow-root`, an inline block, a flex box, a grid or another float. A later element inside the box that clears its side holds it too, unless that's in a cell or the like of its own. Chromium ignores a `<br clear>` at the very end of an inline element, so that doesn't count.
  - The box, or an element between it and the text, has a fixed *height* or `max-height` and lets its contents overflow. Any length or percentage counts, even on an inline element. `min-height` doesn't, and nor do tables and their parts, which grow to fit. A caption doesn't grow, so it counts.
  - An element between the box and the text is *moved* by a negative margin on any side, a relative offset or a translation. A `var()` may be any of these. `text-indent` doesn't count.
  - None of this applies if only the page is behind the text, or if a solid background goes with it. One that's faded by `opacity` over the box isn't solid.

### Causes and groups

- **A group has all the findings with one cause and one status.** Two declarations are the same if they differ only in capitals and in spaces that CSS ignores, so `#000` and `black` make two groups. An address of over 200 bytes, such as an embedded picture, is shown by its beginning and a hash.
- **A finding's cause is a declaration that shows:** the text's color, or a layer that nothing solid covers. It's one of the run's *suspects*, and the site's own colors are blamed only if there are none.
  - If the run is unknown, the suspects are those that can't be evaluated.
  - Otherwise the run is measured again with each one left out. The suspects are those without which it passes, or failing that those without which its ratio rises, or else all of them.
  - A run that has the same colors on both themes is taken to be written for a light page, so both of its findings are tried on the light theme. Navy on `background: #444` is one group, though leaving that background out cures only the light finding.
  - The cause is the suspect that the most findings share. A tie goes to the one nearest the text.
  - Leaving a declaration out only takes away what it paints. Unlike deleting it from the HTML, that doesn't bring back a background, opacity or text fill that it overrode, uncover a float or a move, or change a `currentcolor` background.

*Proofs* cover the groups, and that a cause is a suspect. Telling whether two declarations are the same, the groups' order, which suspect is chosen, and how far leaving one out is like deleting it are only tested.

### Edits

- **An edit changes a declaration only in the tags behind that group's findings.** Here and in Fix all, a tag that's changed is written out again with double quotes. Its other declarations, and the rest of the HTML, stay as they were.
- **An edit's counts** are of runs on themes, across the whole edited article. It *clears* a finding that comes to pass, and *adds* one that wasn't there or had another status. It *worsens* one that's below its target both before and after, and whose shown ratio falls. So if it adds none, every run that passed still passes, and if it worsens none either, no finding that remains shows a lower ratio.
- **An edit is offered only if it clears a finding and keeps every run's text.** One that adds or worsens any is still offered, in a warning's color. Edits are listed by the fewest added and worsened together, and then by the most cleared.

*Proofs* cover the counts, that condition and the order. That an edit is the change which its button names, and the words and color that it gives the counts, are only tested.

### Fix all

Each run that's below a target gets the first of these that passes on both themes, even if it's unknown on one of them now:

1. It gets **the site's own color,** if it's in a link, or is gray on both themes, with channels that differ by 16 at most. The colors that hid the site's are removed, unless other text prevents that.
2. It gets **one shade,** the nearest to its color on a theme where it passes, or else on the light one.
3. It gets **a pair,** if the site sets `color-scheme`. Each theme keeps its color if that passes, and otherwise gets the nearest shade.

The shades are the color itself, then those that "Change it to" tries, and then ones that go on to solid white or black, even for a translucent color. So "no color passes" means that none at all does, on one theme at least.

- **The plan comes first.** It has one row for the runs that go from the same text colors to the same text colors, and the row with the most runs is at the top. It counts the findings that Apply clears, and those that it leaves by reason. Apply is one step of Undo.
- **An unticked row's runs keep their colors.** In the rare case where they then prevent a removal, another run gets its next fix, and the plan shows that too.
- **Every row starts ticked, so Fix all uncovers blacked-out or transparent text.** Black on black and `color: transparent` are findings like any other. Delete what mustn't be read before you publish.
- **Only text colors change.** The article keeps its runs, with their text, fonts and backgrounds. Every other run keeps exactly its colors, and so does unfaded text in the site's own colors on the bare page. Bullets, list numbers, borders, icons and hidden text aren't runs, and follow the text color of their element. A `currentcolor` background keeps its color.
- **A run is wrapped in a `<span>` only where no existing tag will do.** A pair on a `<font>` goes in its `style`, and a `<mark>` that should show the site's color gets `color: inherit`.
- **Other text prevents a color's removal** if it couldn't be given that color back. The run then gets a shade or a pair, or "needs a pair". That happens around:
  - text whose color can't be evaluated, or may be worked out from its parent's, as with `color-mix()` of `currentcolor`, `all`, or a `var()` with no fallback color.
  - text that's nested over 250 deep.
  - text that would have to be wrapped, and can't be.
- **Some markup can't be fixed.** The plan counts it as "markup that can't be fixed", or as "needs a pair" if no one shade would do.
  - A run that needs a `<span>` can't have one in a `<textarea>`, `<xmp>`, `<select>`, SVG, MathML or the like, or if it's nested 249 deep. Nor can it if it has a stray tag in the middle, is joined from pieces outside a table's cells, or begins a `<pre>` with a line break.
  - A browser reopens at most three unclosed tags that are alike. If recoloring one would change another run's size or background that way, the nearest fixes are given up until it doesn't.

*Proofs* cover the check that's made on every call, which gives up any fix that doesn't come out as its row says. They also cover the rows' order, that no two make the same change, and the findings that are cleared and left. The plan calls one "unknown" exactly when it is, and "unticked" only if it's in an unticked row. The other reasons, and that a run gets the first fix that passes, are compared with a model. Also only tested are the colors' names, each row's samples, the totals for each reason, where a `<span>` is added, and that an unknown color, background or size is still the same one.

### The report

- **Copy report copies plain text,** as in the example above, and says whether that worked. It's disabled while there's no text to check, and changes neither the article nor what Undo would do.
- **Its counts, groups and order are the page's,** and counts have commas from 1,000 on. If there's nothing to list, it says `Contrast report: no findings.` A group gives its first five findings, and counts the rest as in `- And 2 more.` Its title is put on one line, even if its declaration was written on several.
- **A run of over eight words is given by its first eight and `…`.** Any of Unicode's spaces and line breaks separates words, including the no-break spaces that Word leaves.
- **A ratio is cut to one place, and a target is rounded up to one,** so the ratio is always the lower. 4.47 against 4.5 "is 4.4:1, and needs 4.5:1", and 4.54 against your own 4.55 "is 4.5:1, and needs 4.6:1". An unknown finding says to check it by eye.
- **If the article has a style sheet,** the report ends with a blank line and `The article's style sheet wasn't checked.` No line break follows the last line.

*Proofs* cover each group's paragraph and lines, and how each finding's line ends. Joining the paragraphs, adding up the first line (which the page's own total shares), the titles, each line's theme and words, the last line, and that copying changes nothing are only tested.

## Known differences from Chromium

The comparisons with Chromium leave these out.

**Layout**

- Nothing is laid out, so no overflow or overlap is noticed beyond those under "What's unknown". Text is judged on its own ancestors' backgrounds, and can pass, though it overflows a narrow box, is floated beside a colored paragraph, is pulled up onto a banner, is stacked on a picture by a grid, is in a table that's wider than its box, or is in a box with `line-height: 0`.
- A `display: table-column` that's in no table is taken to paint nothing behind its neighbors.

**Tags**

- Text in a closed `<details>`, `<dialog>`, `<select>` or popover is checked, since it can be opened, and so is an `<object>`'s fallback. A popover's own default colors aren't known, and an `<input>`'s text isn't checked.
- A tag that's unclosed or out of place inside a `<template>`, a `<noscript>`, SVG or MathML can change how a browser reads what follows. So can a `</form>` in a table that its form didn't begin in.

**Fonts**

- Chromium draws a keyword size smaller in a `<pre>` or a plain `monospace` font, so that `x-large` is 20px and not 24px.
- A weight that has to be looked up or calculated, such as `revert`, is taken to be normal.

**Colors and other values**

- A `background` whose words are all CSS is read even if their order is wrong, as in `navy, none`, or `navy no-repeat center cover` with no slash. A browser ignores those.
- Mistakes aren't looked for in a `calc()`, a picture, a gradient or a shadow, or in a function that's given as an `opacity` or a `display`. So one that a browser ignores is still unknown.
- `linktext` is taken for the site's link color, and a `#` color with an escaped digit is ignored.
- Margins or offsets with no space between them, as in `margin: 5%-9px`, are ignored, so the text that they move can pass.
- `revert-rule` is ignored as an `opacity` or a `display`.

## The code

    stet prove --thorough            # proves its claims
    stet test --thorough --scripts   # runs its tests, some of which need Chromium and Python 3.10
    stet release                     # writes the site to site/dist

The program is all in site/src. A rule's tests are in the .tests file that's named for its module, and what they share is in helpers.tests and page_helpers.tests. Those of text that may leave its box are together in geometry.tests. Only the modules in the last two rows have vars or views.

| Job | Modules |
|-|-|
| Building a tree from HTML | `tree`, its parts `formatting` and `stack`, and `tags` |
| Reading CSS | `css` and `declarations` find the declarations, and `values` cuts one up. `keywords`, `numbers`, `color_syntax`, `ink`, `font`, `scheme`, `boxes`, `geometry` and `obstacles` each read one kind. |
| An element's style | `style`, and its part `cascade` |
| What lies behind text | `behind`, with `tables`, `overlays`, `floats` and `exits` |
| Cutting the runs | `shown` says what a run is, and `article` gathers them. |
| Measuring and counting | `settings`, `paint`, `blend`, `contrast`, `reading` and `audit` |
| Explaining the findings | `trace`, `blame`, `groups` and `report` |
| Single edits | `nearby` and `remedies` find them, and `rewrite` writes them, as it does Fix all's changes. |
| Fix all | `dye` and `fixes` choose its colors, `outline` and `placement` choose its tags, `repair` checks the result, and `plan` describes it. |
| The state | `desk` |
| The views | `app` puts together `toolbar`, `options`, `paste`, `preview`, `run_table`, `editor`, `fan`, `findings`, `fix_all` and `keys`. |

Page tests read back what's shown. The scripts in test/ run the built page in Chromium, and what they share is in test/support.

| Script | What it checks |
|-|-|
| agrees_with_chromium.py | Runs, fonts, colors (to 3/255 a channel) and verdicts are as drawn, in 100 random, badly nested articles and some 50 fixed ones. |
| nests_as_chromium.py | Each text lies in the same elements as in Chromium, for every element among unclosed tags and in 400 random tangles. |
| never_misleads.py | Any color or size that the page gives is what's drawn, for every CSS property and some 130 elements. |
| ignores_as_chromium.py | Each of some 13,000 slips in colors and fonts counts if Chromium takes it, and otherwise changes nothing. |
| lays_tables_as_chromium.py | Text that isn't unknown is drawn on the background that it's judged on, in some 600 tables that `display` makes. |
| leaves_its_box.py | The same holds for some 2,400 ways to write a float, a height or a move. |
| fixes_all.py | In Fix all, a run's drawn color changes only if it then passes, and its text, font and background stay. |
| takes_source.py | Source may begin with any element or lone attribute, and a document with a phrase in angle brackets. |
| underlines.py | Each kind of underline has a contrast of 3:1 on light, dark and midtone backgrounds. |
| copies_report.py | The clipboard's report matches the page, even with 3,000 groups, and the page says when a copy is refused. |
| large_articles.py | An embedded picture doesn't slow down the runs that lie on it. |
| large_plans.py | A plan for 3,000 runs opens within a few seconds. |

After changing how HTML is read, try more seeds: `stet build --dev && test/agrees_with_chromium.py 1000 2000` takes about ten minutes, and shrinks any article that differs.

The page uses Stet's look, icons, data_table, code_view, undo, dialog, tabs, menus, toasts, tooltips and shortcuts. These parts might have fitted, and were left:

- **panes:** the two previews keep equal widths so that their lines match, and the whole page becomes one scrolling column on a phone.
- **data_table, for the plan:** its rows are cards in a fixed order that start ticked, and the ticks decide what the rows are.
- **tree_view:** the findings have only two levels, and an open group holds its edits as well as rows.
- **diff_view:** an edit is one declaration, which its button names and the HTML tab marks.
- **uploads:** articles arrive by pasting, and nothing is sent anywhere.
