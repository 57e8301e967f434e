# Article Contrast Tracer

A web page that finds the hard-to-read text in a pasted article, on a site's light and dark themes, and traces each color back to the style that caused it. It has no server, and nothing leaves the browser. It's written in Stet, whose pages are experimental, and it has only been tried in Chromium.

## Using it

1. **Paste** an article's HTML onto the page, or text that was copied with its formatting.
2. Choose the **targets** (WCAG's AA, AAA or your own), and match **Site themes** to your intranet.
3. A wavy underline is below its target, and a dotted one is unknown. **Click any text** to fan out the layers behind it. N and P step through the findings, and **All runs** lists every result.
4. **Open a group** of findings to see the edits that would help, each with what it clears and adds. Apply one, or edit the HTML yourself, and then **Copy HTML**. Undo takes a change back.

The settings are kept in the browser. The article is kept until its tab closes, unless it's too large to store.

    stet run --watch                 # serves the page
    stet prove --thorough            # proves its claims
    stet test --thorough --scripts   # runs its tests, some of which need Chromium
    stet release                     # writes the site to site/dist

## Open questions

- **What are the site's real colors?** The brief doesn't say, so the defaults are stand-ins. Headings get a browser's usual sizes.
- **Does the dark theme set `color-scheme: dark`?** This assumes not, so Word's `windowtext` stays black there, and is reported.

## The rules

| Rule | Proved | Only tested |
|-|-|-|
| Translucent backgrounds are blended in nesting order. | A list of layers is applied from the first to the last, each over the blend of those before it. | Building that list from the HTML, and the arithmetic of one blend, which is compared with a separate model. |
| A ratio just below the target never passes through rounding. | A run passes exactly when its measured ratio reaches the target. The ratio that's shown is cut to two places, and is always on the same side of the target. | The measuring itself, which is in double precision, and doesn't round an alpha or a blend to 8 bits. |
| Text over a background that can't be evaluated is unknown. | A blend is unknown exactly when it has an effect such as a filter, or an unreadable layer that nothing opaque covers. A run is unknown exactly when its text's color or its background is. | Recognizing which styles can't be evaluated. |
| Each run is counted once per theme. | Each theme's three counts are right, and add up to the number of runs. A run that doesn't pass is one finding for that theme. | Cutting the HTML into runs. |
| Findings are grouped by one declaration. | Each finding is in exactly one group, and all in a group were given the same cause. | Choosing that cause. |
| Large text has its own target. | It applies from 18pt, or from 14pt if bold. Text of unknown size is held to at least both targets. | Working out sizes and weights. |
| An edit that "adds none" does no harm. | If comparing the results before and after counts none added, every run that passed still passes. | Rewriting the HTML, and the other counts. |

All that's drawn is only tested, by page tests that read it back.

## What was decided

- A **run** is the visible text between two tags. Hidden and blank text isn't counted.
- **Inline styles are read,** with old attributes such as `bgcolor` and `<font>`, and the defaults of tags such as `<a>` and `<mark>`. Style sheets and classes aren't, and an article that has a sheet gets a warning. A value that isn't CSS is ignored, as in a browser.
- **Unknown** covers pictures, gradients, `var()` and `calc()` in colors, most system colors, filters, blend modes, masks, inset shadows, absolute positions, the backgrounds of a table's columns, and SVG text.
- **Nothing is laid out,** so an element that overlaps another isn't noticed. A text shadow earns no credit, and a list's bullets aren't measured.
- **A finding's cause** is a declaration that shows: the text's color, or a layer that nothing solid covers. If there's none, it's the site's own colors.
  - If the run is unknown, the *suspects* are those that can't be evaluated.
  - Otherwise the run is measured again with each one left out. The suspects are those without which it passes, or failing that those without which its ratio rises, or else all of them.
  - A run that has the same colors on both themes is taken to be written for a light page, so both of its findings are tried on the light theme. Navy on `background: #444` is one group, though leaving that background out cures only the light finding.
  - Of the suspects, the cause is the one that the most findings suspect. A tie goes to the one nearest the text.
  - Leaving a declaration out only takes away what it paints. Unlike deleting it from the HTML, that doesn't bring back a background, opacity or text fill that it overrode, or change a `currentcolor` background. An edit's counts do come from the edited HTML.
- **Declarations are the same** if they differ only in capitals and in spaces that CSS ignores, so `#000` and `black` make two groups.
- **An edit** changes a declaration only in the tags behind that group's findings. Those tags are written out again with double quotes, and the rest of the HTML stays as it was.
- Once tags are nested 250 deep, the rest of the article is unknown.

## The code

It's all in site/src. The rules have no vars or views:

- `tree`, `declarations`, `ink`, `font`, `style` and `article` turn HTML into runs.
- `paint`, `blend`, `contrast`, `reading` and `audit` measure and count them.
- `trace`, `blame` and `groups` explain the findings, and `nearby`, `rewrite` and `remedies` mend them.

`desk` has the state, and `app` puts the views together.

It uses Stet's look, icons, data_table, code_view, undo, dialog, tabs, menus, toasts, tooltips and shortcuts. These parts might have fitted, and were left:

- **panes:** the two previews keep equal widths so that their lines match, and the whole page becomes one scrolling column on a phone.
- **tree_view:** the findings have only two levels, and an open group holds its edits as well as rows.
- **diff_view:** an edit is one declaration, which its button names and the HTML tab marks.
- **uploads:** articles arrive by pasting, and nothing is sent anywhere.
