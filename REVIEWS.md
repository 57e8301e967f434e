# Reviews

## 2027-01-08, at 46a7088

I drove the built page in Chromium, with AA and the default themes unless the test was of those.

- Some 200 handwritten articles and 500 new random ones were compared with what Chromium draws. They had odd colors and fonts, Word's and Google Docs' markup, broken tables and overlaps. Fix all was compared before and after on 120 more.
- 1,089 random articles with stray and broken markup went through the report, the fan, an edit, Undo and Fix all. None panicked, and their counts agreed.
- I tried typing, Undo and Redo, pastes from the real clipboard, a reload, bad targets, a phone's width, and the report on odd text.
- An article of 3,000 runs, or with a 4 MB picture, took under 3 s a step. The slowest had 200 or more unclosed translucent tags, and took about 7 s for a paste or a keystroke.

I found no bug in Copy report, or in a rule that's proved.

### Bugs

**1. A color that the browser ignores is used, so invisible text passes.**

- Input: `<p style="background:hsl(210,100,20);color:white">Hello</p>`. It's the same with `rgb(0,20%,40%)`.
- Right: white on the light theme's white page is 1.00:1, and a finding. Neither value is CSS, since with commas `hsl()` needs its percent signs and `rgb()` can't mix numbers with percentages. Chromium draws white on white, and README.md says "A value that isn't CSS is ignored, as in a browser."
- Seen: the text passes on both themes, and the report is `Contrast report: no findings.` Such a value is also used as a text `color`.

**2. A `font` that the browser ignores earns the large target, so faint text passes.**

- Input: `<p style="font:bold 24px inherit;color:#888">Hello</p>`. It's the same with `font:24px Source Sans 3`, whose name needs quotes.
- Right: Chromium drops the whole declaration and draws 16px text. That's 3.54:1 on the light theme and needs 4.5:1, so it's a finding, by the same line of README.md.
- Seen: it's taken as 24px and passes, and the report has no findings. The other way round, `font:24px'Arial'` is CSS and is drawn at 24px, but is taken as 16px and reported.

**3. Source that begins with some ordinary tags isn't taken as HTML.**

- Input: paste `<div class=""><p style="color:#ccc">Late</p>` with syntax colors in the clipboard's HTML too, as a code editor copies it. It's the same if it begins with `<p class="">`, `<table border>`, `<details open>`, `<picture>`, `<video src=a>`, `<iframe src=a>` or `<o:p>`.
- Right: one finding, as with `<div class="a">`. README.md says a paste is "taken as HTML when it begins with a tag".
- Seen: the editor's syntax colors are checked, with the tags as text, and the report has no findings. The notice does say "Pasted as formatted text" and offer the other choice.

### For the owner to decide

README.md names or allows each of these. I saw each one, and they could hurt a reader or an author.

1. **Should text that may lie on a neighbor's background, or outside a narrow box, be unknown?** Each of these has no findings, and Chromium draws some of its text at 1.0:1 on the light theme:
   - A float beside a colored paragraph: `<div style="float:left;width:200px">Caption</div><p style="background:navy;color:white;margin:0">One<br>Two</p>`.
   - Text pulled up onto a banner: `<div style="background:navy;height:80px"></div><p style="margin-top:-60px">Title</p>`.
   - A table that's wider than its box: `<div style="background:navy;color:white;width:300px"><table width=700><tr><td width=350>One<td>Two</table></div>`.
2. **Should Fix all remove colors from an article that has a style sheet?** On `<style>p{color:#fff}</style><p style="color:#000">Hello</p>` it removes the black, and leaves white on white on the light theme. The page then has no findings, and only its usual warning about the sheet.
3. **Should Fix all keep a list's numbers readable?** On `<div style="color:#000">Steps<ol style="background:#fff"><li><span style="color:#222">One</span></ol></div>` it turns the black number to `#e6e8eb` on white on the dark theme. Numbers aren't measured, so nothing says so.
4. **Should Fix all uncover text that was blacked out?** `<span style="background:#000;color:#000">` becomes readable gray, and `color:transparent` is removed. The plan's rows start ticked, so one press of Apply does it.
5. **Are the known differences from Chromium rare enough to pass?** `background:navy, none;color:white` passes and is drawn white on white. `font-family:monospace;font-size:x-large;color:#888` passes as large text, and is drawn at 20px. An `<input>` with `#eee` text on white isn't reported.

## 2027-01-08, at 84126ce

I looked where the review above didn't, in the built page in Chromium, with AA and the default themes unless I say otherwise. The code hasn't changed, so its bugs and questions still stand.

- 1,000 random articles had line breaks or empty tags put between their tags, as real source has and the project's random articles don't. They and some 180 handwritten ones were compared with what Chromium draws.
- On 198 random plans I unticked and reticked a row, applied, undid, and ran Fix all twice. The counts agreed, and the second Fix all never changed anything.
- I tried All runs' pages, sorting and search across a change of article, a plan of 400 runs while scrolling it, two tabs, damaged settings, double clicks, Undo's key in dialogs and fields, CRLF source, and entities in rewritten tags. All were sound.
- Articles with hundreds of unclosed `<font>` tags took under 2 s a step. A table of 10,000 cells took 9 s at worst.

### Bugs

**1. After an unclosed tag and a line break, text is judged in the wrong color. Invisible text passes, and Fix all hides readable text.**

Each input leaves a tag such as `<b>` or `<font>` open in a paragraph, and `\n` stands for a line break.

- Input: `<p style="background:yellow"><b>Note</p>\n<table><tr><td>Cell</table>`, and then Fix all and Apply.
  - Right: "Cell" stays as it is, at 14.46:1 on the dark theme. README.md says "Every other run keeps exactly its colors".
  - Seen: the `<b>` gets `color: #1f2328`, and Chromium then draws "Cell" in that color, at 1.12:1 on the dark theme. The page has no findings.
- Input: `<p style="background:navy"><font color="white">Title</p>\n<table><tr><td>Cell</td></tr></table>`.
  - Right: Chromium draws "Cell" white on white on the light theme, so it's a finding. Without the line break it's drawn in the theme's color.
  - Seen: it's shown in the theme's color either way, and there are no findings.
- It needs no table. In `<p><font color="#222">One</p>\n<p style="color:#ccc">Two</p>`, "Two" is drawn in `#ccc`, at 1.60:1 on the light theme, and is passed there as `#222`. Sizes and highlights go wrong in the same way.

**2. A caption that's made with `display` is judged on a background that isn't behind it.**

- Input: `<figure style="display:table;background:navy;color:white"><img width=99 height=50><figcaption style="display:table-caption;caption-side:bottom">Caption</figcaption></figure>`. That's a common way to keep a caption as wide as its picture.
- Right: a finding, or unknown. A table's background isn't painted behind its caption, and Chromium draws white on white on the light theme.
- Seen: it passes as white on navy, and there are no findings. A real `<caption>` is judged rightly.

**3. Ruby text isn't counted if `</rp>` is left out.** This is rare.

- Input: `<ruby>A<rp>(<rt style="color:#ccc">a<rp>)</ruby>`, which is valid HTML.
- Right: two runs, and "a" is a finding at 1.60:1 on the light theme, as it is with the end tags written. SPEC.md says "each run is counted once per theme".
- Seen: one run, and no findings.

**4. An old color attribute that holds only a space is ignored.** This is rare too.

- Input: `<table><tr><td bgcolor=" ">Cell</table>`, or `<p><font color=" ">Hi</font>`.
- Right: a finding, or unknown as with `bgcolor="none"`. Chromium takes the space for black, so "Cell" is 1.32:1 on the light theme, and "Hi" is 1.18:1 on the dark.
- Seen: both pass on both themes.

Some random articles also differed where a `<col>` stood in the wrong place, or a `<style>` followed an unclosed tag. I didn't follow those up.

### For the owner to decide

1. **Should more of the gaps that README.md allows be unknown?** These add to questions 1 and 5 above. Each has no findings, and can't be read in Chromium on the light theme:
   - A title that's stacked on a dark picture by a grid: `<div style="display:grid"><img style="grid-area:1/1" src=…><p style="grid-area:1/1">Title</p></div>`. SPEC.md asks for unknown over a background that can't be evaluated.
   - A box with no height, as emails have: `<div style="background:navy;color:white;line-height:0">Hello</div>`.
   - An easy slip, `cover` without its slash: `<p style="background:navy no-repeat center cover;color:white">Hello</p>`.
2. **Should Fix all try finer shades before it says "needs a pair"?** With the dark page set to `#000000`, it leaves `<p style="color:#0070c0">x` for that reason. The nearby `#1178c9` passes on both themes, but isn't among the shades that it tries.
