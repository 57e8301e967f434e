// Draws the article on each theme, in the colors that were measured. None of the article's own
// markup reaches the page, so it can't run a script or load anything.
import ./article { Part, Piece }
import ./audit { Spot }
import ./blend
import ./desk
import ./exits
import ./paint { Rgb }
import ./reading
import ./settings { Theme }

// A size beyond these is measured as it is, but drawn so that it can still be seen and clicked.
const least_pixels = 7.0
const most_pixels = 64.0

// Views that nest much deeper overflow the stack. Runs below this still have their own colors.
const deepest_box = 32

pub view Previews() {
  <div class="previews">
    for theme in Theme.all { <Preview theme={theme}/> }
  </div>
}

view Preview(theme: Theme) {
  live colors = desk.chosen.site.colors(theme)

  <section class="preview {theme.name}" aria-label="{theme.label} theme">
    <Score theme={theme}/>
    <div
      class="sheet"
      style.background-color="{@colors.page}"
      style.color="{@colors.text}"
      style.font-size="{desk.chosen.site.base_pixels}px"
    >
      <Pieces pieces={desk.content.pieces} theme={theme} depth={0}/>
    </div>
  </section>
}

view Score(theme: Theme) {
  live tally = desk.results.tally(theme)

  <header class="score">
    <h2>"{theme.label} theme"</h2>
    <ul>
      <li class="below"><b>"{@tally.below}"</b>" below target"</li>
      <li class="unknown"><b>"{@tally.unknown}"</b>" unknown"</li>
      <li class="passes"><b>"{@tally.passes}"</b>" passing"</li>
    </ul>
    <div class="shares" aria-hidden="true">
      <span class="below" style.flex-grow="{@tally.below}"></span>
      <span class="unknown" style.flex-grow="{@tally.unknown}"></span>
      <span class="passes" style.flex-grow="{@tally.passes}"></span>
    </div>
  </header>
}

view Pieces(pieces: [Piece], theme: Theme, depth: Int) {
  for index, piece in pieces key index {
    match piece {
      :run(run) => <RunText spot={Spot { run, theme }}/>
      :space(text) => "{text}"
      :part(part) => <PartBox part={part} theme={theme} depth={depth + 1}/>
    }
  }
}

view PartBox(part: Part, theme: Theme, depth: Int) {
  live inside = if depth < deepest_box { part.children } else { part.leaves() }
  live colors = desk.chosen.site.colors(theme)
  live background = if part.layers is some(layers) {
    blend.flatten(Rgb(@colors.page), reading.effects(layers, theme, desk.chosen.site)).seen()
  } else {
    none
  }

  <span
    class="part as-{part.display.name}"
    class.filled={part.layers is not none}
    class.hatched={part.layers is not none and @background is none}
    data-tag={part.tag}
    style.background-color={if @background is some(color) { "{color.color()}" }}
  >
    <Pieces pieces={@inside} theme={theme} depth={depth}/>
  </span>
}

view RunText(spot: Spot) {
  entry = desk.results.entries.get(spot.run) else return
  (font, result) = (entry.run.font, entry.on(spot.theme))

  // Text that may have left its box is drawn on the striped page, and not on that box.
  may_have_left = entry.run.layers.any(exits.is_exit)
  page = Rgb(desk.chosen.site.colors(spot.theme).page)
  behind = if may_have_left { some(page) } else { result.background }

  <span
    id={desk.id_of(spot)}
    role="button"
    tabindex={if result.status == :passes { -1 } else { 0 }}
    data-tip={result.summary()}
    class="run {result.status.name}"
    class.selected={desk.selected == spot}
    class.related={desk.related.has(spot)}
    class.hatched={may_have_left}
    class.italic={font.is_italic}
    class.on-dark={result.background?.is_dark() else (spot.theme == :dark)}
    class.on-midtone={result.background?.is_midtone() else false}
    style.color={if result.text is some(color) and result.status != :unknown { "{color.color()}" }}
    style.background-color={if behind is some(color) { "{color.color()}" }}
    style.font-size={if font.pixels() is some(size) { "{size.clamp(least_pixels, most_pixels)}px" }}
    style.font-weight="{font.weight}"
    on.click={desk.select(spot)}
    on.keydown.enter={desk.select(spot)}
    on.keydown.space.prevent={desk.select(spot)}
  >
    {entry.run.text}
  </span>
}
