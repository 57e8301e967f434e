// The layers behind the chosen run, spread out like a hand of paint chips.
import icons { Icon }
import ./article { Run }
import ./audit { Entry, Spot }
import ./declarations { Declaration }
import ./desk
import ./font { Font }
import ./paint { Rgb }
import ./reading { Reading }
import ./settings { Theme }
import ./trace { Step }

pub view Tracer(spot: Spot) {
  entry = desk.results.entries.get(spot.run) else return

  <section class="tracer {spot.theme.name}" aria-label="Layers behind the chosen text">
    <Verdict entry={entry} spot={spot}/>
    <Fan key={spot.run} entry={entry} theme={spot.theme}/>
    <p class="legend">"Outermost first. The foot of each chip is the blend so far."</p>
    <button class="ghost icon close" aria-label="Close the layers" on.click={desk.deselect()}>
      <Icon name={icons.x}/>
    </button>
  </section>
}

view Verdict(entry: Entry, spot: Spot) {
  result = entry.on(spot.theme)

  <div class="verdict {result.status.name}">
    <div role="status">
      <q>{entry.run.words()}</q>
      <p class="ratio">{result.ratio_text()}</p>
      <p class="ruling">
        match result.status {
          :below => "Below its target of {result.target}:1"
          :passes => "Meets its target of {result.target}:1"
          :unknown => "Check by eye. It needs {result.target}:1"
        }
      </p>
      <p class="size">{describe(entry.run.font)}</p>
    </div>
    <div class="segmented" role="group" aria-label="Theme to trace">
      for theme in Theme.all {
        <button
          class="small"
          aria-pressed={theme == spot.theme}
          on.click={desk.select(Spot { ..spot, theme })}
        >
          "{theme.label} {entry.on(theme).ratio_text()}"
        </button>
      }
    </div>
  </div>
}

fn describe(font: Font) -> Text {
  if font.points is none { return "Its size is unknown, so the stricter target applies" }

  "{font.label()}, which is {if font.is_large() { "large" } else { "normal" }} text"
}

view Fan(entry: Entry, theme: Theme) {
  live colors = desk.chosen.site.colors(theme)
  live steps = trace.steps(entry.run, theme, desk.chosen.site)
  live count = @steps.size + 2

  <ol class="fan" tabindex="0" aria-label="Layers, from the page to the text">
    <Chip place={0} count={@count} outcome={Rgb(@colors.page)}>
      <div class="swatch"><span style.background-color="{@colors.page}"></span></div>
      <h3>"Page"</h3>
      <p>"From the site's {theme.name} theme"</p>
    </Chip>
    for index, step in @steps key index {
      <Chip place={index + 1} count={@count} outcome={step.so_far} source={step.source}>
        <LayerFace step={step}/>
      </Chip>
    }
    <Chip
      place={@count - 1}
      count={@count}
      outcome={entry.on(theme).text}
      source={entry.run.colors.last()?.source}
    >
      <TextFace run={entry.run} result={entry.on(theme)}/>
    </Chip>
  </ol>
}

// The chips lie on an arc, and each slides out from under the first.
view Chip(place: Int, count: Int, outcome: Rgb?, source: Declaration? = none, children: view()) {
  is_blamed = source is some(own) and desk.open_group?.cause()?.key() == own.key()

  <li class="leaf" class.blamed={is_blamed} style.--place="{place}" style.--count="{count}">
    if is_blamed { <strong>"Cause"</strong> }
    children()
    <p class="outcome">
      if outcome is some(color) {
        <i style.background-color="{color.color()}"></i>
        {color.hex()}
      } else {
        <i class="hatched"></i>
        "unknown"
      }
    </p>
  </li>
}

view LayerFace(step: Step) {
  <div class="swatch">
    match step.effect {
      :fill(fill) => <span style.background-color="{fill.color()}"></span>
      :fade(_) => <span class="fading"></span>
      :picture | :distortion => <span class="hatched blank" aria-hidden="true">"?"</span>
    }
  </div>
  <h3>"<{step.source.tag}> " <small>{step.summary()}</small></h3>
  <code data-tip={step.source.text()}>{step.source.text()}</code>
}

view TextFace(run: Run, result: Reading) {
  <div class="swatch" aria-hidden="true">
    if result.text is some(text) and result.background is some(behind) {
      <span style.color="{text.color()}" style.background-color="{behind.color()}">"Aa"</span>
    } else {
      <span class="hatched blank">"Aa"</span>
    }
  </div>
  if run.colors.last() is some(winner) {
    <h3>"Text " <small>"from <{winner.source.tag}>"</small></h3>
    <code data-tip={winner.source.text()}>{winner.source.text()}</code>
    if run.colors.get(run.colors.size - 2) is some(loser) {
      <del data-tip="Overridden">{loser.source.text()}</del>
    }
  } else {
    <h3>"Text"</h3>
    <p>"The theme's own text color"</p>
  }
}
