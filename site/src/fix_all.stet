// The Fix all button, and the plan that it opens.
import icons { Icon }
import widgets/dialog
import widgets/toasts
import ./audit { Entry }
import ./desk
import ./dye { Names, Shift }
import ./plan { Plan, Row }
import ./repair { Survey }
import ./settings { Theme }

pub view FixAll() {
  var is_open = false

  <button class="small" disabled={desk.grouped.is_empty()} on.click={@is_open = true}>
    <Icon name={icons.wand_sparkles}/>
    "Fix all"
  </button>
  if @is_open { <PlanDialog on.close={@is_open = false}/> }
}

view PlanDialog(on.close) {
  var unticked = Set<Shift>()
  live survey = Survey(desk.source, desk.results, desk.chosen)
  live shown = Plan(@survey, @unticked)

  fn tick(shift: Shift, is_ticked: Bool) {
    if is_ticked { _ = @unticked.swap_remove(shift) } else { @unticked.add(shift) }
  }

  fn apply() {
    toasts.show("Cleared {@shown.cleared.with_noun("finding", "findings")}.", kind: :success)
    on.close()
    desk.change_source(copy @shown.source)
    Window.focus("findings-title")
  }

  <dialog.Dialog class="plan" aria-labelledby="plan-title" on.close={on.close()}>
    <form on.submit={apply()}>
      <hgroup>
        <h2 id="plan-title">"Fix all"</h2>
        <p>"Only text colors change, and nothing does until you apply them."</p>
      </hgroup>
      if @shown.rows.is_empty() {
        <p class="empty">"There's no text here that Fix all can recolor."</p>
      } else {
        <ul class="steps" tabindex="0" aria-label="Color changes">
          for row in @shown.rows row_height 150 {
            <li class="step"><RowCard row={row} on.tick={tick(row.shift, value)}/></li>
          }
        </ul>
      }
      <Totals shown={@shown}/>
      <footer>
        <button type="button" on.click={on.close()}>"Cancel"</button>
        <button class="primary" disabled={not @shown.can_apply()}>"Apply"</button>
      </footer>
    </form>
  </dialog.Dialog>
}

view RowCard(row: Row, on.tick: Bool) {
  <label class="shift">
    <input type="checkbox" checked={row.fix.is_ticked} on.change={on.tick(checked)}/>
    <span class="colors">"{describe(row.shift.from)} → {destination(row)}"</span>
    <small>{row.runs.size.with_noun("run", "runs")}</small>
  </label>
  <div class="looks">
    for theme in Theme.all {
      <Look caption="{theme.label}, before" entry={row.before} theme={theme}/>
      <Look caption="{theme.label}, after" entry={row.after} theme={theme}/>
    }
  </div>
}

view Look(caption: Str, entry: Entry, theme: Theme) {
  result = entry.on(theme)

  <figure class="look">
    <p
      class="words"
      class.hatched={result.status == :unknown}
      class.italic={entry.run.font.is_italic}
      style.color={if result.text is some(color) { "{color.color()}" }}
      style.background-color={if result.background is some(color) { "{color.color()}" }}
      style.font-weight="{entry.run.font.weight}"
    >
      {entry.run.words()}
    </p>
    <figcaption>"{caption} "<b class={result.status.name}>{result.ratio_text()}</b></figcaption>
  </figure>
}

view Totals(shown: Plan) {
  <div class="totals" role="status">
    <p class="total">{shown.summary()}</p>
    <ul aria-label="Findings that are left">
      for (reason, count) in shown.reasons() key reason.name {
        <li class="badge">"{reason.label}: {count.with_commas()}"</li>
      }
    </ul>
    if not desk.chosen.site.sets_color_scheme and shown.left.any(it => it.reason == :needs_pair) {
      <small>
        "A pair needs a site that sets color-scheme. If yours does, say so in Site themes."
      </small>
    }
  </div>
}

// These aren't written as CSS, since the site's own colors differ by theme without being a pair.
fn describe(names: Names) -> Text {
  if names.light == names.dark { return names.light }

  "{names.light} on light, {names.dark} on dark"
}

fn destination(row: Row) -> Text {
  names = describe(row.shift.to)
  if row.fix.dye.is_sites() { "the site's color ({names})" } else { names }
}
