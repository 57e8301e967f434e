// The findings, in their groups. The open group is the one that holds the chosen run.
import icons { Icon }
import widgets/toasts
import ./audit { Spot }
import ./desk
import ./fix_all { FixAll }
import ./groups { Group }
import ./remedies { Remedy }
import ./settings { Theme }

pub view Findings() {
  <aside class="findings" aria-labelledby="findings-title">
    <header>
      <h2 id="findings-title" tabindex="-1">"Findings"</h2>
      <FixAll/>
      if not desk.grouped.is_empty() {
        <p>{groups.summary(desk.grouped)}" Click one, or any text, to trace it."</p>
      }
    </header>
    if not desk.is_kept {
      <p class="alert warning" role="alert">
        "This browser can't keep the article, so a reload would lose it. Copy its HTML before you leave."
      </p>
    }
    if desk.content.has_style_sheet {
      <p class="alert warning">
        "This article has a style sheet. Only inline styles are checked, so its rules may change these results."
      </p>
    }
    if desk.content.runs.is_empty() {
      <p class="nothing muted">"Nothing has been checked yet."</p>
    } else if desk.grouped.is_empty() {
      <p class="nothing success">
        <Icon name={icons.circle_check}/>
        "Every run meets its target on both themes."
      </p>
    }
    for group in desk.grouped { <GroupCard group={group}/> }
  </aside>
}

view GroupCard(group: Group) {
  live is_open = desk.open_group?.id == group.id
  live first = group.findings[0].spot

  <section class="group {group.status().name}" id={if @is_open { "open-group" }}>
    <button
      class="plain heading"
      aria-expanded={@is_open}
      on.click={if @is_open { desk.close_group() } else { desk.select(@first, is_from_list: true) }}
    >
      <Specimen spot={@first}/>
      <span class="name">
        <code>{group.title()}</code>
        <small>{group.reach()}</small>
      </span>
      <b>"{group.findings.size}"</b>
    </button>
    if @is_open {
      <ul>
        for finding in group.findings key desk.id_of(finding.spot) row_height 30 {
          <li><Member spot={finding.spot}/></li>
        }
      </ul>
      <Remedies group={group}/>
    }
  </section>
}

view Specimen(spot: Spot) {
  result = desk.results.at(spot)

  if result.text is some(text) and result.background is some(behind) {
    <span
      class="specimen"
      aria-hidden="true"
      style.color="{text.color()}"
      style.background-color="{behind.color()}"
    >
      "Aa"
    </span>
  } else {
    <span class="specimen hatched" aria-hidden="true">"?"</span>
  }
}

view Member(spot: Spot) {
  entry = desk.results.entries[spot.run]

  <button
    class="plain member"
    aria-pressed={desk.selected == spot}
    on.click={desk.select(spot, is_from_list: true)}
  >
    <span class="theme">{spot.theme.label}</span>
    <span class="words">{entry.run.words()}</span>
    <span class="figure">{entry.on(spot.theme).ratio_text()}</span>
  </button>
}

view Remedies(group: Group) {
  live offered = remedies.for_group(group, desk.source, desk.results, desk.chosen)

  <div class="remedies">
    for remedy in @offered {
      <div class="remedy">
        <button class="small" on.click={apply(remedy)}>{remedy.label}</button>
        <small class.danger={remedy.outcome.needs_warning()}>{remedy.outcome.summary()}</small>
      </div>
    }
    if group.cause() is none {
      <small>"No style in the article causes this. Look at the targets, and at Site themes."</small>
    } else if @offered.is_empty() {
      <small>"No one edit was found that clears this. You can change it in the HTML tab."</small>
    }
  </div>
}

fn apply(remedy: Remedy) {
  toasts.show("Cleared {remedy.outcome.cleared.with_noun("finding", "findings")}.", kind: :success)
  desk.change_source(remedy.source)
  Window.focus("findings-title")
}
