// The bar above the article.
import icons { Icon }
import widgets/tabs
import widgets/toasts
import ./desk { Pane }
import ./keys { KeyHelp }
import ./report

action copy_source() {
  skip if running

  if await Clipboard.write(desk.source) {
    toasts.show("The HTML is copied.", kind: :success)
  } else {
    toasts.show("This browser wouldn't copy it. Select it in the HTML tab instead.", kind: :error)
  }
}

action copy_report() {
  // The findings may have changed while the browser was slow to answer an earlier press.
  restart if running

  if await Clipboard.write(report.of(desk.grouped, desk.results, desk.content.has_style_sheet)) {
    toasts.show("The report is copied.", kind: :success)
  } else {
    toasts.show("This browser wouldn't copy the report.", kind: :error)
  }
}

pub view Toolbar() {
  <div class="toolbar">
    <tabs.Tabs
      id="panes"
      aria-label="Views"
      items={Pane.all}
      selected={desk.pane}
      on.select={desk.show(value)}
    >
      view label(pane) { {pane.label} }
    </tabs.Tabs>
    if desk.source == desk.sample { <span class="badge wide-only">"Sample article"</span> }
    <div class="tools">
      <button class="ghost wide-only" disabled={desk.grouped.is_empty()} on.click={desk.step(1)}>
        <Icon name={icons.scan_search}/>
        "Next finding"
      </button>
      <KeyHelp/>
      <button
        class="ghost icon"
        aria-label="Undo"
        data-tip="Undo"
        disabled={not desk.history.can_undo()}
        on.click={desk.undo_change()}
      >
        <Icon name={icons.undo_2}/>
      </button>
      <button
        class="ghost icon"
        aria-label="Redo"
        data-tip="Redo"
        disabled={not desk.history.can_redo()}
        on.click={desk.redo_change()}
      >
        <Icon name={icons.redo_2}/>
      </button>
      <button
        class="ghost"
        aria-label="Copy HTML"
        disabled={desk.source.is_blank()}
        on.click={copy_source()}
      >
        <Icon name={icons.clipboard_copy}/>
        <span class="wide-only">"Copy HTML"</span>
      </button>
      <button
        class="ghost"
        aria-label="Copy report"
        disabled={desk.content.runs.is_empty()}
        on.click={copy_report()}
      >
        <Icon name={icons.message_square_text}/>
        <span class="wide-only">"Copy report"</span>
      </button>
    </div>
  </div>
}
