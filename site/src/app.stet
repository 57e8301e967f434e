import icons { Icon }
import widgets/tabs
import widgets/toasts
import widgets/tooltips
import ./desk
import ./editor { Editor }
import ./fan { Tracer }
import ./findings { Findings }
import ./keys
import ./options { SiteControls, TargetControls }
import ./paste { PasteDialog }
import ./preview { Previews }
import ./run_table { RunTable }
import ./toolbar { Toolbar }

view Page() {
  var is_pasting = false

  <div
    class="app"
    class.tracing={desk.selected is not none}
    on.keydown={keys.press(event)}
    on.paste={if not event.in_text_field and paste.receive(event) { @is_pasting = false }}
  >
    <header class="top">
      <img src="/icon.svg" alt="" width="34" height="34"/>
      <hgroup>
        <h1>"Article Contrast Tracer"</h1>
        <p class="wide-only">"Find the text that's hard to read, and the style that made it so."</p>
      </hgroup>
      <TargetControls/>
      <SiteControls/>
      <button class="primary" on.click={@is_pasting = true}>
        <Icon name={icons.clipboard_paste}/>"Paste an article"
      </button>
    </header>
    <main class="work">
      <Toolbar/>
      <tabs.Panel id="panes" class="stage"><Stage/></tabs.Panel>
      if desk.selected is some(spot) { <Tracer spot={spot}/> }
    </main>
    <Findings/>
    if @is_pasting { <PasteDialog on.close={@is_pasting = false}/> }
    <toasts.ToastList/>
    <tooltips.Tooltips/>
  </div>
}

view Stage() {
  if desk.pane == :html {
    <Editor/>
  } else if desk.content.runs.is_empty() {
    <p class="empty">"There's no text to check. Paste an article's HTML to begin."</p>
  } else if desk.pane == :runs {
    <RunTable/>
  } else {
    <Previews/>
  }
}
