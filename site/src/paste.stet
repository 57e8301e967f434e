// Takes in an article from the clipboard.
import widgets/dialog
import widgets/toasts
import ./desk

// Text that's copied from a document has its formatting in the clipboard's HTML. Source that's
// copied from a code editor has HTML too, but that only holds the editor's syntax colors.
fn markup_in(text: Str, html: Str) -> Text {
  is_source = text.trim().starts_with("<") or text.contains("</")
  if is_source or html.is_blank() { text } else { html }
}

// Returns false if there was nothing to take.
pub fn receive(event: TextEvent) -> Bool {
  source = markup_in(event.text, event.html)
  if source.is_blank() { return false }

  event.prevent_default()
  desk.load(source)
  toasts.show("Pasted. Undo brings back the last article.")
  true
}

pub view PasteDialog(on.close) {
  var draft = ""

  fn load(source: Str) {
    desk.load(source)
    on.close()
  }

  <dialog.Dialog aria-labelledby="paste-title" on.close={on.close()}>
    <form on.submit={load(@draft)}>
      <h2 id="paste-title">"Paste an article"</h2>
      <label>
        "Its HTML, or text copied with its formatting"
        <textarea
          class="paste-box"
          autofocus
          spellcheck="false"
          placeholder={`<p style="color: #999">…</p>`}
          value={edit @draft}
          on.paste={if @draft.is_blank() and receive(event) { on.close() }}
        ></textarea>
      </label>
      <p class="muted">
        "It stays in this browser, and none of its scripts or pictures is loaded. You can also paste straight onto the page."
      </p>
      <footer>
        <button type="button" class="ghost" on.click={load(desk.sample)}>"Use the sample"</button>
        <button type="button" on.click={on.close()}>"Cancel"</button>
        <button class="primary" disabled={@draft.is_blank()}>"Check it"</button>
      </footer>
    </form>
  </dialog.Dialog>
}
