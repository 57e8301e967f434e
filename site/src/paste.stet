// Takes in an article from the clipboard.
import html
import widgets/dialog
import widgets/toasts
import ./desk
import ./tags

// Text that's copied from a document has its formatting in the clipboard's HTML. Source that's
// copied from a code editor has HTML too, but that only holds the editor's syntax colors.
fn markup_in(text: Str, formatted: Str) -> Text {
  if formatted.is_blank() or begins_as_source(text) { text } else { formatted }
}

// A document may begin with `<Draft>` or `<A note from Sam>`, and neither is taken for a tag.
fn begins_as_source(text: Str) -> Bool {
  start = text.trim()
  var tokens = html.tokenizer(start)
  match tokens.next() {
    some(:start(tag)) => {
      has_value = start[..tokens.position].has('=')
      tags.is_element(tag.name) and (has_value or tag.attributes.all(it => tags.stands_alone(it.0)))
    }
    else => start.starts_with("<!") or start.starts_with("<?xml")
  }
}

// Returns false if there was nothing to take.
pub fn receive(event: TextEvent) -> Bool {
  source = markup_in(event.text, event.html)
  if source.is_blank() { return false }

  event.prevent_default()
  desk.load(source)
  announce(event.text, event.html)
  true
}

// Where the words could be source or a document, this says which was taken, and offers the other.
action announce(text: Text, formatted: Text) {
  restart if running

  if formatted.is_blank() or not text.has('<') {
    toasts.show("Pasted. Undo brings back the last article.")
  } else if begins_as_source(text) {
    if await toasts.show_with_button("Pasted as HTML source.", "Use its formatting") {
      desk.load(formatted)
    }
  } else if await toasts.show_with_button("Pasted as formatted text.", "Read it as HTML") {
    desk.load(text)
  }
}

pub view PasteDialog(on.close) {
  var draft = ""

  fn load(source: Str) {
    desk.load(source)
    on.close()
  }

  <dialog.Dialog aria-labelledby="paste-title" on.close={on.close()}>
    <form on.submit={load(@draft)}>
      <h2 id="paste-title">"Paste an article"</h2>
      <label>
        "Its HTML, or text copied with its formatting"
        <textarea
          class="paste-box"
          autofocus
          spellcheck="false"
          placeholder={`<p style="color: #999">…</p>`}
          value={edit @draft}
          on.paste={if @draft.is_blank() and receive(event) { on.close() }}
        ></textarea>
      </label>
      <p class="muted">
        "It stays in this browser, and none of its scripts or pictures is loaded. You can also paste straight onto the page."
      </p>
      <footer>
        <button type="button" class="ghost" on.click={load(desk.sample)}>"Use the sample"</button>
        <button type="button" on.click={on.close()}>"Cancel"</button>
        <button class="primary" disabled={@draft.is_blank()}>"Check it"</button>
      </footer>
    </form>
  </dialog.Dialog>
}
