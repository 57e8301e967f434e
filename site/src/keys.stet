// Keyboard shortcuts, and the list of them.
import icons { Icon }
import widgets/menus
import widgets/shortcuts { Command }
import ./desk

type Move = next | previous | close | undo | redo

const commands = [
  Command { id: Move.next, label: "Next finding", keys: "n" },
  Command { id: Move.previous, label: "Previous finding", keys: "p" },
  Command { id: Move.close, label: "Close the layers", keys: "escape" },
  Command { id: Move.undo, label: "Undo", keys: "mod+z" },
  Command { id: Move.redo, label: "Redo", keys: "mod+shift+z" },
]

var listener = shortcuts.Listener()

pub fn press(event: KeyEvent) {
  match @listener.press(event, commands) else return {
    :next => desk.step(1)
    :previous => desk.step(-1)
    :close => desk.deselect()
    :undo => desk.undo_change()
    :redo => desk.redo_change()
  }
}

pub view KeyHelp() {
  <menus.Popover
    class="ghost icon wide-only"
    aria-label="Keyboard shortcuts"
    popup_label="Shortcuts"
  >
    view label() { <Icon name={icons.keyboard}/> }
    <shortcuts.Sheet commands={commands}/>
  </menus.Popover>
}
