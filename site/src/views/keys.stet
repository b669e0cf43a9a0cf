// The page's keyboard shortcuts, and those that it leaves to the browser.
import widgets/shortcuts { Command }

import ../state/pad
import ../state/scrub

type Shortcut = undo | redo | put_back

const commands = [
  Command { id: Shortcut.undo, label: "Undo", keys: "mod+z" },
  Command { id: Shortcut.redo, label: "Redo", keys: "mod+shift+z" },
  Command { id: Shortcut.redo, label: "Redo", keys: "mod+y" },
  Command { id: Shortcut.put_back, label: "Put the constant back", keys: "escape" },
]

var listener = shortcuts.Listener()

pub fn run_outside_fields(event: KeyEvent) {
  if event.in_text_field { return }
  if @listener.press(event, commands) is some(id) { run(id) }
}

// The editor's own Undo only knows what was typed, so its keys go to the page's. It keeps Escape,
// which is how Tab is freed to move the focus.
pub fn run_in_editor(event: KeyEvent) {
  if not event.in_text_field { return }
  pressed = shortcuts.keys_of(event) else return
  command = commands.first_where(it => it.keys == pressed and it.id is :undo | :redo) else return
  run(command.id)
  event.prevent_default()
}

fn run(shortcut: Shortcut) {
  match shortcut {
    :undo => pad.step_back()
    :redo => pad.step_forward()
    :put_back => scrub.put_back()
  }
}

// With Alt, Ctrl or Meta, an arrow is a shortcut such as Back, and mustn't change a constant.
pub fn is_shortcut_arrow(event: KeyEvent) -> Bool {
  event.key.starts_with("Arrow") and (event.alt or event.ctrl or event.meta)
}
