import extra/panes { Pane, Panes }
import widgets/shortcuts { Command }
import widgets/tooltips

import ./state/pad
import ./state/scrub
import ./views/editor { Editor }
import ./views/ledger { Ledger }
import ./views/searches { Searches }
import ./views/toolbar { Toolbar }
import ./views/top_bar { TopBar }
import ./views/tune_all { TuneAll }
import ./views/tuner { Tuner }

const layout = [
  Pane { label: "Formula pane", least: 380 },
  Pane { label: "Results pane", least: 440 },
]

type Shortcut = undo | redo | put_back

const commands = [
  Command { id: Shortcut.undo, label: "Undo", keys: "mod+z" },
  Command { id: Shortcut.redo, label: "Redo", keys: "mod+shift+z" },
  Command { id: Shortcut.redo, label: "Redo", keys: "mod+y" },
  Command { id: Shortcut.put_back, label: "Put the constant back", keys: "escape" },
]

fn run(shortcut: Shortcut) {
  match shortcut {
    :undo => pad.step_back()
    :redo => pad.step_forward()
    :put_back => scrub.put_back()
  }
}

const too_narrow_for_panes = "(max-width: 900px)"

var is_narrow = Window.matches_media(too_narrow_for_panes)

task follow_window_width {
  loop {
    await Window.wait_for(["resize"])
    @is_narrow = Window.matches_media(too_narrow_for_panes)
  }
}

view Page() {
  var listener = shortcuts.Listener()

  // In the editor, Escape is how Tab is freed to move the focus.
  fn press(event: KeyEvent) {
    if event.in_text_field { return }
    if @listener.press(event, commands) is some(id) { run(id) }
  }

  <div class="workpad" on.keydown={press(event)}>
    <TopBar/>
    if @is_narrow { <OneColumn/> } else { <SideBySide/> }
    <tooltips.Tooltips/>
  </div>
}

view SideBySide() {
  <main>
    <Panes panes={layout}>
      view pane(index) {
        if index == 0 {
          <div class="column"><Toolbar/><Editor/><Ledger/></div>
        } else {
          <div class="column desk"><Searches/><Tuner/><TuneAll/></div>
        }
      }
    </Panes>
  </main>
}

view OneColumn() {
  <main><div class="column"><Toolbar/><Editor/><Searches/><Ledger/><Tuner/><TuneAll/></div></main>
}
