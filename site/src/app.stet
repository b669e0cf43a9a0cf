import extra/panes { Pane, Panes }
import widgets/shortcuts { Command }
import widgets/tooltips

import ./state/pad
import ./state/scrub
import ./views/data_sheet { DataSheet }
import ./views/editor { Editor }
import ./views/ledger { Ledger }
import ./views/searches { Searches }
import ./views/toolbar { Toolbar }
import ./views/top_bar { TopBar }
import ./views/tuner { Tuner }

const layout = [
  Pane { label: "Formula pane", least: 380 },
  Pane { label: "Results pane", least: 440 },
]

type Shortcut = undo | redo | put_back

const commands = [
  Command { id: Shortcut.undo, label: "Undo", keys: "mod+z" },
  Command { id: Shortcut.redo, label: "Redo", keys: "mod+shift+z" },
  Command { id: Shortcut.put_back, label: "Put the constant back", keys: "escape" },
]

fn run(shortcut: Shortcut) {
  match shortcut {
    :undo => pad.step_back()
    :redo => pad.step_forward()
    :put_back => scrub.put_back()
  }
}

view Page() {
  var listener = shortcuts.Listener()

  <div class="workpad" on.keydown={if @listener.press(event, commands) is some(id) { run(id) }}>
    <TopBar/>
    <main>
      <Panes panes={layout}>
        view pane(index) {
          if index == 0 { <FormulaSide/> } else { <ResultsSide/> }
        }
      </Panes>
    </main>
    <tooltips.Tooltips/>
  </div>
}

view FormulaSide() {
  <div class="formula-side"><Toolbar/><Editor/><Ledger/></div>
}

view ResultsSide() {
  <div class="results-side">
    <div class="toolbar">
      <h2 class="caption">"Searches, and the quality of each"</h2><DataSheet/>
    </div>
    <Searches/>
    <Tuner/>
  </div>
}
