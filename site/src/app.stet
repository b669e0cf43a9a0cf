import extra/panes { Pane, Panes }
import widgets/tooltips

import ./views/editor { Editor }
import ./views/keys
import ./views/ledger { Ledger }
import ./views/scrub_panel { ScrubPanel }
import ./views/searches { Searches }
import ./views/toolbar { Toolbar }
import ./views/top_bar { TopBar }
import ./views/tune_all { TuneAll }

const layout = [
  Pane { label: "Formula pane", least: 380 },
  Pane { label: "Results pane", least: 440 },
]

const too_narrow_for_panes = "(max-width: 900px)"

var is_narrow = Window.matches_media(too_narrow_for_panes)

task follow_window_width {
  loop {
    await Window.wait_for(["resize"])
    @is_narrow = Window.matches_media(too_narrow_for_panes)
  }
}

view Page() {
  <div class="workpad" on.keydown={keys.run_outside_fields(event)}>
    <TopBar/>
    if @is_narrow { <OneColumn/> } else { <SideBySide/> }
    <tooltips.Tooltips/>
  </div>
}

view SideBySide() {
  <main>
    <Panes panes={layout}>
      view pane(index) {
        if index == 0 {
          <div class="column"><Toolbar/><Editor/><Ledger/></div>
        } else {
          <div class="column desk"><Searches/><ScrubPanel/><TuneAll/></div>
        }
      }
    </Panes>
  </main>
}

view OneColumn() {
  <main>
    <div class="column"><Toolbar/><Editor/><Searches/><Ledger/><ScrubPanel/><TuneAll/></div>
  </main>
}
