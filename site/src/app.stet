import extra/panes { Pane, Panes }
import widgets/tooltips

import ./views/editor { Editor }
import ./views/ledger { Ledger }
import ./views/searches { Searches }
import ./views/top_bar { TopBar }

const layout = [
  Pane { label: "Formula pane", least: 380 },
  Pane { label: "Results pane", least: 440 },
]

view Page() {
  <div class="workpad">
    <TopBar/>
    <main>
      <Panes panes={layout}>
        view pane(index) {
          if index == 0 { <FormulaSide/> } else { <ResultsSide/> }
        }
      </Panes>
    </main>
    <tooltips.Tooltips/>
  </div>
}

view FormulaSide() {
  <div class="formula-side"><Editor/><Ledger/></div>
}

view ResultsSide() {
  <div class="results-side"><Searches/></div>
}
