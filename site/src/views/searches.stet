import widgets/tabs

import ../state/focus
import ../state/pad
import ./change { Change }
import ./data_sheet { DataSheet }
import ./holding_out { HeldOutMark, HoldingOut }
import ./results { Results }

pub view Searches() {
  live indexes = List<Size>.filled_by(pad.data.searches.size, i => i)

  // Setting a bad result aside can raise the quality, so this is shown beside it.
  live set_aside = pad.report.set_aside.sum(rows => rows.size)

  <div class="toolbar">
    <h2 class="caption">"Quality by search"</h2>
    if @set_aside > 0 {
      <small class="loss unscored">"{@set_aside} of {pad.data.result_count()} set aside"</small>
    }
    <DataSheet/>
  </div>
  <section class="searches">
    <tabs.Tabs
      id="searches"
      aria-label="Searches"
      items={@indexes}
      selected={focus.search_index}
      on.select={focus.open_search(value)}
    >
      view label(index) {
        <span class="query">{pad.data.searches[index].query}</span>
        if pad.data.searches[index].role == :held_out { <HeldOutMark/> }
        <span class="figures">
          <b class="quality">"{pad.report.searches[index]}"</b>
          if not pad.is_at_baseline and pad.baseline_report is some(pinned) {
            <Change by={pad.report.searches[index] - pinned.searches[index]}/>
          }
        </span>
      }
    </tabs.Tabs>
    <HoldingOut/>
    <tabs.Panel id="searches"><Results key={focus.search_index}/></tabs.Panel>
  </section>
}
