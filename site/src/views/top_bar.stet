import icons { Icon }

import ../rules/dataset { Role }
import ../rules/quality { Report }
import ../rules/tally { Tally }
import ../state/focus
import ../state/pad
import ./change { Change }
import ./means { Counts }

const quality_tip =
  "How close each search's top five are to the best order that its grades allow, from 0 to 1. "
    + "Each place in a tie earns the mean gain of all the results in that tie, even those below fifth."

pub view TopBar() {
  <header>
    <h1><Icon name={icons.list_ordered}/>"Ranking Formula Workpad"</h1>
    for role in pad.roles { <Mean role={role}/> }
    <div class="row">
      <button
        class="small"
        disabled={pad.is_at_baseline or pad.has_mistake}
        data-tip="Measure later changes against this formula"
        on.click={pad.pin_baseline()}
      >
        <Icon name={icons.pin}/>"Pin as baseline"
      </button>
      <button
        class="small ghost"
        disabled={not pad.can_return_to_baseline}
        on.click={pad.return_to_baseline()}
      >
        "Back to baseline"
      </button>
    </div>
  </header>
}

view Mean(role: Role) {
  live pinned: Report? = if pad.is_at_baseline { none } else { pad.baseline_report }

  <div class="summary" class.alone={pad.held_out.is_empty()}>
    <p class="overall" tabindex="0" data-tip={quality_tip}>
      <span class="muted">
        if pad.held_out.is_empty() {
          "Quality (mean NDCG@{quality.depth})"
        } else {
          {means.name_of(role)}
        }
      </span>
      <b class="mean">"{pad.report.mean(role)}"</b>
      <span class="against">
        if pad.is_at_baseline {
          <span class="muted">"at baseline"</span>
        } else if @pinned is some(pinned) {
          <Change by={pad.report.mean(role) - pinned.mean(role)}/>
          <span class="muted">" on baseline"</span>
        } else if pad.baseline_has_mistake {
          <span class="muted">"baseline has a mistake"</span>
        } else {
          <span class="muted">"baseline doesn't fit this data"</span>
        }
      </span>
    </p>
    <p class="tally">
      if @pinned is some(pinned) {
        counted = Tally(pinned, pad.report, pad.data.searches, role)
        <Counts tally={counted}/>
        if counted.worst is some(index) { <Worst index={index}/> }
      } else {
        size = pad.data.searches.count(search => search.role == role)
        <span class="muted">"over {size.with_noun("search", "searches")}"</span>
      }
    </p>
  </div>
}

view Worst(index: Size) {
  // On a phone, or among many searches, its tab may be out of sight.
  fn open() {
    focus.open_search(index)
    Window.focus_match(".searches [role=tab]", index)
  }

  <span class="muted">"· Suffers most:"</span>
  <button class="link worst" on.click={open()}>{pad.data.searches[index].query}</button>
}
