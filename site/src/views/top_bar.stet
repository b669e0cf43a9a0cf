import icons { Icon }

import ../rules/quality
import ../state/pad
import ./change { Change }

const quality_tip =
  "How close each search's top five are to the best order that its grades allow, from 0 to 1. "
    + "Each place in a tie earns the mean gain of all the results in that tie, even those below fifth."

pub view TopBar() {
  <header>
    <h1><Icon name={icons.list_ordered}/>"Ranking Formula Workpad"</h1>
    <p class="overall" tabindex="0" data-tip={quality_tip}>
      <span class="muted">"Quality (mean NDCG@{quality.depth})"</span>
      <b class="mean">"{pad.report.tuning_mean}"</b>
      <span class="against">
        if pad.is_at_baseline {
          <span class="muted">"at baseline"</span>
        } else if pad.baseline_report is some(pinned) {
          <Change by={pad.report.tuning_mean - pinned.tuning_mean}/>
          <span class="muted">" on baseline"</span>
        } else if pad.baseline_has_mistake {
          <span class="muted">"baseline has a mistake"</span>
        } else {
          <span class="muted">"baseline doesn't fit this data"</span>
        }
      </span>
    </p>
    <div class="row">
      <button
        class="small"
        disabled={pad.is_at_baseline or pad.editor.mistake is not none}
        data-tip="Measure later changes against this formula"
        on.click={pad.pin_baseline()}
      >
        <Icon name={icons.pin}/>"Pin as baseline"
      </button>
      <button
        class="small ghost"
        disabled={not pad.can_return_to_baseline}
        on.click={pad.return_to_baseline()}
      >
        "Back to baseline"
      </button>
    </div>
  </header>
}
