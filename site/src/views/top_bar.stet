import icons { Icon }

import ../rules/quality
import ../state/pad
import ./change { Change }

const quality_tip =
  "How close each search's top five are to the best order that its grades allow, from 0 to 1."

pub view TopBar() {
  <header>
    <h1><Icon name={icons.list_ordered}/>"Ranking Formula Workpad"</h1>
    <p class="overall" data-tip={quality_tip}>
      <span class="muted">"Quality (mean NDCG@{quality.depth})"</span>
      <b class="mean">"{pad.report.mean}"</b>
      <span class="against">
        if pad.is_at_baseline {
          <span class="muted">"at baseline"</span>
        } else {
          <Change by={pad.report.mean - pad.baseline_report.mean}/>
          <span class="muted">" on baseline"</span>
        }
      </span>
    </p>
    <div class="row">
      <button
        class="small"
        disabled={pad.is_at_baseline or pad.editor.mistake is not none}
        data-tip="Measure later changes against this formula"
        on.click={pad.pin_baseline()}
      >
        <Icon name={icons.pin}/>"Pin as baseline"
      </button>
      <button
        class="small ghost"
        disabled={pad.editor.text == pad.baseline.text}
        on.click={pad.replace_text(pad.baseline.text)}
      >
        "Back to baseline"
      </button>
    </div>
  </header>
}
