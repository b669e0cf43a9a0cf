import icons { Icon }

import ../rules/quality
import ../state/pad

const quality_tip =
  "How close each search's top five are to the best order that its grades allow, from 0 to 1."

pub view TopBar() {
  <header>
    <h1><Icon name={icons.list_ordered}/>"Ranking Formula Workpad"</h1>
    <p class="overall" data-tip={quality_tip}>
      <span class="muted">"Quality (mean NDCG@{quality.depth})"</span>
      <b class="mean">"{pad.report.mean}"</b>
    </p>
  </header>
}
