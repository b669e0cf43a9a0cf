// The words for a mean, wherever one is shown.
import ../rules/dataset { Role }
import ../rules/tally { Tally }
import ../state/pad

pub fn name_of(role: Role) -> Str {
  match role {
    :tuning => if pad.held_out.is_empty() { "Mean" } else { "Tuning mean" }
    :held_out => "Held-out mean"
  }
}

pub view Counts(tally: Tally) {
  <span class="counts muted">"{tally.gain} gain, {tally.suffer} suffer, {tally.same} same"</span>
}
