// Proves that Go to best can't see a held-out grade.
import ../dataset { Dataset }
import ../dial { Dial, last_stop }
import ../quality { Report }
import ./in_reports { are_judged_alike, is_regraded, reports_agree }

pub proof fn go_to_best_ignores_held_out_grades(dial: Dial, a: Dataset, b: Dataset) {
  require is_regraded(a, b)
  claim if dial.sweep(a) returns one and dial.sweep(b) returns other {
    dial.best_stop(one) == dial.best_stop(other)
  }

  if dial.sweep(a) returns one and dial.sweep(b) returns other {
    prove every stop in 0..=last_stop { are_judged_alike(one[stop], other[stop]) } by {
      reports_agree(dial.formula_at(stop, a.features), a, b)
    }

    same_choice(dial, one, other)
  }
}

// Each one's best stop is open to the other, which would have taken it if it were better.
proof fn same_choice(dial: Dial, one: [Report], other: [Report]) {
  require one.size == other.size == last_stop + 1
  require one.all(it => it.set_aside.size == one[0].set_aside.size)
  require other.all(it => it.set_aside.size == other[0].set_aside.size)
  require every stop in 0..=last_stop { are_judged_alike(one[stop], other[stop]) }
  claim dial.best_stop(one) == dial.best_stop(other)

  (first, second) = (dial.best_stop(one), dial.best_stop(other))
  prove other[first].keeps_scores_of(other[dial.start])
  prove one[second].keeps_scores_of(one[dial.start])
}
