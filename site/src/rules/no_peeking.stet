// Held-out searches are only a check if tuning can't see their grades. This proves that it can't,
// by comparing two sets of data that differ in nothing else.
import ./dataset { Dataset }
import ./dial { Dial, last_stop }
import ./formula { Formula }
import ./quality { Report, total_of }

// A held-out search's results have the same features in both, and may have any grades.
pub spec fn is_regraded(a: Dataset, b: Dataset) -> Bool {
  a.features == b.features
    and a.searches.size == b.searches.size
    and every i in 0..a.searches.size {
      (one, other) = (a.searches[i], b.searches[i])
      one.role == other.role
        and one.results.size == other.results.size
        and (one.role == :held_out or identical(one, other))
        and every row in 0..one.results.size {
          identical(one.results[row].features, other.results[row].features)
        }
    }
}

pub proof fn go_to_best_ignores_held_out_grades(dial: Dial, a: Dataset, b: Dataset) {
  require is_regraded(a, b)
  claim if dial.sweep(a) returns one and dial.sweep(b) returns other {
    dial.best_stop(one) == dial.best_stop(other)
  }

  if dial.sweep(a) returns one and dial.sweep(b) returns other {
    prove every stop in 0..=last_stop { are_judged_alike(one[stop], other[stop]) } by {
      reports_agree(dial.formula_at(stop, a.features), a, b)
    }

    same_choice(dial, one, other)
  }
}

// Each one's best stop is open to the other, which would have taken it if it were better.
proof fn same_choice(dial: Dial, one: [Report], other: [Report]) {
  require one.size == other.size == last_stop + 1
  require one.all(it => it.set_aside.size == one[0].set_aside.size)
  require other.all(it => it.set_aside.size == other[0].set_aside.size)
  require every stop in 0..=last_stop { are_judged_alike(one[stop], other[stop]) }
  claim dial.best_stop(one) == dial.best_stop(other)

  (first, second) = (dial.best_stop(one), dial.best_stop(other))
  prove other[first].keeps_scores_of(other[dial.start])
  prove one[second].keeps_scores_of(one[dial.start])
}

// This is all that Go to best and rounding read.
pub spec fn are_judged_alike(one: Report, other: Report) -> Bool {
  one.tuning_mean == other.tuning_mean
    and one.set_aside.size == other.set_aside.size
    and every i in 0..one.set_aside.size {
      (every row in one.set_aside[i] { other.set_aside[i].has(row) })
        and every row in other.set_aside[i] { one.set_aside[i].has(row) }
    }
}

pub proof fn reports_agree(formula: Formula, a: Dataset, b: Dataset) {
  require is_regraded(a, b)
  claim if Report(formula, a.searches) returns one and Report(formula, b.searches) returns other {
    are_judged_alike(one, other)
  }

  if Report(formula, a.searches) returns one and Report(formula, b.searches) returns other {
    prove every i in 0..a.searches.size {
      if a.searches[i].role == :tuning { one.searches[i] == other.searches[i] }
    }

    prove a.searches.count(it => it.role == :tuning) == b.searches.count(it => it.role == :tuning)
    prove total_of(one.searches, a.searches, :tuning)
      == total_of(other.searches, b.searches, :tuning)
    prove one.tuning_mean == other.tuning_mean
  }
}
