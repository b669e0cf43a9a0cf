// Held-out searches are only a check if tuning can't see their grades. This folder proves that it
// can't, by comparing two sets of data that differ in nothing else. The first step, here, is that
// they agree in all that tuning reads of a report.
import ../dataset { Dataset }
import ../formula { Formula }
import ../quality { Report, total_of }

// A held-out search's results have the same features in both, and may have any grades.
pub spec fn is_regraded(a: Dataset, b: Dataset) -> Bool {
  a.features == b.features
    and a.searches.size == b.searches.size
    and every i in 0..a.searches.size {
      (one, other) = (a.searches[i], b.searches[i])
      one.role == other.role
        and one.results.size == other.results.size
        and (one.role == :held_out or identical(one, other))
        and every row in 0..one.results.size {
          identical(one.results[row].features, other.results[row].features)
        }
    }
}

// This is all that Go to best and rounding read.
pub spec fn are_judged_alike(one: Report, other: Report) -> Bool {
  one.tuning_mean == other.tuning_mean
    and one.set_aside.size == other.set_aside.size
    and every i in 0..one.set_aside.size {
      (every row in one.set_aside[i] { other.set_aside[i].has(row) })
        and every row in other.set_aside[i] { one.set_aside[i].has(row) }
    }
}

pub proof fn reports_agree(formula: Formula, a: Dataset, b: Dataset) {
  require is_regraded(a, b)
  claim if Report(formula, a.searches) returns one and Report(formula, b.searches) returns other {
    are_judged_alike(one, other)
  }

  if Report(formula, a.searches) returns one and Report(formula, b.searches) returns other {
    prove every i in 0..a.searches.size {
      if a.searches[i].role == :tuning { one.searches[i] == other.searches[i] }
    }

    prove a.searches.count(it => it.role == :tuning) == b.searches.count(it => it.role == :tuning)
    prove total_of(one.searches, a.searches, :tuning)
      == total_of(other.searches, b.searches, :tuning)
    prove one.tuning_mean == other.tuning_mean
  }
}
