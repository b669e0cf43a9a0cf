// Asks which one feature holds a result back most. This explains a gap even where the formula is a
// single product, and has no terms to compare.
import ./formula { Formula }
import ./number { Number, Value }
import ./outcomes { Features }
import ./score { Breakdown }

// What the trailing result would score with the leader's value for one feature.
pub data Loan { feature: Text, total: Number }

// Returns none if no single feature would raise its score.
pub fn best_loan(formula: Formula, trailing: Features, leading: Features) -> Loan? {
  // It would really score that, which is more than it does now.
  claim if result is some(loan) {
    leading.get(loan.feature) is some(value)
      and total_for(formula, with_feature(trailing, loan.feature, value)) == loan.total
      and total_for(formula, trailing) is some(own)
      and own < loan.total
  }

  // No other feature would do better.
  claim if total_for(formula, trailing) is some(own) {
    every feature, value in leading {
      if total_for(formula, with_feature(trailing, feature, value)) is some(total) {
        total <= (result?.total else own)
      }
    }
  }

  var best: Loan? = none, best_total = try total_for(formula, trailing)
  for feature, value in leading {
    invariant total_for(formula, trailing) is some(own) and best_total == (best?.total else own)

    borrowed = with_feature(trailing, feature, value)
    if total_for(formula, borrowed) is some(total) and total > best_total {
      best = Loan { feature, total }
      best_total = total
    }
  }

  best
}

fn with_feature(features: Features, name: Str, value: Value) -> Features {
  var changed = copy features
  changed[name] = value
  changed
}

fn total_for(formula: Formula, features: Features) -> Number? {
  Breakdown(formula, features).score()?.total
}
