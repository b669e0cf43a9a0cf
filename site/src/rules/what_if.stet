// Asks which one feature holds a result back most. This explains a gap even where the formula is a
// single product, and has no terms to compare.
import ./formula { Formula }
import ./number { Number }
import ./outcomes { Features }
import ./score { Breakdown }

// What the trailing result would score with the leader's value for one feature.
pub data Loan { feature: Text, total: Number }

// Returns none if no single feature would raise its score.
pub fn best_loan(formula: Formula, trailing: Features, leading: Features) -> Loan? {
  var best: Loan? = none, best_total = try total_for(formula, trailing)
  for feature, value in leading {
    var borrowed = copy trailing
    borrowed[feature] = value
    if total_for(formula, borrowed) is some(total) and total > best_total {
      best = Loan { feature, total }
      best_total = total
    }
  }

  best
}

fn total_for(formula: Formula, features: Features) -> Number? {
  Breakdown(formula, features).score()?.total
}
