// Asks which one feature holds a result back most. This explains a gap even where the formula is a
// single product, and has no terms to compare.
import ./formula { Formula }
import ./number { Number }
import ./outcomes { Features }
import ./score { Breakdown }

// What the trailing result would score with the leader's value for one feature, or its lack of one.
pub data Loan { feature: Text, total: Number }

// Returns none if no single feature would raise its score.
pub fn best_loan(formula: Formula, trailing: Features, leading: Features) -> Loan? {
  // It would really score that, which is more than it does now.
  claim if result is some(loan) {
    total_for(formula, borrow(trailing, loan.feature, leading)) == loan.total
      and total_for(formula, trailing) is some(own)
      and own < loan.total
  }

  // No other feature would do better, whichever of the two results has it.
  claim if total_for(formula, trailing) is some(own) {
    every feature: Text {
      if total_for(formula, borrow(trailing, feature, leading)) is some(total) {
        total <= (result?.total else own)
      }
    }
  }

  var best: Loan? = none, best_total = try total_for(formula, trailing)
  names = leading.keys() + trailing.keys().filter(it => not leading.has(it))
  for at, feature in names {
    invariant total_for(formula, trailing) is some(own) and best_total == (best?.total else own)
    invariant every tried in names[..at] {
      if total_for(formula, borrow(trailing, tried, leading)) is some(total) { total <= best_total }
    }

    borrowed = borrow(trailing, feature, leading)
    if total_for(formula, borrowed) is some(total) and total > best_total {
      best = Loan { feature, total }
      best_total = total
    }
  }

  // A feature that neither result has changes nothing.
  prove every name: Text {
    names.has(name) or identical(borrow(trailing, name, leading), trailing)
  }

  best
}

fn borrow(features: Features, name: Str, lender: Features) -> Features {
  // That feature is as the lender has it, even if it's missing, and the rest are unchanged.
  claim every other: Text {
    result.get(other) == (if other == name { lender.get(other) } else { features.get(other) })
  }

  var changed = copy features
  match lender.get(name) {
    some(value) => changed[name] = value
    none => _ = changed.swap_remove(name)
  }

  changed
}

fn total_for(formula: Formula, features: Features) -> Number? {
  // The claims above call this, so it needs one of its own.
  claim match Breakdown(formula, features).verdict {
    :scored(it) => result == it.total
    :set_aside(_, _) => result is none
  }

  Breakdown(formula, features).score()?.total
}
