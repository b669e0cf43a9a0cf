// The harm that a missing feature could do is a score that rests on a value nobody supplied. This
// proves that it can't happen, without saying how missing features are handled.
import ./formula { Formula }
import ./meaning { is_worked_out }
import ./outcomes { Features, Outcome }
import ./score { Breakdown }

// Whether the formula has no `??` and no `has`, which are its ways to speak of a missing feature.
spec fn is_silent_on_missing(formula: Formula) -> Bool {
  every part in formula.parts { part.step is not :has(_) | :fallback(_, _) }
}

spec fn fills_in(filled: Features, known: Features) -> Bool {
  every name, value in known { filled.get(name) == value }
}

// If such a formula scores a result, the score would be the same whatever its missing features
// turned out to be. Code that put zero, or any other number, in their place would break this.
pub proof fn score_assumes_nothing(formula: Formula, known: Features, filled: Features) {
  require is_silent_on_missing(formula), fills_in(filled, known)
  claim if Breakdown(formula, known).verdict is :scored(score) {
    Breakdown(formula, filled).verdict == :scored(score)
  }

  (partial, full) = (Breakdown(formula, known), Breakdown(formula, filled))
  values_assume_nothing(formula, known, filled, partial.outcomes, full.outcomes, formula.parts.size)
}

proof fn values_assume_nothing(
  formula: Formula,
  known: Features,
  filled: Features,
  partial: [Outcome],
  full: [Outcome],
  count: Size,
) {
  require is_silent_on_missing(formula), fills_in(filled, known), count <= formula.parts.size
  require is_worked_out(formula, known, partial), is_worked_out(formula, filled, full)
  claim every i in 0..count {
    if partial[i] is :value(_) { full[i] == partial[i] }
  }

  if count > 0 {
    values_assume_nothing(formula, known, filled, partial, full, count - 1)
  }
}
