// The harm that a missing feature could do is a score that rests on a value nobody supplied. This
// proves that it can't happen, without saying how missing features are handled.
import ./formula { Formula }
import ./meaning { is_worked_out }
import ./outcomes { Features, Outcome }
import ./score { Breakdown }

// `filled` has all that's known, and may also have a value for each of `names`.
spec fn fills_in(filled: Features, known: Features, names: [Text]) -> Bool {
  (every name, value in known { filled.get(name) == value })
    and (every name, _ in filled { known.has(name) or names.has(name) })
}

// A formula says what to do without a feature by putting it in a `has`, or on the left of a `??`.
// The right of a `??` doesn't count, so `a ?? b` is silent on b.
spec fn is_silent_on(formula: Formula, names: [Text]) -> Bool {
  every part in formula.parts {
    match part.step {
      :has(name) => not names.has(name)
      :fallback(preferred, _) => not mentions(formula, preferred, names)
      else => true
    }
  }
}

spec fn mentions(formula: Formula, part: Size, names: [Text]) -> Bool {
  require part < formula.parts.size
  decreases part

  step = formula.parts[part].step
  if step is :feature(name) { return names.has(name) }
  any input in step.inputs() { input < part and mentions(formula, input, names) }
}

// A score would be the same whatever the features that the formula is silent on turned out to be.
// Code that put zero, or any other number, in their place would break this.
pub proof fn score_assumes_nothing(
  formula: Formula,
  known: Features,
  filled: Features,
  names: [Text],
) {
  require is_silent_on(formula, names), fills_in(filled, known, names)
  claim if Breakdown(formula, known).verdict is :scored(score) {
    Breakdown(formula, filled).verdict == :scored(score)
  }

  (partial, full) = (Breakdown(formula, known).outcomes, Breakdown(formula, filled).outcomes)
  values_assume_nothing(formula, known, filled, names, partial, full, formula.parts.size)
}

proof fn values_assume_nothing(
  formula: Formula,
  known: Features,
  filled: Features,
  names: [Text],
  partial: [Outcome],
  full: [Outcome],
  count: Size,
) {
  require is_silent_on(formula, names), fills_in(filled, known, names), count <= formula.parts.size
  require is_worked_out(formula, known, partial), is_worked_out(formula, filled, full)
  claim every i in 0..count {
    if partial[i] is :value(_) or not mentions(formula, i, names) { full[i] == partial[i] }
  }

  if count > 0 {
    values_assume_nothing(formula, known, filled, names, partial, full, count - 1)
  }
}
