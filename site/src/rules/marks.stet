// The page marks the parts that failed, and strikes out those that weren't needed. These prove that
// the marks don't mislead.
import ./formula { Formula, Step }
import ./meaning { is_worked_out, lacks_a_feature, meaning_of }
import ./outcomes { Fault, Features, Outcome, inputs_in_use, is_traced }

// A failure points at a part that failed for that very reason. If it says that a feature is
// missing, that part is the feature, and the result does lack it.
pub proof fn failures_are_real(
  formula: Formula,
  features: Features,
  worked: [Outcome],
  part: Size,
) {
  require is_worked_out(formula, features, worked), part < worked.size
  claim if worked[part] is :failed(fault) {
    is_within(formula, fault.part, part) and began_there(fault, formula, features, worked)
  }

  decreases part

  prove every input in formula.parts[part].step.inputs() {
    if worked[input] is :failed(fault) {
      is_within(formula, fault.part, input) and began_there(fault, formula, features, worked)
    }
  } by {
    failures_are_real(formula, features, worked, input)
  }
}

spec fn began_there(fault: Fault, formula: Formula, features: Features, worked: [Outcome]) -> Bool {
  step = formula.parts.get(fault.part)?.step else return false
  worked.get(fault.part) == Outcome.failed(fault) and match fault.reason {
    :missing(name) => step == :feature(name) and not features.has(name)
    else => every input in step.inputs() { worked.get(input) is some(:value(_)) }
  }
}

spec fn is_within(formula: Formula, inner: Size, outer: Size) -> Bool {
  require outer < formula.parts.size
  decreases outer

  inner == outer
    or any input in formula.parts[outer].step.inputs() { is_within(formula, inner, input) }
}

// A part would come out the same whatever its struck-out inputs were.
pub proof fn struck_out_values_have_no_effect(
  formula: Formula,
  features: Features,
  worked: [Outcome],
  in_use: [Bool],
  other: [Outcome],
  part: Size,
) {
  require is_worked_out(formula, features, worked), is_traced(formula, worked, in_use)
  require other.size == worked.size, part < worked.size, in_use[part]
  require every i in 0..worked.size {
    if in_use[i] { other[i] == worked[i] }
  }

  claim worked[part] == meaning_of(formula.parts[part].step, part, other, features)
}

// In a result that has a score, the only failure that isn't struck out is a missing feature on the
// left of a `??`. So bad arithmetic is never hidden, and a fallback in one place covers no other.
pub proof fn only_a_fallback_hides_a_failure(
  formula: Formula,
  features: Features,
  worked: [Outcome],
  in_use: [Bool],
  part: Size,
) {
  require is_worked_out(formula, features, worked), is_traced(formula, worked, in_use)
  require every term in formula.terms { worked[term.part] is :value(_) }
  require part < worked.size, in_use[part], worked[part] is :failed(_)
  claim lacks_a_feature(worked[part]) and is_left_of_a_fallback(formula, part)
  decreases worked.size - part

  prove every user in part + 1..worked.size {
    if in_use[user] and inputs_in_use(formula.parts[user].step, worked).has(part) {
      lacks_a_feature(worked[part]) and is_left_of_a_fallback(formula, part)
    }
  } by {
    if worked[user] is :failed(_) {
      only_a_fallback_hides_a_failure(formula, features, worked, in_use, user)
    }
  }
}

spec fn is_left_of_a_fallback(formula: Formula, part: Size) -> Bool {
  decreases formula.parts.size - part

  any user in part + 1..formula.parts.size {
    (formula.parts[user].step is :fallback(preferred, _) and preferred == part)
      or (formula.parts[user].step.inputs().has(part) and is_left_of_a_fallback(formula, user))
  }
}
