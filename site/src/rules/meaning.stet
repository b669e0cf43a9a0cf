// How the value above a part has to follow from the values under it. This calls none of the code in
// outcomes.stet, so that a slip there can't change it too. Don't merge the two. What the operators
// answer is stated in arithmetic.stet.
import ./formula { Formula, Step }
import ./operators { Answer }
import ./outcomes { Fault, Features, Outcome }

// Each outcome follows from the result's features and from the outcomes of the part's own inputs.
pub spec fn is_worked_out(formula: Formula, features: Features, worked: [Outcome]) -> Bool {
  worked.size == formula.parts.size and every i in 0..worked.size {
    worked[i] == meaning_of(formula.parts[i].step, i, worked, features)
  }
}

pub spec fn meaning_of(step: Step, part: Size, worked: [Outcome], features: Features) -> Outcome {
  match step {
    :constant(value) => :value(value)
    :feature(name) if features.get(name) is some(value) => :value(value)
    :feature(name) => :failed(Fault { part, reason: :missing(name) })
    :has(name) => if features.get(name) is none { :value(0) } else { :value(1) }

    // An operator needs all of its inputs. If two fail, it passes on bad arithmetic first.
    :unary(operator, a) if worked[a] is :value(x) => answered_at(part, operator.apply(x))
    :unary(_, a) => worked[a]
    :binary(operator, a, b) if worked[a] is :value(x) and worked[b] is :value(y) =>
      answered_at(part, operator.apply(x, y))
    :binary(_, a, _) if is_bad_arithmetic(worked[a]) => worked[a]
    :binary(_, _, b) if is_bad_arithmetic(worked[b]) => worked[b]
    :binary(_, a, b) => if lacks_a_feature(worked[a]) { worked[a] } else { worked[b] }

    // A stand-in is taken just as it is, even if it has failed too.
    :fallback(preferred, stand_in) if lacks_a_feature(worked[preferred]) => worked[stand_in]
    :fallback(preferred, _) => worked[preferred]

    // The left side is always needed, and the right only if the left doesn't settle it.
    :both(a, _) | :either(a, _) if worked[a] is :failed(_) => worked[a]
    :both(a, _) if worked[a] == :value(0) => :value(0)
    :either(a, _) if worked[a] != :value(0) => :value(1)
    :both(_, b) | :either(_, b) if worked[b] is :failed(_) => worked[b]
    :both(_, b) | :either(_, b) => if worked[b] == :value(0) { :value(0) } else { :value(1) }

    :choice(condition, _, _) if worked[condition] is :failed(_) => worked[condition]
    :choice(condition, _, if_false) if worked[condition] == :value(0) => worked[if_false]
    :choice(_, if_true, _) => worked[if_true]
  }
}

pub proof fn only_inputs_matter(
  step: Step,
  part: Size,
  one: [Outcome],
  other: [Outcome],
  features: Features,
) {
  require every input in step.inputs() {
    input < one.size and input < other.size and one[input] == other[input]
  }

  claim meaning_of(step, part, one, features) == meaning_of(step, part, other, features)
}

pub spec fn lacks_a_feature(outcome: Outcome) -> Bool {
  outcome is :failed(fault) and fault.reason is :missing(_)
}

pub spec fn is_bad_arithmetic(outcome: Outcome) -> Bool {
  outcome is :failed(fault) and fault.reason is not :missing(_)
}

spec fn answered_at(part: Size, answer: Answer) -> Outcome {
  match answer {
    :value(value) => :value(value)
    :tiny => :value(0)
    :undefined(reason) => :failed(Fault { part, reason })
  }
}
