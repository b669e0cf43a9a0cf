// Works out the value of every part of a formula for one result.
import ./formula { Formula, Step }
import ./meaning { is_worked_out, meaning_of, only_inputs_matter }
import ./number { Value }
import ./operators { Answer, Reason, truth }

// A feature that a result lacks has no entry. There's no number that stands for "missing".
pub type Features = Map<Text, Value>

// `part` is where the trouble began. The parts that needed it pass the same fault on.
pub data Fault { part: Size, reason: Reason }

pub type Outcome = value(Value) | failed(Fault)

// Both branches of a condition are worked out, and the one that isn't taken is then ignored.
pub fn work_out(formula: Formula, features: Features) -> List<Outcome> {
  claim is_worked_out(formula, features, result)

  var outcomes = List<Outcome>()
  for i, part in formula.parts {
    invariant outcomes.size == i and every done in 0..i {
      outcomes[done] == meaning_of(formula.parts[done].step, done, outcomes, features)
    }

    spec before = outcomes
    outcomes.push(outcome_of(part.step, i, outcomes, features))
    prove every done in 0..=i {
      outcomes[done] == meaning_of(formula.parts[done].step, done, outcomes, features)
    } by {
      only_inputs_matter(formula.parts[done].step, done, before, outcomes, features)
    }
  }

  outcomes
}

fn outcome_of(step: Step, part: Size, earlier: [Outcome], features: Features) -> Outcome {
  proved require every input in step.inputs() { input < earlier.size }
  claim result == meaning_of(step, part, earlier, features)

  match step {
    :constant(value) => :value(value)
    :feature(name) => match features.get(name) {
      some(value) => :value(value)
      none => :failed(Fault { part, reason: :missing(name) })
    }
    :has(name) => :value(truth(features.has(name)))
    :unary(operator, a) => match earlier[a] {
      :value(x) => blame(part, operator.apply(x))
      :failed(fault) => :failed(fault)
    }
    :binary(operator, a, b) => match (earlier[a], earlier[b]) {
      (:value(x), :value(y)) => blame(part, operator.apply(x, y))
      // Bad arithmetic outranks a missing feature, or a `??` further out would hide it.
      (_, :failed(fault)) if earlier[a].is_missing() and not earlier[b].is_missing() =>
        :failed(fault)
      (:failed(fault), _) | (_, :failed(fault)) => :failed(fault)
    }
    :fallback(preferred, otherwise) => if earlier[preferred].is_missing() {
      earlier[otherwise]
    } else {
      earlier[preferred]
    }
    :both(a, b) => branch(earlier[a], as_condition(earlier[b]), :value(0))
    :either(a, b) => branch(earlier[a], :value(1), as_condition(earlier[b]))
    :choice(condition, a, b) => branch(earlier[condition], earlier[a], earlier[b])
  }
}

pub fn Outcome.is_missing(self) -> Bool { self is :failed(fault) and fault.reason is :missing(_) }

fn blame(part: Size, answer: Answer) -> Outcome {
  match answer {
    :value(value) => :value(value)
    :tiny => :value(0)
    :undefined(reason) => :failed(Fault { part, reason })
  }
}

fn branch(condition: Outcome, if_true: Outcome, if_false: Outcome) -> Outcome {
  :value(value) = condition else return condition
  if value != 0 { if_true } else { if_false }
}

fn as_condition(outcome: Outcome) -> Outcome { branch(outcome, :value(1), :value(0)) }

// Says of each part whether it was needed. A branch that wasn't taken isn't, and nor is a fallback
// for a feature that was there.
pub fn parts_in_use(formula: Formula, outcomes: [Outcome]) -> List<Bool> {
  require outcomes.size == formula.parts.size
  claim is_traced(formula, outcomes, result)

  var is_used = List.filled(formula.parts.size, false)
  for term in formula.terms { is_used[term.part] = true }

  for i, part in reverse formula.parts {
    // The parts that have been passed have marked all that they need.
    invariant is_traced_from(i, formula, outcomes, is_used)

    if not is_used[i] { continue }
    spec before = is_used
    needed = inputs_in_use(part.step, outcomes)
    for at, input in needed {
      invariant is_used.size == before.size
        and every j in 0..is_used.size { is_used[j] == (before[j] or needed[..at].has(j)) }

      is_used[input] = true
    }

    prove every j in 0..is_used.size { is_used[j] == (before[j] or needed.has(j)) }
  }

  is_used
}

// A part is in use just if it's a term, or a part that's in use needed it.
pub spec fn is_traced(formula: Formula, outcomes: [Outcome], is_used: [Bool]) -> Bool {
  is_traced_from(0, formula, outcomes, is_used)
}

spec fn is_traced_from(
  first: Size,
  formula: Formula,
  outcomes: [Outcome],
  is_used: [Bool],
) -> Bool {
  is_used.size == formula.parts.size == outcomes.size and every part in 0..is_used.size {
    is_used[part]
      == ((any term in formula.terms { term.part == part }) or any user in first..is_used.size {
        is_used[user] and inputs_in_use(formula.parts[user].step, outcomes).has(part)
      })
  }
}

pub fn inputs_in_use(step: Step, outcomes: [Outcome]) -> List<Size> {
  claim every input in result { step.inputs().has(input) }

  match step {
    :fallback(preferred, _) if not outcomes[preferred].is_missing() => [preferred]
    :both(a, _) if as_condition(outcomes[a]) != :value(1) => [a]
    :either(a, _) if outcomes[a] != :value(0) => [a]
    :choice(condition, a, b) => match outcomes[condition] {
      :value(value) => [condition, if value != 0 { a } else { b }]
      :failed(_) => [condition]
    }
    else => step.inputs()
  }
}
