// Finds the values that aren't zero, but round to 0. They count as 0, so nothing here changes a
// score.
import ./dataset { Result }
import ./formula { Formula, Step }
import ./outcomes { Outcome }

// Says of each part whether its own answer, or its cell, is tiny. A part that only passes on a 0
// from its inputs isn't.
pub fn tiny_parts(formula: Formula, found: Result, worked: [Outcome]) -> List<Bool> {
  List.filled_by(
    worked.size,
    i => worked[i] == :value(0) and is_tiny(formula.parts[i].step, found, worked),
  )
}

fn is_tiny(step: Step, found: Result, worked: [Outcome]) -> Bool {
  match step {
    :feature(name) => found.tiny_features.has(name)
    :unary(operator, a) => worked[a] is :value(x) and operator.apply(x) == :tiny
    :binary(operator, a, b) =>
      worked[a] is :value(x) and worked[b] is :value(y) and operator.apply(x, y) == :tiny
    :constant(_) | :has(_) | :fallback(_, _) | :both(_, _) | :either(_, _) | :choice(_, _, _) =>
      false
  }
}
