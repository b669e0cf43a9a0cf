// Finds the values that aren't zero, but round to 0. They count as 0, so nothing here changes a
// score.
import ./dataset { Result, Search }
import ./formula { Formula, Step }
import ./outcomes { Outcome }
import ./score { Breakdown }

// Says of each part whether its own answer, or its cell, is tiny. A part that only passes on a 0
// from its inputs isn't.
pub fn tiny_parts(formula: Formula, found: Result, worked: [Outcome]) -> List<Bool> {
  List.filled_by(
    worked.size,
    i => worked[i] == :value(0) and is_tiny(formula.parts[i].step, found, worked),
  )
}

fn is_tiny(step: Step, found: Result, worked: [Outcome]) -> Bool {
  match step {
    :feature(name) => found.tiny_features.has(name)
    :unary(operator, a) => worked[a] is :value(x) and operator.apply(x) == :tiny
    :binary(operator, a, b) =>
      worked[a] is :value(x) and worked[b] is :value(y) and operator.apply(x, y) == :tiny
    :constant(_) | :has(_) | :fallback(_, _) | :both(_, _) | :either(_, _) | :choice(_, _, _) =>
      false
  }
}

// For each term, how many results have a score, and a tiny part in that term that's in use.
pub fn count_by_term(formula: Formula, searches: [Search]) -> List<Int> {
  var counts = List.filled(formula.terms.size, 0)
  for search in searches {
    for found in search.results {
      for term in terms_with_tiny_parts(formula, found) { counts[term] += 1 }
    }
  }

  counts
}

fn terms_with_tiny_parts(formula: Formula, found: Result) -> Set<Size> {
  var terms = Set<Size>()
  breakdown = Breakdown(formula, found.features)
  tiny = tiny_parts(formula, found, breakdown.outcomes)
  if breakdown.score() is none or not tiny.has(true) { return terms }

  for part, is_used in outcomes.parts_in_use(formula, breakdown.outcomes) {
    if is_used and tiny[part] { terms.add(formula.term_of(part)) }
  }

  terms
}
