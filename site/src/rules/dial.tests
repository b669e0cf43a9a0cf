import ./fixtures { data_of, formula_of }
import ./dataset { Grade }
import ./holdout
import ./model
import ./score { Breakdown }
import ./tokens

fn first_dial(text: Str) -> Dial {
  for_part(formula_of(text), 0) else panic("it begins with a number")
}

expect [reach(0), reach(0.0001), reach(0.6), reach(1), reach(90)] == [1, 0.01, 2, 5, 200]
expect for_part(formula_of("x"), 0) is none

// If this were read as "then .5", scrubbing it would run a word and a number together.
expect formula_of("if x then.5 else 0") fails tokens.Mistake { .. }

test "only the one constant is rewritten" {
  dial = first_dial("# é 1.50\n1.50*x + 1.50")
  expect dial.text_at(dial.start + 1) == "# é 1.50\n1.55*x + 1.50"
  expect dial.text_at(dial.start) == "# é 1.50\n1.50*x + 1.50"
}

test "a constant that comes back to an earlier value is spelled as it was then" {
  dial = first_dial("2 * x").spelled_as_in(formula_of("1.50 * x"))
  expect dial.text_at(30) == "1.50 * x" and dial.text_at(32) == "1.6 * x"
}

test "the stops rise, include the written value, and can all be read back" (value: Value) {
  written = Number(value).abs()
  dial = first_dial(number.plain(written))
  expect dial.value_at(dial.start) == written
  for stop in 1..=last_stop {
    expect dial.value_at(stop - 1) < dial.value_at(stop)
    expect first_dial(dial.text_at(stop)).written == dial.value_at(stop)
  }
}

test "a sweep finds where one search gains and another suffers" {
  data = data_of(["up,0,0,2", "up,3,1,0", "down,3,0,4", "down,0,1,0"])
  dial = first_dial("1 * x + y")
  reports = dial.sweep(data)
  expect reports[39].searches == [0.631, 1]
  expect reports[40].searches == [0.815, 1]  // The two results of "up" tie.
  expect reports[41].searches == [1, 1]
  expect reports[81].searches == [1, 0.631]
  expect dial.value_at(dial.best_stop(reports)) == 2.05

  best_already = first_dial("3 * x + y")
  expect best_already.best_stop(best_already.sweep(data)) == best_already.start
}

test "the best stop is found wherever it is" {
  dial = first_dial("1 * x")
  best = each(0..=last_stop)
  reports = List.filled_by(last_stop + 1, stop => Report {
    searches: [],
    tuning_mean: if stop == best { 0.501 } else { 0.5 },
    held_out_mean: if stop == best { 0 } else { 1 },
    set_aside: [],
  })

  expect dial.best_stop(reports) == best
}

test "in any formula, scrubbing a constant changes that part alone" (seed: Int, stop: Stop) {
  before = formula_of(model.text_of(model.random_terms(seed)))
  for part in 0..before.parts.size {
    dial = for_part(before, part) else continue
    var expected = before.parts.map(it => it.step)
    expected[part] = :constant(dial.value_at(stop))
    expect formula_of(dial.text_at(stop)).parts.map(it => it.step) == expected
  }
}

// In each of these, the constants decide which results have a score.
table Fragile | text: Str {
  root        | "y + 0 * sqrt(x - 1)"
  logarithm   | "y - log(2 - x)"
  divisor     | "y + 0 / (x - 2)"
  branch      | "if x > 1 then y else x"
  overflow    | "y - x ^ 20"
}

type Small = Int where 0 <= it <= 3
data Line { is_tea: Bool, grade: Grade, x: Small, y: Small? }
type Lines = List<Line> where 2 <= it.size <= 8

fn loses_a_score(before: Formula, after: Formula, data: Dataset) -> Bool {
  data.searches.flat_map(search => search.results).any(it => {
    Breakdown(before, it.features).score() is not none
      and Breakdown(after, it.features).score() is none
  })
}

test "the best stop costs no result its score, and no such stop is better" (
  fragile: Fragile,
  lines: Lines,
  is_tea_held_out: Bool,
) {
  rows = lines.map(it => "{it.is_tea},{it.grade},{it.x},{it.y.map(y => "{y}") else ""}")
  data = holdout.apply(data_of(rows), if is_tea_held_out { ["true"] } else { [] })
  before = formula_of(fragile.text)
  for part in 0..before.parts.size {
    dial = for_part(before, part) else continue
    formulas = List.filled_by(last_stop + 1, stop => formula_of(dial.text_at(stop)))
    harmless = List
      .filled_by(last_stop + 1, stop => stop)
      .filter(stop => not loses_a_score(before, formulas[stop], data))

    best = dial.best_stop(dial.sweep(data))
    expect not loses_a_score(before, formulas[best], data)
    expect Report(formulas[best], data.searches).tuning_mean
      >= Report(before, data.searches).tuning_mean
    expect best == harmless.min_by(
      stop => (-Report(formulas[stop], data.searches).tuning_mean, (stop - dial.start).abs())
    )
  }
}
