import random

import ./dataset { Grade }
import ./examples { data_of, formula_of }
import ./holdout
import ./model
import ./number
import ./parser
import ./recipes
import ./score { Breakdown }

fn finished(formula: Formula, ticked: [Size], data: Dataset) -> Run {
  var run = Run(formula, ticked, data)
  while not run.is_finished() { run = run.after_next_constant() }
  run
}

fn tune_all(text: Str, data: Dataset) -> Run {
  formula = parser.parse(text, data.features)
  finished(formula, formula.constant_parts(), data)
}

fn sample_less_every_third() -> Dataset {
  holdout.apply(dataset.sample(), holdout.every_third(dataset.sample()))
}

test "the starting formula is tuned on four searches, and keeps its comments and spacing" {
  run = tune_all(recipes.starter, sample_less_every_third())
  expect run.tuned.text == """
    0 * title_match
    + 5.5 * body_match
    + 1.8 * decay(age_days, 134)      # freshness
    + 0.24 * cap(log(1 + clicks), 2.8)  # popularity
    + 0.2 * (rating ?? 3)            # unrated is 3
    - if spam > 0.6 then 2 else 0
    """
  expect (run.before.tuning_mean, run.after.tuning_mean) == (0.648, 0.977)
  expect (run.before.held_out_mean, run.after.held_out_mean) == (0.667, 0.792)
  expect run.after.set_aside == run.before.set_aside
}

test "a run stops after five rounds, and says if the fifth changed something" {
  first = tune_all("title_match + 0.04 * body_match", dataset.sample())
  expect first.tuned.text == "title_match + 4.35 * body_match" and first.may_gain_more()
  second = tune_all(first.tuned.text, dataset.sample())
  expect second.tuned.text == "title_match + 16.5 * body_match" and not second.may_gain_more()
  third = tune_all(second.tuned.text, dataset.sample())
  expect third.changed_parts() == [] and third.progress.round == 1
}

test "a constant that moves and comes back is left as it was written" {
  (formula, data) =
    (formula_of("1.0 * x + 1.0 * y - 1.0 * x * y"), data_of(["q,2,4,3", "q,0,4,0", "q,1,2,1"]))
  expect Run(formula, formula.constant_parts(), data).after_next_constant().changed_parts() == [0]
  run = tune_all(formula.text, data)
  expect run.tuned.text == "1.0 * x + 4.05 * y - 1.0 * x * y" and run.changed_parts() == [3]
}

// Twelve results in three searches, of which "held" is held out. Its grades come from their own
// seed.
fn random_data(seed: Int, held_out_seed: Int) -> Dataset {
  var rng = random.new(seed), grader = random.new(held_out_seed), rows = List<Text>()
  for i in 0..12 {
    query = ["tea", "held", "jam"][i % 3]
    grade = if query == "held" { grader.below(4) } else { rng.below(4) }
    y = if rng.chance(0.15) { "" } else { "{rng.below(9)}" }
    rows.push("{query},{grade},{rng.below(9)},{y}")
  }

  holdout.apply(data_of(rows), ["held"])
}

// Most random formulas rank the same whatever their constants are, so this adds some that matter.
fn random_formula(seed: Int) -> Formula {
  extra = model.text_of(model.random_terms(seed)[..1])
  formula_of("1.50*x  # 1.5 é\n+ .5 * (y ?? 02) - sqrt(9 - x)\n{extra}")
}

fn some_constants(formula: Formula, seed: Int) -> List<Size> {
  var rng = random.new(seed)
  formula.constant_parts().filter(_ => rng.chance(0.7))
}

// This is the ticket's rule as someone would follow it by hand, taking hold of the text each time.
fn by_hand(formula: Formula, ticked: [Size], data: Dataset) -> (Formula, Bool) {
  var text = copy formula.text
  for _ in 0..5 {
    at_start = copy text
    for part in ticked {
      held = dial.for_part(formula_of(text), part) else panic("it's a constant")
      text = held.text_at(held.best_stop(held.sweep(data)))
    }

    if text == at_start { return (formula_of(text), false) }
  }

  (formula_of(text), true)
}

test "a run ends where pressing Go to best by hand would" (seed: Int) {
  (formula, data) = (random_formula(seed), random_data(seed, 0))
  ticked = some_constants(formula, seed)
  run = finished(formula, ticked, data)
  (expected, did_fifth_change) = by_hand(formula, ticked, data)
  expect run.tuned.parts.map(it => it.step) == expected.parts.map(it => it.step)
  expect run.may_gain_more() == did_fifth_change
}

test "a proposal's text differs only in the ticked constants that it lists, and gives its figures" (
  seed: Int,
) {
  (formula, data) = (random_formula(seed), random_data(seed, 0))
  ticked = some_constants(formula, seed)
  run = finished(formula, ticked, data)

  var expected = copy formula.text
  for part in reverse run.changed_parts() {
    expect ticked.has(part)
    span = formula.parts[part].span
    expected =
      expected[..span.start] + number.plain(run.tuned.constant(part)) + expected[span.end..]
  }

  expect run.tuned.text == expected
  expect run.after == Report(formula_of(expected), data.searches)
  expect run.before == Report(formula, data.searches)
}

test "a run does no harm, and ends the same whatever the held-out grades are" (seed: Int) {
  (formula, data) = (random_formula(seed), random_data(seed, 0))
  tuned = tune_all(formula.text, data).tuned
  expect tune_all(formula.text, random_data(seed, 1)).tuned == tuned
  expect Report(tuned, data.searches).tuning_mean >= Report(formula, data.searches).tuning_mean
  for found in data.searches.flat_map(search => search.results) {
    had_score = Breakdown(formula, found.features).score() is not none
    expect Breakdown(tuned, found.features).score() is not none or not had_score
  }
}
