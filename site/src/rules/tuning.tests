import random

import ./dataset { Grade }
import ./fixtures { data_of, formula_of }
import ./holdout
import ./model
import ./number { Number }
import ./parser
import ./recipes
import ./score { Breakdown }

fn finished(formula: Formula, ticked: [Size], data: Dataset) -> Run {
  var run = Run(formula, ticked, data)
  while not run.is_finished() { run = run.after_next_constant() }
  run
}

// It stops short of rounding.
fn after_rounds(formula: Formula, ticked: [Size], data: Dataset) -> Run {
  var run = Run(formula, ticked, data)
  while not run.is_finished() { run = run.after_go_to_best() }
  run
}

fn rounds_end_on(text: Str, data: Dataset) -> Text {
  formula = parser.parse(text, data.features)
  after_rounds(formula, formula.constant_parts(), data).tuned.text
}

fn tune_all(text: Str, data: Dataset) -> Run {
  formula = parser.parse(text, data.features)
  finished(formula, formula.constant_parts(), data)
}

fn sample_less_every_third() -> Dataset {
  holdout.apply(dataset.sample(), holdout.every_third(dataset.sample()))
}

test "the starting formula is tuned on four searches, and keeps its comments and spacing" {
  run = tune_all(recipes.starter, sample_less_every_third())
  expect run.tuned.text == """
    0 * title_match
    + 5.5 * body_match
    + 1.8 * decay(age_days, 140)      # freshness
    + 0.24 * cap(log(1 + clicks), 2.8)  # popularity
    + 0.2 * (rating ?? 3)            # unrated is 3
    - if spam > 0.6 then 2 else 0
    """
  expect (run.before.tuning_mean, run.after.tuning_mean) == (0.648, 0.977)
  expect (run.before.held_out_mean, run.after.held_out_mean) == (0.667, 0.792)
  expect run.after.set_aside == run.before.set_aside
}

test "the starting formula's rounds end on 134, and the nearer round value is worse" {
  data = sample_less_every_third()
  text = rounds_end_on(recipes.starter, data)
  expect text.contains("decay(age_days, 134)")
  nearer = parser.parse(text.replace("134", "130"), data.features)
  expect Report(nearer, data.searches).tuning_mean == 0.975
}

test "a run stops after five rounds, and says if the fifth changed something" {
  first = tune_all("title_match + 0.04 * body_match", dataset.sample())
  expect first.tuned.text == "title_match + 4.4 * body_match" and first.may_gain_more()
  second = tune_all(first.tuned.text, dataset.sample())
  expect second.tuned.text == "title_match + 17 * body_match" and not second.may_gain_more()
  third = tune_all(second.tuned.text, dataset.sample())
  expect third.changed_parts() == [] and third.progress.round == 1
}

test "a constant that moves and comes back is left as it was written" {
  (formula, data) =
    (formula_of("1.0 * x + 1.0 * y - 1.0 * x * y"), data_of(["q,2,4,3", "q,0,4,0", "q,1,2,1"]))
  expect Run(formula, formula.constant_parts(), data).after_next_constant().changed_parts() == [0]
  run = tune_all(formula.text, data)
  expect run.tuned.text == "1.0 * x + 4.1 * y - 1.0 * x * y" and run.changed_parts() == [3]
}

// Twelve results in three searches, of which "held" is held out. Its grades come from their own
// seed.
fn random_data(seed: Int, held_out_seed: Int) -> Dataset {
  var rng = random.new(seed), grader = random.new(held_out_seed), rows = List<Text>()
  for i in 0..12 {
    query = ["tea", "held", "jam"][i % 3]
    grade = if query == "held" { grader.below(4) } else { rng.below(4) }
    y = if rng.chance(0.15) { "" } else { "{rng.below(9)}" }
    rows.push("{query},{grade},{rng.below(9)},{y}")
  }

  holdout.apply(data_of(rows), ["held"])
}

// Most random formulas rank the same whatever their constants are, so this adds some that matter.
fn random_formula(seed: Int) -> Formula {
  extra = model.text_of(model.random_terms(seed)[..1])
  formula_of("1.50*x  # 1.5 é\n+ .5 * (y ?? 02) - sqrt(9 - x)\n{extra}")
}

fn some_constants(formula: Formula, seed: Int) -> List<Size> {
  var rng = random.new(seed)
  formula.constant_parts().filter(_ => rng.chance(0.7))
}

// The rounds as someone would do them by hand: take hold of each ticked constant in turn and press
// Go to best, until a round changes nothing or five have run. It also says if the fifth changed
// any.
fn by_hand(formula: Formula, ticked: [Size], data: Dataset) -> (Formula, Bool) {
  var text = copy formula.text
  for _ in 0..5 {
    at_start = copy text
    for part in ticked {
      held = dial.for_part(parser.parse(text, data.features), part) else panic("it's a constant")
      text = held.text_at(held.best_stop(held.sweep(data)))
    }

    if text == at_start { return (parser.parse(text, data.features), false) }
  }

  (parser.parse(text, data.features), true)
}

fn does_harm(before: Formula, after: Formula, data: Dataset) -> Bool {
  Report(after, data.searches).tuning_mean < Report(before, data.searches).tuning_mean
    or data.searches.flat_map(search => search.results).any(it => {
      Breakdown(before, it.features).score() is not none
        and Breakdown(after, it.features).score() is none
    })
}

fn falls_short(before: Formula, after: Formula, data: Dataset) -> Bool {
  does_harm(before, after, data)
    or Report(after, data.searches).tuning_mean == Report(before, data.searches).tuning_mean
}

// Every value with at most two significant digits.
const round_numbers: List<Number> =
  List.filled_by(100 * 15, i => Number.units(i % 100 * 10.pow(i / 100)))

// This is the rule for rounding as someone would follow it by hand, typing each value in.
fn rounded_by_hand(
  original: Formula,
  tuned: Formula,
  data: Dataset,
  only_if_gaining: Bool,
) -> Formula {
  var formula = copy tuned
  for part in original.constant_parts() {
    value = tuned.constant(part)
    if value == original.constant(part) or round_numbers.has(value) { continue }
    span = formula.parts[part].span
    formula = [
      round_numbers.filter(it => it < value).max(),
      round_numbers.filter(it => it > value).min(),
    ]
        .filter_map(it => it)
        .map(
          it => parser.parse(
            "{formula.text[..span.start]}{it}{formula.text[span.end..]}",
            data.features,
          )
        )
        .filter(it => not (only_if_gaining and falls_short(original, it, data)))
        .min_by(
          it => (
            -Report(it, data.searches).tuning_mean,
            (it.constant(part) - value).abs(),
            it.constant(part),
          )
        )
      else formula
  }

  if not only_if_gaining and falls_short(original, formula, data) {
    rounded_by_hand(original, tuned, data, only_if_gaining: true)
  } else {
    formula
  }
}

fn expect_same_as_by_hand(formula: Formula, ticked: [Size], data: Dataset) {
  run = finished(formula, ticked, data)
  (tuned, did_fifth_change) = by_hand(formula, ticked, data)
  expect after_rounds(formula, ticked, data).tuned.parts.map(it => it.step)
    == tuned.parts.map(it => it.step)
  expected = rounded_by_hand(formula, tuned, data, only_if_gaining: false)
  expect run.tuned.parts.map(it => it.step) == expected.parts.map(it => it.step)
  expect run.may_gain_more() == did_fifth_change
}

test "a run ends where pressing Go to best and then rounding by hand would" (seed: Int) {
  formula = random_formula(seed)
  expect_same_as_by_hand(formula, some_constants(formula, seed), random_data(seed, 0))
}

test "a proposal's text differs only in the ticked constants that it lists, and gives its figures" (
  seed: Int,
) {
  (formula, data) = (random_formula(seed), random_data(seed, 0))
  ticked = some_constants(formula, seed)
  run = finished(formula, ticked, data)

  var expected = copy formula.text
  for part in reverse run.changed_parts() {
    expect ticked.has(part)
    span = formula.parts[part].span
    expected =
      expected[..span.start] + number.plain(run.tuned.constant(part)) + expected[span.end..]
  }

  expect run.tuned.text == expected
  expect run.after == Report(formula_of(expected), data.searches)
  expect run.before == Report(formula, data.searches)
}

test "a run does no harm, and ends the same whatever the held-out grades are" (seed: Int) {
  (formula, data) = (random_formula(seed), random_data(seed, 0))
  tuned = tune_all(formula.text, data).tuned
  expect tune_all(formula.text, random_data(seed, 1)).tuned == tuned
  expect Report(tuned, data.searches).tuning_mean >= Report(formula, data.searches).tuning_mean
  for found in data.searches.flat_map(search => search.results) {
    had_score = Breakdown(formula, found.features).score() is not none
    expect Breakdown(tuned, found.features).score() is not none or not had_score
  }
}
