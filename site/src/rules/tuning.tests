import random

import ./dataset { Grade }
import ./fixtures { data_of, formula_of, two_gaps }
import ./holdout
import ./model
import ./number { Number }
import ./parser
import ./recipes
import ./score { Breakdown }

fn finished(formula: Formula, ticked: [Size], data: Dataset) -> Run {
  var run = Run(formula, ticked, data)
  while not run.is_finished() { run = run.after_next_constant() }
  run
}

// It stops short of rounding.
fn after_rounds(formula: Formula, ticked: [Size], data: Dataset) -> Run {
  var run = Run(formula, ticked, data)
  while not run.is_finished() { run = run.after_go_to_best() }
  run
}

fn rounds_end_on(text: Str, data: Dataset) -> Text {
  formula = parser.parse(text, data.features)
  after_rounds(formula, formula.constant_parts(), data).tuned.text
}

fn tune_all(text: Str, data: Dataset) -> Run {
  formula = parser.parse(text, data.features)
  finished(formula, formula.constant_parts(), data)
}

fn sample_less_every_third() -> Dataset {
  holdout.apply(dataset.sample(), holdout.every_third(dataset.sample()))
}

test "the starting formula is tuned on four searches, and keeps its comments and spacing" {
  run = tune_all(recipes.starter, sample_less_every_third())
  expect run.tuned.text == """
    0 * title_match
    + 5.5 * body_match
    + 1.8 * decay(age_days, 140)      # freshness
    + 0.24 * cap(log(1 + clicks), 2.8)  # popularity
    + 0.2 * (rating ?? 3)            # unrated is 3
    - if spam > 0.6 then 2 else 0
    """
  expect (run.before.tuning_mean, run.after.tuning_mean) == (0.648, 0.977)
  expect (run.before.held_out_mean, run.after.held_out_mean) == (0.667, 0.792)
  expect run.after.set_aside == run.before.set_aside
}

test "the starting formula's rounds end on 134, and the nearer round value is worse" {
  data = sample_less_every_third()
  text = rounds_end_on(recipes.starter, data)
  expect text.contains("decay(age_days, 134)")
  nearer = parser.parse(text.replace("134", "130"), data.features)
  expect Report(nearer, data.searches).tuning_mean == 0.975
}

test "a run stops after five rounds, and says if the fifth changed something" {
  first = tune_all("title_match + 0.04 * body_match", dataset.sample())
  expect first.tuned.text == "title_match + 4.4 * body_match" and first.may_gain_more()
  second = tune_all(first.tuned.text, dataset.sample())
  expect second.tuned.text == "title_match + 17 * body_match" and not second.may_gain_more()
  third = tune_all(second.tuned.text, dataset.sample())
  expect third.changed_parts() == [] and third.progress.round == 1
}

test "a constant that moves and comes back is left as it was written" {
  (formula, data) =
    (formula_of("1.0 * x + 1.0 * y - 1.0 * x * y"), data_of(["q,2,4,3", "q,0,4,0", "q,1,2,1"]))
  expect Run(formula, formula.constant_parts(), data).after_next_constant().changed_parts() == [0]
  run = tune_all(formula.text, data)
  expect run.tuned.text == "1.0 * x + 4.1 * y - 1.0 * x * y" and run.changed_parts() == [3]
}

const weights = "1 * x + y + 1 * z"

test "of two round values it takes the better, and then the lower if they're as near" {
  data = data_of(two_gaps, features: "x,y,z")
  expect rounds_end_on(weights, data) == "1.25 * x + y + 2.05 * z"
  run = tune_all(weights, data)
  expect run.tuned.text == "1.2 * x + y + 2.1 * z"
  expect (run.before.tuning_mean, run.after.tuning_mean) == (0.631, 1)
}

test "of two round values that are as good, it takes the nearer" {
  rows = two_gaps.map(it => it.replace("2.22", "1.57").replace(",2,", ",1.5,"))
  (text, data) = ("0.5 * x + y + 0.5 * z", data_of(rows, features: "x,y,z"))
  expect rounds_end_on(text, data) == "1.08 * x + y + 1.52 * z"
  run = tune_all(text, data)
  expect run.tuned.text == "1.1 * x + y + 1.6 * z"
  expect (run.before.tuning_mean, run.after.tuning_mean) == (0.631, 1)
}

test "a constant that rounds back keeps its spelling, and one that never moved isn't rounded" {
  first = each("1.20", "1.255")
  formula = parser.parse("{first} * x + y + 1 * z", ["x", "y", "z"])
  data = data_of(two_gaps, features: "x,y,z")
  run = finished(formula, formula.constant_parts()[each(0, 1)..], data)
  expect run.tuned.text == "{first} * x + y + 2.1 * z" and run.changed_parts() == [4]
  expect run.before.tuning_mean == (if first == "1.20" { 0.631 } else { 0.816 })
  expect run.after.tuning_mean == 1
}

// Under "1 * x + y", a search for each limit, which is in the best order just while the weight is
// over it, or under it.
fn needing(over: [Number], under: [Number]) -> Dataset {
  var rows = List<Text>()
  for i, limit in over { rows.extend(["over {i},3,1,0", "over {i},0,0,{limit}"]) }
  for i, limit in under { rows.extend(["under {i},0,1,0", "under {i},3,0,{limit}"]) }
  data_of(rows)
}

test "rounding can't give up all of the rounds' gain" {
  run = tune_all("1 * x + y", needing(over: [1.22], under: [1.28]))
  expect run.tuned.text == "1.25 * x + y"
  expect (run.before.tuning_mean, run.after.tuning_mean) == (0.816, 1)
}

test "rounding can give up part of the rounds' gain, and then the figures say so" {
  data = needing(over: [1.1, 1.22], under: [1.28])
  expect rounds_end_on("1 * x + y", data) == "1.25 * x + y"
  run = tune_all("1 * x + y", data)
  expect run.tuned.text == "1.2 * x + y"
  expect (run.before.tuning_mean, run.after.tuning_mean) == (0.754, 0.877)
}

test "a constant isn't rounded if both values would leave the tuning mean lower than it began" {
  run = tune_all("1 * x + y", needing(over: [1.22, 1.22], under: [1.1, 1.28, 1.28]))
  expect run.tuned.text == "1.25 * x + y"
  expect (run.before.tuning_mean, run.after.tuning_mean) == (0.852, 0.926)
}

// After x, y and z, this adds a feature that's always 1, which a formula can use without gaining a
// constant.
fn with_ones(rows: [Text]) -> Dataset { data_of(rows.map(it => "{it},1"), features: "x,y,z,one") }

test "rounding passes over a value that costs a result its score, even a held-out one" {
  // With 1.2, h's result divides by zero.
  data = holdout.apply(with_ones(two_gaps + ["h,0,1,-1.2,0"]), each(["h"], ["none"]))
  expect tune_all("-one / ({weights})", data).tuned.text == "-one / (1.3 * x + y + 2.1 * z)"
}

test "a rounding that does harm stands, if a later one makes up for it" {
  // With 1.2 and 2.05, h's result divides by zero.
  data = with_ones(two_gaps + ["h,0,1,-3.25,1"])
  expect rounds_end_on("-one / ({weights})", data) == "-one / (1.25 * x + y + 2.05 * z)"
  expect tune_all("-one / ({weights})", data).tuned.text == "-one / (1.2 * x + y + 2.1 * z)"
}

// Twelve results in three searches, of which "held" is held out. Its grades come from their own
// seed.
fn random_data(seed: Int, held_out_seed: Int) -> Dataset {
  var rng = random.new(seed), grader = random.new(held_out_seed), rows = List<Text>()
  for i in 0..12 {
    query = ["tea", "held", "jam"][i % 3]
    grade = if query == "held" { grader.below(4) } else { rng.below(4) }
    y = if rng.chance(0.15) { "" } else { "{rng.below(9)}" }
    rows.push("{query},{grade},{rng.below(9)},{y}")
  }

  holdout.apply(data_of(rows), ["held"])
}

// Most random formulas rank the same whatever their constants are, so this adds some that matter.
fn random_formula(seed: Int) -> Formula {
  extra = model.text_of(model.random_terms(seed)[..1])
  formula_of("1.50*x  # 1.5 é\n+ .5 * (y ?? 02) - sqrt(9 - x)\n{extra}")
}

fn some_constants(formula: Formula, seed: Int) -> List<Size> {
  var rng = random.new(seed)
  formula.constant_parts().filter(_ => rng.chance(0.7))
}

// The rounds as someone would do them by hand: take hold of each ticked constant in turn and press
// Go to best, until a round changes nothing or five have run. It also says if the fifth changed
// any.
fn by_hand(formula: Formula, ticked: [Size], data: Dataset) -> (Formula, Bool) {
  var text = copy formula.text
  for _ in 0..5 {
    at_start = copy text
    for part in ticked {
      held = dial.for_part(parser.parse(text, data.features), part) else panic("it's a constant")
      text = held.text_at(held.best_stop(held.sweep(data)))
    }

    if text == at_start { return (parser.parse(text, data.features), false) }
  }

  (parser.parse(text, data.features), true)
}

fn does_harm(before: Formula, after: Formula, data: Dataset) -> Bool {
  Report(after, data.searches).tuning_mean < Report(before, data.searches).tuning_mean
    or data.searches.flat_map(search => search.results).any(it => {
      Breakdown(before, it.features).score() is not none
        and Breakdown(after, it.features).score() is none
    })
}

fn falls_short(before: Formula, after: Formula, data: Dataset) -> Bool {
  does_harm(before, after, data)
    or Report(after, data.searches).tuning_mean == Report(before, data.searches).tuning_mean
}

// Every value with at most two significant digits.
const round_numbers: List<Number> =
  List.filled_by(100 * 15, i => Number.units(i % 100 * 10.pow(i / 100)))

// This is the rule for rounding as someone would follow it by hand, typing each value in.
fn rounded_by_hand(original: Formula, tuned: Formula, data: Dataset, is_careful: Bool) -> Formula {
  var formula = copy tuned
  for part in original.constant_parts() {
    value = tuned.constant(part)
    if value == original.constant(part) or round_numbers.has(value) { continue }
    span = formula.parts[part].span
    formula = [
      round_numbers.filter(it => it < value).max(),
      round_numbers.filter(it => it > value).min(),
    ]
        .filter_map(it => it)
        .map(
          it => parser.parse(
            "{formula.text[..span.start]}{it}{formula.text[span.end..]}",
            data.features,
          )
        )
        .filter(it => not (is_careful and falls_short(original, it, data)))
        .min_by(
          it => (
            -Report(it, data.searches).tuning_mean,
            (it.constant(part) - value).abs(),
            it.constant(part),
          )
        )
      else formula
  }

  if not is_careful and falls_short(original, formula, data) {
    rounded_by_hand(original, tuned, data, is_careful: true)
  } else {
    formula
  }
}

fn expect_same_as_by_hand(formula: Formula, ticked: [Size], data: Dataset) {
  run = finished(formula, ticked, data)
  (tuned, did_fifth_change) = by_hand(formula, ticked, data)
  expect after_rounds(formula, ticked, data).tuned.parts.map(it => it.step)
    == tuned.parts.map(it => it.step)
  expected = rounded_by_hand(formula, tuned, data, is_careful: false)
  expect run.tuned.parts.map(it => it.step) == expected.parts.map(it => it.step)
  expect run.may_gain_more() == did_fifth_change
}

test "a run ends where pressing Go to best and then rounding by hand would" (seed: Int) {
  formula = random_formula(seed)
  expect_same_as_by_hand(formula, some_constants(formula, seed), random_data(seed, 0))
}

test "a proposal's text differs only in the ticked constants that it lists, and gives its figures" (
  seed: Int,
) {
  (formula, data) = (random_formula(seed), random_data(seed, 0))
  ticked = some_constants(formula, seed)
  run = finished(formula, ticked, data)

  var expected = copy formula.text
  for part in reverse run.changed_parts() {
    expect ticked.has(part)
    span = formula.parts[part].span
    expected =
      expected[..span.start] + number.plain(run.tuned.constant(part)) + expected[span.end..]
  }

  expect run.tuned.text == expected
  expect run.after == Report(formula_of(expected), data.searches)
  expect run.before == Report(formula, data.searches)
}

test "a run does no harm, and ends the same whatever the held-out grades are" (seed: Int) {
  (formula, data) = (random_formula(seed), random_data(seed, 0))
  tuned = tune_all(formula.text, data).tuned
  expect tune_all(formula.text, random_data(seed, 1)).tuned == tuned
  expect Report(tuned, data.searches).tuning_mean >= Report(formula, data.searches).tuning_mean
  for found in data.searches.flat_map(search => search.results) {
    had_score = Breakdown(formula, found.features).score() is not none
    expect Breakdown(tuned, found.features).score() is not none or not had_score
  }
}

// Each search turns on a narrow range of the weights, and the held-out results lose their scores at
// or near round values. So rounding often does harm here, which it seldom does above.
fn touchy_data(seed: Int) -> Dataset {
  var rng = random.new(seed), rows = List<Text>()
  for i in 0..12 {
    (x, z) = [(1, 0), (0, 1), (1, 1)][rng.below(3)]
    (grade, hundredths) = [
      (3, 122),
      (3, 123),
      (0, 127),
      (0, 128),
      (0, 110),
      (3 * rng.below(2), 90 + rng.below(50)),
    ][rng.below(6)]
    limit = Number.units(100 * hundredths) * (x + z)
    rows.extend(["q{i},{grade},{x},0,{z}", "q{i},{3 - grade},0,{limit},0"])
    if i < 4 {
      rows.push("h,0,{x},-{Number.units(11_000 + 500 * rng.below(5)) * (x + z)},{z}")
    }
  }

  holdout.apply(with_ones(rows), ["h"])
}

test "rounding touches only what the rounds changed, and does no harm even where it easily could" (
  seed: Int,
) {
  (first, second) = (["1", "1.20", "1.255"][seed.floor_mod(3)], ["1", "1.125"][seed.floor_mod(2)])
  data = touchy_data(seed)
  formula = parser.parse("-one / ({first} * x + y + {second} * z)", data.features)
  run = tune_all(formula.text, data)
  moved = after_rounds(formula, formula.constant_parts(), data).changed_parts()
  expect run.changed_parts().all(part => moved.has(part))
  expect not does_harm(formula, run.tuned, data)
  expect run.changed_parts().is_empty() == moved.is_empty()
  expect (run.after.tuning_mean > run.before.tuning_mean) != moved.is_empty()
  expect_same_as_by_hand(formula, formula.constant_parts(), data)
}
