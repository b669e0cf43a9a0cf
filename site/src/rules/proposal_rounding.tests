import random

import ./fixtures { data_of, two_gaps }
import ./holdout
import ./number { Number }
import ./parser

const weights = "1 * x + y + 1 * z"

test "of two round values it takes the better, and then the lower if they're as near" {
  data = data_of(two_gaps, features: "x,y,z")
  expect rounds_end_on(weights, data) == "1.25 * x + y + 2.05 * z"
  run = tune_all(weights, data)
  expect run.tuned.text == "1.2 * x + y + 2.1 * z"
  expect (run.before.tuning_mean, run.after.tuning_mean) == (0.631, 1)
}

test "of two round values that are as good, it takes the nearer" {
  rows = two_gaps.map(it => it.replace("2.22", "1.57").replace(",2,", ",1.5,"))
  (text, data) = ("0.5 * x + y + 0.5 * z", data_of(rows, features: "x,y,z"))
  expect rounds_end_on(text, data) == "1.08 * x + y + 1.52 * z"
  run = tune_all(text, data)
  expect run.tuned.text == "1.1 * x + y + 1.6 * z"
  expect (run.before.tuning_mean, run.after.tuning_mean) == (0.631, 1)
}

test "a constant that rounds back keeps its spelling, and one that never moved isn't rounded" {
  first = each("1.20", "1.255")
  formula = parser.parse("{first} * x + y + 1 * z", ["x", "y", "z"])
  data = data_of(two_gaps, features: "x,y,z")
  run = finished(formula, formula.constant_parts()[each(0, 1)..], data)
  expect run.tuned.text == "{first} * x + y + 2.1 * z" and run.changed_parts() == [4]
  expect run.before.tuning_mean == (if first == "1.20" { 0.631 } else { 0.816 })
  expect run.after.tuning_mean == 1
}

// Under "1 * x + y", a search for each limit, which is in the best order just while the weight is
// over it, or under it.
fn needing(over: [Number], under: [Number]) -> Dataset {
  var rows = List<Text>()
  for i, limit in over { rows.extend(["over {i},3,1,0", "over {i},0,0,{limit}"]) }
  for i, limit in under { rows.extend(["under {i},0,1,0", "under {i},3,0,{limit}"]) }
  data_of(rows)
}

test "rounding can't give up all of the rounds' gain" {
  run = tune_all("1 * x + y", needing(over: [1.22], under: [1.28]))
  expect run.tuned.text == "1.25 * x + y"
  expect (run.before.tuning_mean, run.after.tuning_mean) == (0.816, 1)
}

test "rounding can give up part of the rounds' gain, and then the figures say so" {
  data = needing(over: [1.1, 1.22], under: [1.28])
  expect rounds_end_on("1 * x + y", data) == "1.25 * x + y"
  run = tune_all("1 * x + y", data)
  expect run.tuned.text == "1.2 * x + y"
  expect (run.before.tuning_mean, run.after.tuning_mean) == (0.754, 0.877)
}

test "a constant isn't rounded if both values would leave the tuning mean lower than it began" {
  run = tune_all("1 * x + y", needing(over: [1.22, 1.22], under: [1.1, 1.28, 1.28]))
  expect run.tuned.text == "1.25 * x + y"
  expect (run.before.tuning_mean, run.after.tuning_mean) == (0.852, 0.926)
}

// After x, y and z, this adds a feature that's always 1, which a formula can use without gaining a
// constant.
fn with_ones(rows: [Text]) -> Dataset { data_of(rows.map(it => "{it},1"), features: "x,y,z,one") }

test "rounding passes over a value that costs a result its score, even a held-out one" {
  // With 1.2, h's result divides by zero.
  data = holdout.apply(with_ones(two_gaps + ["h,0,1,-1.2,0"]), each(["h"], ["none"]))
  expect tune_all("-one / ({weights})", data).tuned.text == "-one / (1.3 * x + y + 2.1 * z)"
}

test "a rounding that does harm stands, if a later one makes up for it" {
  // With 1.2 and 2.05, h's result divides by zero.
  data = with_ones(two_gaps + ["h,0,1,-3.25,1"])
  expect rounds_end_on("-one / ({weights})", data) == "-one / (1.25 * x + y + 2.05 * z)"
  expect tune_all("-one / ({weights})", data).tuned.text == "-one / (1.2 * x + y + 2.1 * z)"
}

// Each search turns on a narrow range of the weights, and the held-out results lose their scores at
// or near round values. So rounding often does harm here, which it seldom does above.
fn touchy_data(seed: Int) -> Dataset {
  var rng = random.new(seed), rows = List<Text>()
  for i in 0..12 {
    (x, z) = [(1, 0), (0, 1), (1, 1)][rng.below(3)]
    (grade, hundredths) = [
      (3, 122),
      (3, 123),
      (0, 127),
      (0, 128),
      (0, 110),
      (3 * rng.below(2), 90 + rng.below(50)),
    ][rng.below(6)]
    limit = Number.units(100 * hundredths) * (x + z)
    rows.extend(["q{i},{grade},{x},0,{z}", "q{i},{3 - grade},0,{limit},0"])
    if i < 4 {
      rows.push("h,0,{x},-{Number.units(11_000 + 500 * rng.below(5)) * (x + z)},{z}")
    }
  }

  holdout.apply(with_ones(rows), ["h"])
}

test "rounding touches only what the rounds changed, and does no harm even where it easily could" (
  seed: Int,
) {
  (first, second) = (["1", "1.20", "1.255"][seed.floor_mod(3)], ["1", "1.125"][seed.floor_mod(2)])
  data = touchy_data(seed)
  formula = parser.parse("-one / ({first} * x + y + {second} * z)", data.features)
  run = tune_all(formula.text, data)
  moved = after_rounds(formula, formula.constant_parts(), data).changed_parts()
  expect run.changed_parts().all(part => moved.has(part))
  expect not does_harm(formula, run.tuned, data)
  expect run.changed_parts().is_empty() == moved.is_empty()
  expect (run.after.tuning_mean > run.before.tuning_mean) != moved.is_empty()
  expect_same_as_by_hand(formula, formula.constant_parts(), data)
}
