import ./number
import ./parser

// This result has a = 2 and zero = 0, and lacks the features `gone` and `lost`.
fn sample(text: Str) -> (Formula, Breakdown) {
  read = parser.parse(text, ["a", "zero", "gone", "lost"])
  var features = Features()
  features["a"] = 2
  features["zero"] = 0
  (read, Breakdown(read, features))
}

fn verdict_on(text: Str) -> Text {
  (read, breakdown) = sample(text)
  match breakdown.verdict {
    :scored(score) => number.plain(score.total)
    :set_aside(term, fault) =>
      "term {term}, at {read.quote(read.parts[fault.part].span)}: {fault.reason.describe()}"
  }
}

fn unused_parts(text: Str) -> List<Text> {
  (read, breakdown) = sample(text)
  var unused = List<Text>()
  for i, is_used in outcomes.parts_in_use(read, breakdown.outcomes) {
    if not is_used { unused.push(read.quote(read.parts[i].span)) }
  }

  unused
}

test "the score is the sum of the terms as they're shown" {
  expect sample("3 * a - cap(a, 1.5) + zero").1.score()?.shares == [6, -1.5, 0]
  expect verdict_on("3 * a - cap(a, 1.5)") == "4.5"
  expect verdict_on("1 / 3 + 1 / 3 + 1 / 3") == "0.9999"
}

test "conditions" {
  expect verdict_on("if a > 1 then 5 else 7") == "5"
  expect verdict_on("if zero then 5 else 7") == "7"
  expect verdict_on("(a and a) + 10 * (a and zero) + 100 * (zero or a)") == "101"
}

test "a missing feature sets the result aside, wherever it's needed" {
  term = each(
    "gone",
    "0 * gone",
    "max(gone, 5)",
    "(gone == 0)",
    "(not gone)",
    "if gone then 1 else 1",
    "(a and gone)",
    "(gone or a)",
    "decay(1, gone)",
  )
  expect verdict_on("a + {term}") == "term 1, at gone: gone is missing"
}

test "a formula can say what to do without a feature" {
  expect verdict_on("gone ?? 3") == "3"
  expect verdict_on("log(gone) ?? 0.5") == "0.5"
  expect verdict_on("if has(gone) then gone else 7") == "7"
  expect verdict_on("(has(gone) and gone > 1)") == "0"
}

test "a stand-in that's missing too sets the result aside" {
  expect verdict_on("a + gone ?? lost") == "term 1, at lost: lost is missing"
  expect verdict_on("gone ?? (0 * lost)") == "term 0, at lost: lost is missing"
  expect verdict_on("if has(gone) then gone else lost") == "term 0, at lost: lost is missing"
  expect verdict_on("gone ?? lost ?? 3") == "3"
  expect verdict_on("a ?? lost") == "2"
}

test "a fallback covers only the place where it's written" {
  expect verdict_on("gone ?? 3 + gone") == "term 1, at gone: gone is missing"
  expect verdict_on("has(gone) * gone") == "term 0, at gone: gone is missing"
}

test "a feature that's zero isn't missing" {
  expect verdict_on("zero ?? 3") == "0"
  expect verdict_on("has(zero)") == "1"
}

test "a fallback doesn't hide bad arithmetic" {
  expect verdict_on("2 * (a / zero) ?? 1") == "term 0, at a / zero: it divides by zero"
}

test "bad arithmetic isn't hidden by a missing feature on either side of it" {
  sum = each("gone + a / zero", "a / zero + gone")
  expect verdict_on("({sum}) ?? 1") == "term 0, at a / zero: it divides by zero"
}

test "parts that weren't needed are told apart" {
  expect unused_parts("if a then 1 else 2 * gone") == ["2", "gone", "2 * gone"]
  expect unused_parts("if gone then 1 else 2") == ["1", "2"]
  expect unused_parts("a ?? 3 + gone ?? 4") == ["3"]
  expect unused_parts("(zero and 1) + (a and 2) + (a or 3) + (zero or 4)") == ["1", "3"]
}
