import ./dataset
import ./fixtures { formula_of }
import ./parser
import ./recipes

// The proof would be worth nothing if real formulas didn't meet its condition.
test "the proof covers every feature of the starting formula but the one that has a fallback" {
  features = dataset.sample().features
  starter = parser.parse(recipes.starter, features)
  others = features.filter(name => name != "rating")
  claim is_silent_on(starter, others)
  claim not is_silent_on(starter, ["rating"])
}

test "the proof covers a stand-in" {
  claim is_silent_on(formula_of("log(x) ?? y"), ["y"])
  claim not is_silent_on(formula_of("log(x) ?? y"), ["x"])
}
