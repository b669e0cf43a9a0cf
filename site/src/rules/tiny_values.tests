import ./fixtures { data_of, formula_of }
import ./model

fn counts(text: Str, rows: [Text]) -> List<Int> {
  count_by_term(formula_of(text), data_of(rows).searches)
}

test "a result counts once for each term, whatever its search" {
  expect counts("1 + x * x + y - x", ["tea,0,1e-9,0", "jam,0,1e-9,1", "jam,0,0.001,1e-9"])
    == [0, 3, 1, 2]
}

test "a result that's set aside doesn't count, and nor does a value that's struck out" {
  expect counts("x + y", ["q,0,1e-9,"]) == [0, 0]
  expect counts("if y then x else 1", ["q,0,1e-9,0", "q,0,1e-9,1"]) == [1]
}

test "a random formula's counts are those of the model" (seed: Int) {
  terms = model.random_terms(seed)
  searches = dataset.read(model.csv).searches
  expect count_by_term(formula_of(model.text_of(terms)), searches)
    == terms.map(term => model.count_tiny(term, terms, searches[0].results))
}
