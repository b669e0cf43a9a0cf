import ./fixtures { data_of, formula_of }

fn loan(text: Str, trailing: Str, leading: Str) -> Loan? {
  results = data_of(["q,0,{trailing}", "q,0,{leading}"]).searches[0].results
  best_loan(formula_of(text), results[0].features, results[1].features)
}

// x differs by more, but y matters more.
expect loan("x * y", "10,1", "20,3") == Loan { feature: "y", total: 30 }
expect loan("min(x, y)", "1,1", "2,2") is none
expect loan("x ?? 1 + y", ",1", "5,2") == Loan { feature: "x", total: 6 }
