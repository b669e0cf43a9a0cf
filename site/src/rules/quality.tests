import ./examples { data_of, formula_of }

fn judge(rows: [Text]) -> Report { Report(formula_of("x"), data_of(rows).searches) }

expect judge(["q,1,1,", "q,3,2,", "q,0,0,"]).mean == 1

// This is (1 + 7 / log2(3)) / (7 + 1 / log2(3)).
expect judge(["q,1,2,", "q,3,1,"]).mean == 0.710

test "the fifth place counts, and the sixth doesn't" {
  padding: List<Text> = ["q,0,9,", "q,0,9,", "q,0,9,", "q,0,9,"]
  expect judge(padding + ["q,3,1,"]).mean == 0.387
  expect judge(padding + ["q,0,9,", "q,3,1,"]).mean == 0
}

test "a good result that's set aside is still missed" {
  expect judge(["q,3,,", "q,1,1,"]).mean == 0.131
  expect judge(["q,3,,"]).mean == 0
}

test "each search counts the same in the mean, and one with nothing relevant gets 0" {
  expect judge(["a,3,1,", "a,2,0,", "b,0,1,", "c,1,1,"])
    == Report { searches: [1, 0, 1], mean: 0.667 }
}
