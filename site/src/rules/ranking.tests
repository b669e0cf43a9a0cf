import ./fixtures { data_of, formula_of }

fn rank(text: Str, rows: [Text]) -> Ranking {
  Ranking(formula_of(text), data_of(rows).searches[0].results)
}

test "a negative score is ranked, and a result without a score isn't" {
  ranking = rank("x", ["q,0,-1,", "q,0,,", "q,0,2,"])
  expect ranking.order.map(it => it.row) == [2, 0]
  expect ranking.set_aside == [1]
  expect ranking.place_of(0) == 1 and ranking.place_of(1) is none
}

test "sums that floats would tell apart are a tie" {
  ranking = rank("x + y", ["q,0,0.3,0", "q,0,0.1,0.2", "q,0,1,0"])
  expect ranking.order.map(it => it.row) == [2, 0, 1]
  expect ranking.order.map(it => ranking.is_tied(it)) == [false, true, true]
}

test "turning the formula over doesn't turn a tie over" {
  rows: List<Text> = ["q,0,1,", "q,3,2,", "q,3,1,", "q,0,2,"]
  expect rank("x", rows).order.map(it => it.row) == [1, 3, 0, 2]
  expect rank("-x", rows).order.map(it => it.row) == [0, 2, 1, 3]
}
