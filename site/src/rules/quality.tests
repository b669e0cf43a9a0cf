import random

import ./fixtures { data_of, formula_of }
import ./holdout

fn judge(rows: [Text]) -> Report { Report(formula_of("x"), data_of(rows).searches) }

expect judge(["q,1,1,", "q,3,2,", "q,0,0,"]).tuning_mean == 1

// This is (1 + 7 / log2(3)) / (7 + 1 / log2(3)).
expect judge(["q,1,2,", "q,3,1,"]).tuning_mean == 0.710

test "the fifth place counts, and the sixth doesn't" {
  padding: List<Text> = ["q,0,9,", "q,0,9,", "q,0,9,", "q,0,9,"]
  expect judge(padding + ["q,3,1,"]).tuning_mean == 0.387
  expect judge(padding + ["q,0,9,", "q,3,1,"]).tuning_mean == 0
}

test "a good result that's set aside is still missed" {
  expect judge(["q,3,,", "q,1,1,"]).tuning_mean == 0.131
  expect judge(["q,3,,"]).tuning_mean == 0
}

test "each search counts the same in the mean, and one with nothing relevant gets 0" {
  expect judge(["a,3,1,", "a,2,0,", "b,0,1,", "c,1,1,"])
    == Report { searches: [1, 0, 1], tuning_mean: 0.667, held_out_mean: 0, set_aside: [[], [], []] }
}

test "each mean is that of its own searches' shown figures, and a half rounds up" {
  data = data_of(["a,3,1,", "b,0,1,", "c,0,2,", "c,3,1,", "d,1,1,", "e,0,1,"])
  report = Report(formula_of("x"), holdout.apply(data, ["b", "c"]).searches)
  expect report.searches == [1, 0, 0.631, 1, 0]
  expect report.mean(:tuning) == 0.667 and report.mean(:held_out) == 0.316
}

test "a tie shares its gain with a result that's below fifth place" {
  expect judge(["q,0,9,", "q,0,8,", "q,0,7,", "q,0,6,", "q,0,5,", "q,3,5,"]).tuning_mean == 0.193
}

// There are few scores, so that ties are common.
type Points = Int where -1 <= it <= 2
data Line { grade: Grade, x: Points? }

fn Line.row_in(self, query: Str) -> Text { "{query},{@grade},{@x.map(x => "{x}") else ""}," }

const gains = [0.0, 1.0, 3.0, 7.0]
const discounts = [1.0, 0.630929753571, 0.5, 0.430676558073, 0.386852807235]

// This sorts nothing. It finds the places of a row's tie by counting, and gives the row an equal
// share of each.
fn gain_by_counting(lines: [Line], key_of: fn(Line) -> Int?) -> F64 {
  var total = 0.0
  for line in lines {
    own = key_of(line) else continue
    above = lines.count(it => key_of(it) is some(other) and other > own)
    tied = lines.count(it => key_of(it) == own)
    for place, discount in discounts {
      if above <= place < above + tied { total += gains[line.grade] * discount / F64(tied) }
    }
  }

  total
}

test "quality is NDCG to three places, with ties and results set aside" (
  first: Line,
  rest: List<Line>,
) {
  lines = [first] + rest
  best = gain_by_counting(lines, it => Int(it.grade))
  exact = if best == 0.0 {
    0.0
  } else {
    gain_by_counting(lines, it => it.x.map(x => Int(x))) / best
  }

  shown = judge(lines.map(it => it.row_in("q"))).tuning_mean
  expect (F64(shown) - exact).abs() <= 0.0005
}

type Query = tea | jam | pie

// Each search's quality, by its name, and the mean.
fn figures_for(rows: [Text]) -> (Map<Text, Quality>, Quality) {
  var by_query = Map<Text, Quality>()
  report = judge(rows)
  for i, search in data_of(rows).searches { by_query[search.query] = report.searches[i] }
  (by_query, report.tuning_mean)
}

test "reordering a file's rows changes no search's quality, nor the mean" (
  first: (Query, Line),
  rest: List<(Query, Line)>,
  seed: Int,
) {
  rows = ([first] + rest).map(((query, line)) => line.row_in(query.name))
  var shuffled = copy rows, rng = random.new(seed)
  rng.shuffle(edit shuffled)
  expect figures_for(shuffled) == figures_for(rows)
}
