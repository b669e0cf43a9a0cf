import ./fixtures { data_of }
import ./holdout

fn report_of(searches: List<Quality>) -> Report {
  Report { searches, tuning_mean: 0, held_out_mean: 0, set_aside: [] }
}

test "each mean counts its own searches, and names the earliest that suffers most" {
  data = data_of(["a,0,,", "b,0,,", "c,0,,", "d,0,,", "e,0,,", "f,0,,", "g,0,,"])
  searches = holdout.apply(data, ["b", "g"]).searches
  before = report_of([0.2, 0.9, 0.8, 0.5, 0.5, 0.5, 0.5])
  after = report_of([0.1, 0.1, 0.6, 0.3, 0.501, 0.5, 0.5])
  expect Tally(before, after, searches, :tuning) == Tally { gain: 1, suffer: 3, same: 1, worst: 2 }
  expect Tally(before, after, searches, :held_out) == Tally { suffer: 1, same: 1, worst: 1 }
  expect Tally(after, before, searches, :held_out) == Tally { gain: 1, same: 1, worst: none }
}
