// Judges an order against the relevance grades, by normalized discounted cumulative gain (NDCG).
import ./dataset { Grade, Search }
import ./formula { Formula }
import ./ranking { Ranking }

// How many of the top places count.
pub const depth = 5

// From 0 to 1. It's rounded once, so that a change is the difference of two figures on the screen.
pub type Quality = Decimal(3)

// The best order includes results that were set aside, so losing a good one costs quality. A search
// with no relevant result gets 0, as it does in trec_eval.
pub fn of_search(formula: Formula, search: Search) -> Quality {
  best = gain(search.results.map(it => it.grade).sorted().reversed())
  if best == 0.0 { return 0 }

  order = Ranking(formula, search.results).order
  achieved = gain(order.map(entry => search.results[entry.row].grade))
  Quality.from_float(achieved / best, :half_up) else panic("no order gains more than the best")
}

fn gain(grades: [Grade]) -> F64 {
  var total = 0.0
  for place, grade in grades[..min(grades.size, depth)] {
    total += (F64(grade).exp2() - 1.0) / F64(place + 2).log2()
  }

  total
}

// The quality of each search under one formula, and their mean.
pub data Report { searches: List<Quality>, mean: Quality }

pub fn Report.new(formula: Formula, searches: [Search]) -> Report {
  qualities = searches.map(search => of_search(formula, search))
  Report { mean: qualities.sum().div(max(qualities.size, 1), :half_up), searches: qualities }
}
