// Judges an order against the relevance grades, by normalized discounted cumulative gain (NDCG).
import ./dataset { Grade, Search }
import ./formula { Formula }
import ./ranking { Entry, Ranking }

// How many of the top places count.
pub const depth = 5

// From 0 to 1. It's rounded once, so that a change is the difference of two figures on the screen.
pub type Quality = Decimal(3)

// The best order includes results that were set aside, so losing a good one costs quality. A search
// with no relevant result gets 0, as it does in trec_eval.
pub fn of_search(formula: Formula, search: Search) -> Quality {
  gains = search.results.map(it => gain_of(it.grade))
  best = discounted(gains.sorted().reversed().map(it => F64(it)))
  if best == 0.0 { return 0 }

  order = Ranking(formula, search.results).order
  achieved = discounted(order[..min(order.size, depth)].map(it => tie_gain(it, order, gains)))
  Quality.from_float(achieved / best, :half_up) else panic("no order gains more than the best")
}

fn gain_of(grade: Grade) -> Int { (1 << grade) - 1 }

// A place earns the mean gain of all the results that have its score, however far down they go. The
// gains are added as whole numbers, so their order can't change even the last digit.
fn tie_gain(entry: Entry, order: [Entry], gains: [Int]) -> F64 {
  tied = order.filter(other => other.total == entry.total)
  F64(tied.sum(it => gains[it.row])) / F64(tied.size)
}

fn discounted(gains: [F64]) -> F64 {
  var total = 0.0
  for place, gain in gains[..min(gains.size, depth)] { total += gain / F64(place + 2).log2() }

  total
}

// The quality of each search under one formula, and their mean.
pub data Report { searches: List<Quality>, mean: Quality }

pub fn Report.new(formula: Formula, searches: [Search]) -> Report {
  qualities = searches.map(search => of_search(formula, search))
  Report { mean: qualities.sum().div(max(qualities.size, 1), :half_up), searches: qualities }
}
