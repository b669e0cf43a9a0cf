// Judges an order against the relevance grades, by normalized discounted cumulative gain (NDCG).
import ./dataset { Grade, Role, Search }
import ./formula { Formula }
import ./ranking { Entry, Ranking }
import ./score { Breakdown }

// How many of the top places count.
pub const depth = 5

// From 0 to 1. It's rounded once, so that a change is the difference of two figures on the screen.
pub type Quality = Decimal(3)

// The best order includes results that were set aside, so losing a good one costs quality. A search
// with no relevant result gets 0, as it does in trec_eval.
fn of_search(search: Search, order: [Entry]) -> Quality {
  gains = search.results.map(it => gain_of(it.grade))
  best = discounted(gains.sorted().reversed().map(it => F64(it)))
  if best == 0.0 { return 0 }

  achieved = discounted(order[..min(order.size, depth)].map(it => tie_gain(it, order, gains)))
  Quality.from_float(achieved / best, :half_up) else panic("no order gains more than the best")
}

// Whether a result's grade counts toward quality, as it does if it ties with the last top place.
pub fn counts(entry: Entry, order: [Entry]) -> Bool {
  order.size <= depth or entry.total >= order[depth - 1].total
}

fn gain_of(grade: Grade) -> Int { (1 << grade) - 1 }

// A place earns the mean gain of all the results that have its score, however far down they go. The
// gains are added as whole numbers, so their order can't change even the last digit.
fn tie_gain(entry: Entry, order: [Entry], gains: [Int]) -> F64 {
  tied = order.filter(other => other.total == entry.total)
  F64(tied.sum(it => gains[it.row])) / F64(tied.size)
}

fn discounted(gains: [F64]) -> F64 {
  var total = 0.0
  for place, gain in gains[..min(gains.size, depth)] { total += gain / F64(place + 2).log2() }

  total
}

// The quality of each search under one formula, their means, and the rows that each sets aside.
// With none held out, the tuning mean is that of all the searches, and the other isn't shown.
pub data Report {
  searches: List<Quality>,
  tuning_mean: Quality,
  held_out_mean: Quality,
  set_aside: List<List<Size>>,
}

pub fn Report.new(formula: Formula, searches: [Search]) -> Report {
  claim result.set_aside.size == searches.size and every i in 0..searches.size {
    lists_the_unscored(result.set_aside[i], formula, searches[i])
  }

  claim result.searches.size == searches.size and every i in 0..searches.size {
    result.searches[i] == of_search(searches[i], Ranking(formula, searches[i].results).order)
  }

  claim is_mean(result.tuning_mean, result.searches, searches, :tuning)
  claim is_mean(result.held_out_mean, result.searches, searches, :held_out)

  var qualities = List<Quality>(), set_aside = List<List<Size>>()
  for search in searches {
    ranked = Ranking(formula, search.results)
    qualities.push(of_search(search, ranked.order))
    set_aside.push(ranked.set_aside)
  }

  Report {
    tuning_mean: mean_of(qualities, searches, :tuning),
    held_out_mean: mean_of(qualities, searches, :held_out),
    searches: qualities,
    set_aside,
  }
}

pub spec fn is_report_on(report: Report, formula: Formula, searches: [Search]) -> Bool {
  Report(formula, searches) returns _ and report == Report(formula, searches)
}

fn mean_of(qualities: [Quality], searches: [Search], role: Role) -> Quality {
  proved require qualities.size == searches.size
  claim is_mean(result, qualities, searches, role)

  var total: Quality = 0, count = 0
  for i, search in searches {
    if search.role != role { continue }
    total += qualities[i]
    count += 1
  }

  total.div(max(count, 1), :half_up)
}

// It's the mean of just those searches that have the role, with a half rounded away from zero.
pub spec fn is_mean(mean: Quality, qualities: [Quality], searches: [Search], role: Role) -> Bool {
  require qualities.size == searches.size

  total = total_of(qualities, searches, role)
  count = max(searches.count(search => search.role == role), 1)
  twice_the_error = 2 * (mean.units * count - total).abs()
  twice_the_error < count or (twice_the_error == count and (mean.units * count).abs() > total.abs())
}

pub spec fn total_of(qualities: [Quality], searches: [Search], role: Role) -> Int {
  require qualities.size == searches.size

  range_list(0, searches.size)
    .sum(i => if searches[i].role == role { qualities[i].units } else { 0 })
}

pub fn Report.mean(self, role: Role) -> Quality {
  match role {
    :tuning => @tuning_mean
    :held_out => @held_out_mean
  }
}

spec fn lists_the_unscored(rows: [Size], formula: Formula, search: Search) -> Bool {
  (every row in rows { row < search.results.size }) and every row in 0..search.results.size {
    rows.has(row) == (Breakdown(formula, search.results[row].features).score() is none)
  }
}

// Whether every result that had a score before still has one. Counting them wouldn't do, since one
// can gain a score as another loses it.
pub fn Report.keeps_scores_of(self, before: Report) -> Bool {
  require @set_aside.size == before.set_aside.size
  claim result == every i in 0..@set_aside.size {
    every row in @set_aside[i] { before.set_aside[i].has(row) }
  }

  for i, rows in @set_aside {
    if not rows.all(row => before.set_aside[i].has(row)) { return false }
  }

  true
}
