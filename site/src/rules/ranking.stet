// Puts one search's results in order. A result is known by its row, which is its position in the
// search as it was supplied.
import ./dataset { Result }
import ./formula { Formula }
import ./number { Number }
import ./score { Breakdown }

pub data Entry { row: Size, total: Number }

pub type Ranking {
  pub readonly breakdowns: List<Breakdown>,  // There's one for each row.
  pub readonly order: List<Entry>,
  pub readonly set_aside: List<Size>,
}
  // A higher score comes first, and a tie goes to the earlier row. So no row is there twice.
  claim every later in 0..@order.size {
    every earlier in 0..later { goes_before(@order[earlier], @order[later]) }
  }
  // A result is ranked by the total that its breakdown shows.
  claim every entry in @order { @breakdowns.get(entry.row)?.score()?.total == entry.total }
  // Every result is ranked if it has a score, and set aside if it doesn't.
  claim every row in 0..@breakdowns.size {
    if @breakdowns[row].score() is some(score) {
      @order.has(Entry { row, total: score.total }) and not @set_aside.has(row)
    } else {
      @set_aside.has(row)
    }
  }
  // Those that are set aside are listed once each, in the order of their rows.
  claim every later in 0..@set_aside.size {
    @set_aside[later] < @breakdowns.size
      and every earlier in 0..later { @set_aside[earlier] < @set_aside[later] }
  }

spec fn goes_before(a: Entry, b: Entry) -> Bool {
  a.total > b.total or (a.total == b.total and a.row < b.row)
}

pub fn Ranking.new(formula: Formula, results: [Result]) -> Ranking {
  claim result.breakdowns == results.map(it => Breakdown(formula, it.features))

  arrange(results.map(it => Breakdown(formula, it.features)))
}

fn arrange(take breakdowns: List<Breakdown>) -> Ranking {
  claim result.breakdowns == breakdowns

  var order = List<Entry>(), set_aside = List<Size>()
  for row, breakdown in breakdowns {
    invariant every j in 0..order.size {
      every i in 0..j { order[i].row < order[j].row }
    }

    match breakdown.score() {
      some(score) => order.push(Entry { row, total: score.total })
      none => set_aside.push(row)
    }
  }

  order.sort_by(entry => (-entry.total, entry.row))
  Ranking { breakdowns, order, set_aside }
}

// Places count from 0. A result that's set aside has none.
pub fn Ranking.place_of(self, row: Size) -> Size? {
  claim match result {
    some(place) => @order[place].row == row
    none => every entry in @order { entry.row != row }
  }

  @order.find_where(entry => entry.row == row)
}

// Two results that tie under two formulas are in the same order under both, whatever else moved.
pub proof fn ties_never_swap(before: Ranking, after: Ranking, upper: Size, lower: Size) {
  require upper < lower < before.order.size, before.order[upper].total == before.order[lower].total
  claim every i in 0..after.order.size {
    every j in 0..after.order.size {
      if after.order[i].row == before.order[upper].row
          and after.order[j].row == before.order[lower].row
          and after.order[i].total == after.order[j].total {
        i < j
      }
    }
  }
}

pub fn Ranking.is_tied(self, entry: Entry) -> Bool {
  claim result == any row in 0..@breakdowns.size {
    row != entry.row and @breakdowns[row].score()?.total == entry.total
  }

  @order.any(other => other.total == entry.total and other.row != entry.row)
}
