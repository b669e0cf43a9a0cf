// The search that's open, and the results in it that are selected.
import ../rules/gap { Gap }
import ../rules/outcomes
import ../rules/ranking { Ranking }
import ../rules/score { Breakdown }
import ./pad

pub type Letter = a | b

pub data Pick {
  key letter: Letter,
  row: Size,
  title: Text,
  breakdown: Breakdown,
  parts_in_use: List<Bool>,
}

pub var search_index: Size = 0
var selected_row = top_row(0)
var compared_row: Size? = none

pub live search = pad.data.searches[@search_index]
pub live ranked = Ranking(pad.formula, @search.results)

pub live baseline_ranked = Ranking(pad.baseline, @search.results)

pub live picks: List<Pick> = match @compared_row {
  some(other) => [pick(:a, @selected_row), pick(:b, other)]
  none => [pick(:a, @selected_row)]
}

// A's score less B's, if there are two results and both have scores.
pub live difference = gap_between(@picks)

pub fn open_search(index: Size) {
  if index == @search_index { return }
  @search_index = index
  select(top_row(index))
}

pub fn select(row: Size) {
  @selected_row = row
  @compared_row = none
}

pub fn toggle_comparison(row: Size) {
  @compared_row = if @compared_row == row or @selected_row == row { none } else { row }
}

pub fn letter_of(row: Size) -> Letter? { @picks.first_where(it => it.row == row)?.letter }

fn top_row(index: Size) -> Size {
  Ranking(pad.formula, pad.data.searches[index].results).order.first()?.row else 0
}

fn pick(letter: Letter, row: Size) -> Pick {
  breakdown = @ranked.breakdowns[row]
  parts_in_use = outcomes.parts_in_use(pad.formula, breakdown.outcomes)
  Pick { letter, row, title: @search.results[row].title, breakdown, parts_in_use }
}

fn gap_between(chosen: [Pick]) -> Gap? {
  [a, b] = chosen else return none
  Gap(try a.breakdown.score(), try b.breakdown.score())
}
