// The search that's open, and the results in it that are selected.
import ../rules/outcomes
import ../rules/ranking { Ranking }
import ../rules/score { Breakdown }
import ./pad

pub type Letter = a | b

pub data Pick {
  key letter: Letter,
  row: Size,
  title: Text,
  breakdown: Breakdown,
  parts_in_use: List<Bool>,
}

pub var search_index: Size = 0
var selected_row = top_row(0)

pub live search = pad.data.searches[@search_index]
pub live ranked = Ranking(pad.formula, @search.results)
pub live picks: List<Pick> = [pick(:a, @selected_row)]

pub fn open_search(index: Size) {
  if index == @search_index { return }
  @search_index = index
  select(top_row(index))
}

pub fn select(row: Size) { @selected_row = row }

pub fn letter_of(row: Size) -> Letter? { @picks.first_where(it => it.row == row)?.letter }

fn top_row(index: Size) -> Size {
  Ranking(pad.formula, pad.data.searches[index].results).order.first()?.row else 0
}

fn pick(letter: Letter, row: Size) -> Pick {
  breakdown = @ranked.breakdowns[row]
  parts_in_use = outcomes.parts_in_use(pad.formula, breakdown.outcomes)
  Pick { letter, row, title: @search.results[row].title, breakdown, parts_in_use }
}
