// The search that's open, and the results in it that are selected.
import ../rules/gap { Gap }
import ../rules/outcomes
import ../rules/ranking { Ranking }
import ../rules/tiny_values
import ../rules/score { Breakdown }
import ./changes
import ./pad

pub type Letter = a | b

pub data Pick {
  key letter: Letter,
  row: Size,
  title: Text,
  breakdown: Breakdown,
  parts_in_use: List<Bool>,
  tiny_parts: List<Bool>,
}

data Selection { epoch: Int, search: Size = 0, row: Size = 0, compared_row: Size? = none }

var last_selection = top_of(0)

// A selection means nothing once the data has been replaced.
live selection = if @last_selection.epoch == changes.selection_epoch {
  @last_selection
} else {
  Selection { epoch: changes.selection_epoch }
}

pub live search_index = @selection.search
pub live search = pad.data.searches[@search_index]
pub live ranked = Ranking(pad.formula, @search.results)
pub live baseline_ranked = pad.baseline.map(it => Ranking(it, @search.results))

pub live picks: List<Pick> = match @selection.compared_row {
  some(other) => [pick(:a, @selection.row), pick(:b, other)]
  none => [pick(:a, @selection.row)]
}

// A's score less B's, if there are two results and both have scores.
pub live difference = gap_between(@picks)

pub fn open_search(index: Size) {
  if index != @search_index { @last_selection = top_of(index) }
}

pub fn select(row: Size) {
  @last_selection = Selection { ..@selection, row, compared_row: none }
}

pub fn toggle_comparison(row: Size) {
  compared_row: Size? = if letter_of(row) is none { row } else { none }
  @last_selection = Selection { ..@selection, compared_row }
}

pub fn letter_of(row: Size) -> Letter? { @picks.first_where(it => it.row == row)?.letter }

fn top_of(index: Size) -> Selection {
  top = Ranking(pad.formula, pad.data.searches[index].results).order.first()
  Selection { epoch: changes.selection_epoch, search: index, row: top?.row else 0 }
}

fn pick(letter: Letter, row: Size) -> Pick {
  breakdown = @ranked.breakdowns[row]
  parts_in_use = outcomes.parts_in_use(pad.formula, breakdown.outcomes)
  found = @search.results[row]
  tiny_parts = tiny_values.tiny_parts(pad.formula, found, breakdown.outcomes)
  Pick { letter, row, title: found.title, breakdown, parts_in_use, tiny_parts }
}

fn gap_between(chosen: [Pick]) -> Gap? {
  [a, b] = chosen else return none
  Gap(try a.breakdown.score(), try b.breakdown.score())
}
