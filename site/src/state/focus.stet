// The search that's open.
import ../rules/ranking { Ranking }
import ./pad

pub var search_index: Size = 0

pub live search = pad.data.searches[@search_index]
pub live ranked = Ranking(pad.formula, @search.results)

pub fn open_search(index: Size) { @search_index = index }
