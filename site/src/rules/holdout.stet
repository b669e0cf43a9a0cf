// Chooses which searches are held out from tuning. A search is known by its query.
import ./dataset { Dataset, Search }

// Holds out the searches that are named, and releases the rest. If that would leave nothing to tune
// on, none is held out.
pub fn apply(take data: Dataset, queries: [Text]) -> Dataset {
  var split = data
  leaves_one = split.searches.any(search => not queries.has(search.query))
  for edit search in split.searches {
    search.role = if leaves_one and queries.has(search.query) { :held_out } else { :tuning }
  }

  split
}

pub fn queries_of(data: Dataset) -> List<Text> {
  data.searches.filter(search => search.role == :held_out).map(search => search.query)
}

pub fn every_third(data: Dataset) -> List<Text> {
  List.filled_by(data.searches.size / 3, i => data.searches[3 * i + 2].query)
}
