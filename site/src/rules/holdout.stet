// Chooses which searches are held out from tuning. A search is known by its query.
import ./dataset { Dataset, Search }

// Holds out the searches that are named, and releases the rest. If that would leave nothing to tune
// on, none is held out.
pub fn apply(data: Dataset, queries: [Text]) -> Dataset {
  // There's always a search left to tune on.
  claim data.searches.is_empty() or any search in result.searches { search.role == :tuning }
  claim result.searches.size == data.searches.size and every i, search in result.searches {
    (search.role == :held_out)
      == (queries.has(data.searches[i].query)
        and not data.searches.all(it => queries.has(it.query)))
  }

  var split = data
  leaves_one = split.searches.any(search => not queries.has(search.query))
  for edit search in split.searches {
    search.role = if leaves_one and queries.has(search.query) { :held_out } else { :tuning }
  }

  split
}

pub fn queries_of(data: Dataset) -> List<Text> {
  data.searches.filter(search => search.role == :held_out).map(search => search.query)
}

pub fn every_third(data: Dataset) -> List<Text> {
  List.filled_by(data.searches.size / 3, i => data.searches[3 * i + 2].query)
}
