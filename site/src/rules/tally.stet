// Counts the searches of one mean that gain, suffer and stay the same between two formulas.
import ./dataset { Role, Search }
import ./quality { Quality, Report }

// `worst` is the position of the one that suffers most, or the earliest of several.
pub data Tally { gain: Int = 0, suffer: Int = 0, same: Int = 0, worst: Size? = none }

pub fn Tally.new(before: Report, after: Report, searches: [Search], role: Role) -> Tally {
  require before.searches.size == after.searches.size == searches.size
  spec own = range_list(0, searches.size).filter(i => searches[i].role == role)
  claim result.gain == own.count(i => after.searches[i] > before.searches[i])
  claim result.suffer == own.count(i => after.searches[i] < before.searches[i])
  claim result.same == own.count(i => after.searches[i] == before.searches[i])
  claim is_worst(result.worst, before, after, searches, role)

  var tally = Tally {}, worst_change: Quality = 0
  for i, search in searches {
    spec seen = range_list(0, i).filter(j => searches[j].role == role)

    invariant tally.gain == seen.count(j => after.searches[j] > before.searches[j])
    invariant tally.suffer == seen.count(j => after.searches[j] < before.searches[j])
    invariant tally.same == seen.count(j => after.searches[j] == before.searches[j])
    invariant is_worst(tally.worst, before, after, searches[..i], role)
    invariant worst_change
      == (if tally.worst is some(at) { after.searches[at] - before.searches[at] } else { 0 })

    if search.role != role { continue }
    change = after.searches[i] - before.searches[i]
    if change > 0 {
      tally.gain += 1
    } else if change < 0 {
      tally.suffer += 1
    } else {
      tally.same += 1
    }

    if change < worst_change { (tally.worst, worst_change) = (i, change) }
  }

  tally
}

// There's one just if a search of this mean suffers. None suffers more, and no earlier one as much.
spec fn is_worst(
  worst: Size?,
  before: Report,
  after: Report,
  searches: [Search],
  role: Role,
) -> Bool {
  require searches.size <= before.searches.size == after.searches.size

  at = worst else return every i, search in searches {
    search.role != role or after.searches[i] >= before.searches[i]
  }

  if at >= searches.size { return false }
  loss = before.searches[at] - after.searches[at]
  searches[at].role == role and loss > 0 and every i, search in searches {
    other = before.searches[i] - after.searches[i]
    search.role != role or other < loss or (other == loss and i >= at)
  }
}
