// Counts the searches of one mean that gain, suffer and stay the same between two formulas.
import ./dataset { Role, Search }
import ./quality { Quality, Report }

// `worst` is the position of the one that suffers most, or the earliest of several.
pub data Tally { gain: Int = 0, suffer: Int = 0, same: Int = 0, worst: Size? = none }

pub fn Tally.new(before: Report, after: Report, searches: [Search], role: Role) -> Tally {
  var tally = Tally {}, worst_change: Quality = 0
  for i, search in searches {
    if search.role != role { continue }
    change = after.searches[i] - before.searches[i]
    if change > 0 {
      tally.gain += 1
    } else if change < 0 {
      tally.suffer += 1
    } else {
      tally.same += 1
    }

    if change < worst_change { (tally.worst, worst_change) = (i, change) }
  }

  tally
}
