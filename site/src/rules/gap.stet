// Where two scores part ways.
import ./number { Number }
import ./score { Score }

// One score less another, term by term.
pub type Gap { pub readonly by_term: List<Number>, pub readonly total: Number }
  // The terms account for the whole gap, with nothing left over.
  claim @total == @by_term.sum()

pub fn Gap.new(a: Score, b: Score) -> Gap {
  require a.shares.size == b.shares.size
  claim result.total == a.total - b.total and result.by_term.size == a.shares.size
  claim every i in 0..a.shares.size { result.by_term[i] == a.shares[i] - b.shares[i] }

  var by_term = List<Number>()
  for i, share in a.shares { by_term.push(share - b.shares[i]) }
  Gap { by_term, total: a.total - b.total }
}

// The term that does most for the first score, if any favors it.
pub fn Gap.strongest_term(self) -> Size? {
  claim match result {
    some(term) => @by_term[term] > 0 and every other in @by_term { other <= @by_term[term] }
    none => every difference in @by_term { difference <= 0 }
  }

  most = try @by_term.max()
  if most > 0 { @by_term.find(most) } else { none }
}

pub fn Gap.widest(self) -> Number { @by_term.map(difference => difference.abs()).max() else 0 }
