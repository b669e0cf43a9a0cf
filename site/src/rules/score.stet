// Adds up the terms of a formula for one result.
import ./formula { Formula, Term, max_parts }
import ./meaning { is_worked_out }
import ./number { Number }
import ./outcomes { Fault, Features, Outcome, work_out }

// `shares` has what each term adds to the score, with its sign.
pub type Score { pub readonly shares: List<Number>, pub readonly total: Number }
  claim @total == @shares.sum()

pub type Verdict = scored(Score) | set_aside(term: Size, fault: Fault)

// All that the page shows about how one result fared. It has an outcome for each part.
pub type Breakdown { pub readonly outcomes: List<Outcome>, pub readonly verdict: Verdict }

pub fn Breakdown.new(formula: Formula, features: Features) -> Breakdown {
  claim is_worked_out(formula, features, result.outcomes)
  claim follows_from(result.verdict, formula.terms, result.outcomes)
  claim never panics

  worked = work_out(formula, features)
  Breakdown { verdict: add_up(formula.terms, worked), outcomes: worked }
}

// A score has a share from every term, so none can be skipped or counted as zero. A result that's
// set aside names a term that really failed.
pub spec fn follows_from(verdict: Verdict, terms: [Term], worked: [Outcome]) -> Bool {
  match verdict {
    :scored(score) => score.shares.size == terms.size and every i in 0..terms.size {
      worked[terms[i].part] is :value(value)
        and score.shares[i] == (if terms[i].is_subtracted { -value } else { value })
    }
    :set_aside(term, fault) => term < terms.size and worked[terms[term].part] == :failed(fault)
  }
}

// What a term adds to the score. The terms that work have a share even if another one fails.
pub fn share_of(term: Term, worked: [Outcome]) -> Number? {
  claim (result is none) == (worked[term.part] is :failed(_))

  :value(value) = worked[term.part] else return none
  if term.is_subtracted { -value } else { value }
}

// The shares that the page lists add up to the score that it shows.
pub proof fn shares_reproduce_the_score(formula: Formula, features: Features) {
  claim if Breakdown(formula, features) returns breakdown and breakdown.verdict is :scored(score) {
    score.total == score.shares.sum() and every i in 0..score.shares.size {
      share_of(formula.terms[i], breakdown.outcomes) == score.shares[i]
    }
  }
}

fn add_up(terms: [Term], worked: [Outcome]) -> Verdict {
  proved require terms.size <= max_parts, every term in terms { term.part < worked.size }
  claim follows_from(result, terms, worked)
  claim never panics

  var shares = List<Number>()
  for i, term in terms {
    match worked[term.part] {
      :value(value) => shares.push(if term.is_subtracted { -value } else { value })
      :failed(fault) => return :set_aside(i, fault)
    }
  }

  :scored(Score { total: shares.sum(), shares })
}

pub fn Breakdown.score(self) -> read Score? {
  // The claims about a ranking call this, so it needs one of its own.
  claim if @verdict is :scored(it) { result == it } else { result is none }

  :scored(score) = @verdict else return none
  score
}
