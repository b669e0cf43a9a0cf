// Says why one of two selected results is above the other.
import ../rules/gap { Gap }
import ../rules/number { Number }
import ../rules/what_if
import ../state/focus { Letter, Pick }
import ../state/pad
import ./term_colors { color_of }

pub view Explanation(a: Pick, b: Pick) {
  <p class="explanation">
    match (a.breakdown.score(), b.breakdown.score()) {
      (some(x), some(y)) if x.total > y.total => <Lead
        leader={:a}
        other={:b}
        lead={Gap(x, y)}
        back={Gap(y, x)}
      />
      (some(x), some(y)) if x.total < y.total => <Lead
        leader={:b}
        other={:a}
        lead={Gap(y, x)}
        back={Gap(x, y)}
      />
      (some(_), some(_)) => {
        "They tie. "
        <Name letter={if a.row < b.row { :a } else { :b }}/>
        " goes first because it comes earlier in the data."
      }
      (none, none) => "Neither can be scored, so there's no gap to explain."
      (first, _) => {
        <Name letter={if first is none { :a } else { :b }}/>
        " can't be scored, so there's no gap to explain."
      }
    }
  </p>
}

view Lead(leader: Letter, other: Letter, lead: Gap, back: Gap) {
  <Name letter={leader}/>
  " is ahead by {number.plain(lead.total)}."
  if lead.by_term.size > 1 and lead.strongest_term() is some(term) {
    " It gains most, {number.plain(lead.by_term[term])}, from "
    <Quote term={term}/>
    "."
  }
  if back.strongest_term() is some(term) {
    " "
    <Name letter={other}/>
    " wins back {number.plain(back.by_term[term])} on "
    <Quote term={term}/>
    "."
  }
  <WhatIf leader={focus.picks[Int(leader)]} other={focus.picks[Int(other)]}/>
}

view WhatIf(leader: Pick, other: Pick) {
  results = focus.search.results
  leading = results[leader.row].features
  loan = what_if.best_loan(pad.formula, results[other.row].features, leading) else return

  if leading.has(loan.feature) {
    " With "
    <Name letter={leader.letter}/>
    "'s {loan.feature}, "
  } else {
    " With no {loan.feature}, like "
    <Name letter={leader.letter}/>
    ", "
  }
  <Name letter={other.letter}/>
  " would score {number.plain(loan.total)}."
}

view Name(letter: Letter) {
  <b class="name pick-{letter.name}">{letter.name.upper_ascii()}</b>
}

view Quote(term: Size) {
  <code class="term-{color_of(term)}">{pad.formula.quote_term(pad.formula.terms[term])}</code>
}

// Says which result a term favors, and by how much.
pub view Advantage(difference: Number) {
  <span class="advantage" class.pick-a={difference > 0} class.pick-b={difference < 0}>
    if difference > 0 {
      "A +{difference}"
    } else if difference < 0 {
      "B +{-difference}"
    } else {
      "even"
    }
  </span>
}

// A bar that leans left for A and right for B.
pub view Tug(difference: Number, widest: Number) {
  if difference == 0 { return }

  width = 50.0 * F64(difference.abs()) / F64(widest)

  <svg class="tug" viewBox="0 0 100 10" preserveAspectRatio="none" aria-hidden="true">
    <rect
      class={if difference > 0 { "pick-a" } else { "pick-b" }}
      x={if difference > 0 { 50.0 - width } else { 50.0 }}
      width={width}
      y="2"
      height="6"
    />
    <path d="M0 5H100M50 0V10"/>
  </svg>
}
