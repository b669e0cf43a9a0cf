// The formula worked out for the selected results, a term to a line, down to their scores.
import ../rules/formula { Term }
import ../rules/tiny_values
import ../rules/score
import ../state/focus { Pick }
import ../state/pad
import ./annotated { Annotated }
import ./comparison { Advantage, Explanation, Tug }
import ./term_colors { color_of }

pub view Ledger() {
  live tiny_counts = tiny_values.count_by_term(pad.formula, pad.data.searches)

  <section class="ledger" aria-label="Breakdown" class.stale={pad.has_mistake}>
    for pick in focus.picks {
      <h2 class="pick-{pick.letter.name}">
        <span class="letter">{pick.letter.name}</span>
        <span class="picked">{pick.title}</span>
        if pick.letter == :a and not pad.has_mistake {
          <span class="hint">"↔ Drag any boxed number to tune it"</span>
        }
      </h2>
    }
    if focus.picks is [a, b] { <Explanation a={a} b={b}/> }
    <ol>
      for i, term in pad.formula.terms key i {
        <TermLine index={i} term={term} tiny_count={@tiny_counts[i]}/>
      }
    </ol>
    <div class="line sum">
      <span class="sign">"="</span>
      <b>"Score"</b>
      <div class="amounts">
        for pick in focus.picks { <Total pick={pick}/> }
        if focus.difference is some(gap) { <Advantage difference={gap.total}/> }
      </div>
    </div>
  </section>
}

view TermLine(index: Size, term: Term, tiny_count: Int) {
  live has_failed = focus.picks.any(pick => pick.breakdown.outcomes[term.part] is :failed(_))

  <li class="line term-{color_of(index)}" class.failing={@has_failed}>
    <div class="signed">
      <span class="sign">
        if term.is_subtracted { "−" } else { "+" }
      </span>
      <Annotated term={term}/>
    </div>
    <div class="amounts" class.with-tug={focus.difference is not none}>
      for pick in focus.picks {
        match score.share_of(term, pick.breakdown.outcomes) {
          some(share) => <span class="share pick-{pick.letter.name}">"{share}"</span>
          none => <span class="share loss">"fails"</span>
        }
      }
      if focus.difference is some(gap) {
        <Advantage difference={gap.by_term[index]}/>
        <Tug difference={gap.by_term[index]} widest={gap.widest()}/>
      }
    </div>
    if tiny_count > 0 {
      <small class="rounding">"Rounds to 0 for {tiny_count.with_noun("result", "results")}"</small>
    }
  </li>
}

view Total(pick: Pick) {
  match pick.breakdown.verdict {
    :scored(it) => <b class="total pick-{pick.letter.name}">"{it.total}"</b>
    :set_aside(_, _) => <b class="total loss">"none"</b>
  }
}
