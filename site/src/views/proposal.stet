// What a run of Tune all would change, and what that does to each mean.
import ../rules/formula { Formula, Term }
import ../rules/number
import ../rules/tally { Tally }
import ../rules/tokens { Span }
import ../rules/tuning { Run }
import ../state/pad
import ./change { Change }
import ./means { Counts }

pub view ProposalSummary(run: Run) {
  <p>"It proposes to change {run.changed_parts().size.with_noun("constant", "constants")}."</p>
  if pad.held_out.is_empty() {
    <p class="unchecked">"The gain is unchecked, since no search is held out."</p>
  } else if run.after.held_out_mean < run.before.held_out_mean {
    <p class="fall loss">
      "Warning: the held-out mean falls. This may make your ranking worse on fresh searches."
    </p>
  }
  if run.may_gain_more() {
    <p class="more">"The last round still changed something, so tuning again may gain more."</p>
  }
}

pub view Proposal(run: Run) {
  for role in pad.roles {
    (before, after) = (run.before.mean(role), run.after.mean(role))
    <p class="outlook">
      <span class="name">{means.name_of(role)}</span>
      <b>"{before} → {after}"</b>
      <Change by={after - before}/>
      <Counts tally={Tally(run.before, run.after, pad.data.searches, role)}/>
    </p>
  }
  <ul class="proposed" tabindex="0" aria-label="Proposed changes">
    for part in run.changed_parts() {
      <li>
        <b>
          "{number.plain(run.original.constant(part))} → {number.plain(run.tuned.constant(part))}"
        </b>
        " "
        <InTerm source={run.original} part={part}/>
      </li>
    }
  </ul>
}

// A constant's term, with the constant marked, since a term can have two of the same value.
pub view InTerm(source: Formula, part: Size) {
  (before, constant, after) = split_term(source, part)

  <span class="in-term">"in {before}"<mark>{constant}</mark>{after}</span>
}

fn split_term(source: Formula, part: Size) -> (Text, Text, Text) {
  (term, span) = (source.terms[source.term_of(part)], source.parts[part].span)
  whole = source.quote_term(term)
  end = source.quote_term(Term { ..term, span: Span { ..term.span, end: span.end } }).size
  start = end - (span.end - span.start)
  (whole[..start], whole[start..end], whole[end..])
}
