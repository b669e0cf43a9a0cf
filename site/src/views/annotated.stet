// One term of the formula, with the selected results' values written above each of its parts.
import ../rules/formula { Formula, Step, Term }
import ../rules/number
import ../rules/outcomes { Outcome }
import ../rules/tokens { Span }
import ../state/focus
import ../state/pad
import ./constant { Constant }

// It takes the focus so that the arrow keys can scroll it, since on a constant they scrub.
pub view Annotated(term: Term) {
  <div class="annotated" tabindex="0" role="group" aria-label="Term {pad.formula.quote_term(term)}">
    <Pieces span={term.span} inputs={[term.part]}/>
  </div>
}

type Piece = words(Text) | part(Size)

// Splits a span into the parts that are in it, and the words and symbols around them.
fn pieces(source: Formula, span: Span, inputs: [Size]) -> List<Piece> {
  var found = List<Piece>(), at = span.start
  for input in inputs {
    inner = source.parts[input].span
    found.push(:words(source.quote(Span { start: at, end: inner.start })))
    found.push(:part(input))
    at = inner.end
  }

  found.push(:words(source.quote(Span { start: at, end: span.end })))
  found.filter(piece => piece != :words(""))
}

view Pieces(span: Span, inputs: List<Size>) {
  <div class="pieces">
    for i, piece in pieces(pad.formula, span, inputs) key i {
      match piece {
        :words(words) => <span class="words">{words}</span>
        :part(part) => <PartBox part={part}/>
      }
    }
  </div>
}

view PartBox(part: Size) {
  step = pad.formula.parts[part].step
  span = pad.formula.parts[part].span

  if step is :constant(amount) {
    <Constant part={part} amount={amount}/>
  } else {
    <div class="part" class.feature={step is :feature(_)}>
      <Values part={part} step={step}/>
      <Pieces span={span} inputs={step.inputs()}/>
    </div>
  }
}

// Where two results agree, one quiet value stands for both, so that the differences stand out.
view Values(part: Size, step: Step) {
  live agree = focus.picks is [a, b]
    and a.breakdown.outcomes[part] == b.breakdown.outcomes[part]
    and a.parts_in_use[part] == b.parts_in_use[part]
    and a.tiny_parts[part] == b.tiny_parts[part]

  <div class="values">
    for pick in focus.picks {
      if @agree and pick.letter == :b { continue }
      outcome = pick.breakdown.outcomes[part]
      <span
        class="value pick-{pick.letter.name}"
        class.shared={@agree}
        class.unused={not pick.parts_in_use[part]}
        class.failed={outcome is :failed(_)}
        class.origin={outcome is :failed(fault) and fault.part == part}
      >
        {label(outcome, step, part, pick.tiny_parts[part])}
      </span>
    }
  </div>
}

fn label(outcome: Outcome, step: Step, part: Size, is_tiny: Bool) -> Text {
  match outcome {
    :value(_) if is_tiny => "≈0"
    :value(value) if step.is_condition() => if value == 0 { "no (0)" } else { "yes (1)" }
    :value(value) => number.plain(value)
    :failed(fault) if fault.part != part => "no value"
    :failed(fault) => match fault.reason {
      :missing(_) => "missing"
      :too_large => "too large"
      else => "undefined"
    }
  }
}
