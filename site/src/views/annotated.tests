import ../rules/dataset
import ../rules/model { Note, Sheet }
import ../rules/parser
import ../rules/score { Breakdown }

fn notes_from(part: Size, read: Formula, worked: [Outcome], in_use: [Bool]) -> List<Note> {
  (step, span) = (read.parts[part].step, read.parts[part].span)
  if step is :constant(_) { return [] }

  note = Note {
    source: read.quote(span),
    label: label(worked[part], step, part),
    is_needed: in_use[part],
  }

  [note] + step.inputs().flat_map(input => notes_from(input, read, worked, in_use))
}

test "a random formula is read, worked out and labeled as the model says" (seed: Int) {
  terms = model.random_terms(seed)
  read = parser.parse(model.text_of(terms), ["x", "y"])
  for found in dataset.read(model.csv).searches[0].results {
    (breakdown, expected) = (Breakdown(read, found.features), Sheet(terms, found.features))
    worked = breakdown.outcomes
    in_use = outcomes.parts_in_use(read, worked)
    expect read.terms.flat_map(term => notes_from(term.part, read, worked, in_use))
      == expected.notes
    expect read.terms.map(term => score.share_of(term, worked)) == expected.shares
    expect breakdown.score()?.total == expected.total()
  }
}
