import test_tabs { BrowserTab, css, open_tab }

import ../rules/dataset
import ../rules/model { Note, Sheet }
import ../rules/parser
import ../rules/tiny_values
import ../rules/score { Breakdown }
import ../steps { open_csv }

fn notes_from(
  part: Size,
  read: Formula,
  worked: [Outcome],
  in_use: [Bool],
  tiny: [Bool],
) -> List<Note> {
  (step, span) = (read.parts[part].step, read.parts[part].span)
  if step is :constant(_) { return [] }

  note = Note {
    source: read.quote(span),
    label: label(worked[part], step, part, tiny[part]),
    is_needed: in_use[part],
  }

  [note] + step.inputs().flat_map(input => notes_from(input, read, worked, in_use, tiny))
}

test "a random formula is read, worked out and labeled as the model says" (seed: Int) {
  terms = model.random_terms(seed)
  read = parser.parse(model.text_of(terms), ["x", "y"])
  for found in dataset.read(model.csv).searches[0].results {
    (breakdown, expected) = (Breakdown(read, found.features), Sheet(terms, found))
    worked = breakdown.outcomes
    in_use = outcomes.parts_in_use(read, worked)
    tiny = tiny_values.tiny_parts(read, found, worked)
    expect read.terms.flat_map(term => notes_from(term.part, read, worked, in_use, tiny))
      == expected.notes
    expect read.terms.map(term => score.share_of(term, worked)) == expected.shares
    expect breakdown.score()?.total == expected.total()
  }
}

fn open_model_data() -> BrowserTab {
  tab = open_tab("/")
  open_csv(tab, model.csv)
  tab
}

// `values` selects what's written above the parts for one result, and `column` its figures.
fn expect_sheet(tab: BrowserTab, values: Str, column: Str, sheet: Sheet) {
  expect tab.texts(css(values)) == sheet.notes.map(it => it.label)
  expect tab.texts(css("{values}.unused"))
    == sheet.notes.filter(it => not it.is_needed).map(it => it.label)
  expect tab.texts(css("{values}.origin"))
    == sheet.notes.map(it => it.label).filter(it => it is "missing" | "undefined" | "too large")
  expect tab.texts(css(".share{column}"))
    == sheet.shares.map(it => it.map(share => "{share}") else "fails")
  expect tab.texts(css(".total{column}")) == [sheet.total().map(total => "{total}") else "none"]
}

// A term as it should be quoted, so that as a formula of its own it would score its share.
fn quoted(term: model.Term) -> Text {
  text = model.text_of([term])
  text.strip_prefix("+ ") else text
}

// The term that does most for one result against another. None is named without a gap to explain,
// or if there's only one.
fn strongest(terms: [model.Term], one: Sheet, other: Sheet) -> Text? {
  if terms.size == 1 or one.total() == other.total() { return none }

  var found: Text? = none, most: number.Number = 0
  for i, term in terms {
    lead = (try one.shares[i]) - (try other.shares[i])
    if lead > most { (found, most) = (quoted(term), lead) }
  }

  found
}

test "the page shows what the model does, for random formulas and every pair of results"
    with test_tabs {
  set_time_limit(180s)
  tab = open_model_data()
  results = dataset.read(model.csv).searches[0].results
  for seed in 0..48 {
    terms = model.random_terms(seed)
    sheets = results.map(it => Sheet(terms, it))
    (a, b) = (seed % 5, (seed + 1 + seed / 5 % 4) % 5)
    tab.type("Formula", "")
    tab.paste("Formula", model.text_of(terms))
    tab.press_in(css(".title", text: results[a].title), "enter")
    expect_sheet(tab, ".value", "", sheets[a])

    tab.press_in("Compare with {results[b].title}", "enter")
    expect_sheet(tab, ".value.pick-a", ":nth-child(1)", sheets[a])
    expect_sheet(tab, ".value:is(.pick-b, .shared)", ":nth-child(2)", sheets[b])
    for i in 0..terms.size {
      has_failed = sheets[a].shares[i] is none or sheets[b].shares[i] is none
      expect tab.is_visible(css("li.term-{i}.failing")) == has_failed
      count = model.count_tiny(terms[i], terms, results)
      expect tab.texts(css(".term-{i} .rounding")).join("")
        == (if count == 0 { "" } else { "Rounds to 0 for {count.with_noun("result", "results")}" })
    }

    drawn = tab.texts(css("li .sign, .words, .constant")).join("").replace("−", "-")
    expect drawn.words().list().join("") == model.text_of(terms).words().list().join("")

    // The sort is stable, so ties stay in the order of their rows.
    rows =
      [0, 1, 2, 3, 4].sorted_by(row => (sheets[row].total() is none, -(sheets[row].total() else 0)))
    expect tab.texts(css(".title")) == rows.map(row => results[row].title)
    expect tab.texts(css(".results .score"))
      == rows.filter_map(row => sheets[row].total()).map(it => "{it}")

    (upper, lower) = if rows.first_where(it => it == a or it == b) == a { (a, b) } else { (b, a) }
    expect tab.texts(css(".explanation code")) == [(upper, lower), (lower, upper)].filter_map(
      it => strongest(terms, sheets[it.0], sheets[it.1])
    )
    failing = rows.filter_map(row => sheets[row].shares.find_where(it => it is none))
    expect tab.texts(css(".why code")) == failing.map(i => quoted(terms[i]))
  }
}

test "a step that rounds to zero says so, and the next step uses 0" with test_tabs {
  tab = open_tab("/")
  tab.type("Formula", "clicks * {each("decay", "gauss")}(age_days, 7)")
  expect tab.texts(css(".picked")) == ["A sourdough starter in seven days"]
  expect tab.texts(css(".value, .total")) == ["0", "48000", "≈0", "1100", "0.0000"]
}

test "a cell that rounds to zero is told from a zero and a blank, even after a reload"
    with test_tabs {
  tab = open_tab("/")
  open_csv(tab, "search,title,grade,x\nq,a,3,0.00004\nq,b,1,0\nq,c,0,\nq,d,0,0.00005")
  tab.type("Formula", "x")
  for _ in 0..2 {
    for (title, shown) in [("a", "≈0"), ("b", "0"), ("c", "missing"), ("d", "0.0001")] {
      tab.press_in(css(".title", text: title), "enter")
      expect tab.texts(css(".value")) == [shown]
      expect tab.texts(css(".rounding")) == ["Rounds to 0 for 1 result"]
    }

    expect tab.texts(css(".result:has(.tie) .title")) == ["a", "b"]
    tab.press_in(css(".title", text: "a"), "enter")
    tab.press_in("Compare with b", "enter")
    expect tab.texts(css(".value")) == ["≈0", "0"]
    tab.reload()
  }
}
