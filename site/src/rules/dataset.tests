const header = "search,title,grade,x\n"

fn complaint(text: Str) -> Text {
  _ = read(text) catch e { return e.message }
  "no complaint"
}

test "the sample has six searches of eight results" {
  expect sample().searches.map(search => search.results.size) == [8, 8, 8, 8, 8, 8]
}

test "rows are grouped by search, and keep their order" {
  found = read("{header}tea,B,1,0\njam,C,2,0\n tea ,A,3,0")
  expect found.searches.map(search => search.query) == ["tea", "jam"]
  expect found.searches[0].results.map(it => "{it.title}{it.grade}") == ["B1", "A3"]
}

test "a blank cell is missing, a zero isn't, and long fractions are rounded" {
  results = read("{header}q,A,1, \nq,B,1,0\nq,C,1,0.123456").searches[0].results
  expect results[0].features.get("x") is none
  expect results[1].features.get("x") == 0
  expect results[2].features.get("x") == 0.1235
}

test "a cell is tiny if it isn't zero but rounds to 0, however it's written" {
  (digits, is_zero) = each(
    ("0", true),
    ("00.000", true),
    (".00004", false),
    ("0.0000499", false),
    ("0.{"0".repeat(400)}1", false),
  )
  cell = "{each("", " -", "+")}{digits}{each("", "e0 ", "E-7", "e-400")}"
  found = read("search,title,grade,x,y,z\nq,A,1,0,{cell},5e-5").searches[0].results[0]
  expect found.features.values() == [0, 0, 0.0001]
  expect found.tiny_features == Set.of(if is_zero { List<Text>() } else { ["y"] })
}

type Query = tea | jam | pie
data Line { query: Query, grade: Grade, x: Value?, y: Value? }

test "each result keeps its own cells and its place in the file" (first: Line, rest: List<Line>) {
  lines = [first] + rest
  var text = "search,title,grade,x,y"
  for i, line in lines {
    text.add("\n{line.query.name},{-i},{line.grade},{cell_for(line.x)},{cell_for(line.y)}")
  }

  found = read(text)
  expect found.result_count() == lines.size
  for search in found.searches {
    rows = List.filled_by(lines.size, i => i).filter(i => lines[i].query.name == search.query)
    expect search.results.map(it => it.title) == rows.map(i => "{-i}")
    expect search.results.map(it => (it.grade, it.features.get("x"), it.features.get("y")))
      == rows.map(i => (lines[i].grade, lines[i].x, lines[i].y))
  }
}

fn cell_for(feature: Value?) -> Text { feature.map(value => "{value}") else "" }

test "the median leaves out what's missing" {
  expect read("{header}q,A,1,9\nq,B,1,\nq,C,1,\nr,D,1,2\nr,E,1,5").median("x") == 5
  expect read("{header}q,A,1,").median("x") is none
}

test "bad data is refused, with its row" {
  expect complaint(header) == "It needs a header and at least one result."
  expect complaint(header + "q,A,1,1\n".repeat(501)) == "It has over 500 results."
  expect complaint("a,b,c,d\nq,A,1,1").starts_with("The columns have to be")
  expect complaint("search,title,grade,my x\nq,A,1,1").starts_with("“my x” can't be")
  expect complaint("search,title,grade,x,x\nq,A,1,1,1") == "Two columns are called x."
  expect complaint("{header}q,A,1,1\nq,B,1") == "Row 3: it needs 4 cells, and has 3."
  expect complaint("{header}q,,1,1") == "Row 2: it needs a search and a title."
  expect complaint("{header}q,A,4,1") == "Row 2: a grade has to be 0, 1, 2 or 3."
  expect complaint("{header}q,A,1,{each("n/a", "NaN", "1e30")}").contains("isn't a number")
  expect complaint("{header}q,\"A,1,1").starts_with("This isn't valid CSV")
}

test "a bad row has the number that a spreadsheet shows, even after blank lines" {
  text = "\u{feff}{header}q,\"Two\nlines\",1,1\r\n\r\nr,B,1,1\n\ns,C,9,1"
  expect complaint(text) == "Row 6: a grade has to be 0, 1, 2 or 3."
}
