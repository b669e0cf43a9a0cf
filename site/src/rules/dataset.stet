// The searches to rank, read from CSV. Its columns are search, title and grade, and then one for
// each feature.
import csv

import ./number { Value }
import ./outcomes { Features }
import ./tokens

// How relevant a person judged a result to be.
pub type Grade = Int where 0 <= it <= 3

// `tiny_features` are those whose cells aren't zero, but were rounded to 0.
pub data Result { title: Text, grade: Grade, features: Features, tiny_features: Set<Text> }

// Constants are tuned on some searches, and the gain is checked on those that are held out.
pub type Role = tuning | held_out

// The results stay in the order of their rows, which is the order that settles ties.
pub data Search { query: Text, results: List<Result>, role: Role = :tuning }

pub data Dataset { features: List<Text>, searches: List<Search> }

pub data BadData { message: Text }

// Scrubbing scores every result a hundred times, which has to take no more than a moment.
pub const max_results = 500

const fixed_columns: List<Text> = ["search", "title", "grade"]

pub const sample_csv: Str = embed "sample.csv"

pub fn sample() -> Dataset {
  read(sample_csv) catch _ { panic("a test reads the sample") }
}

pub fn read(text: Str) -> Dataset fails BadData {
  rows = rows_of(text) catch e { fail BadData { message: "This isn't valid CSV: {e}." } }
  if rows.size < 2 {
    fail BadData { message: "It needs a header and at least one result." }
  }

  if rows.size - 1 > max_results {
    fail BadData { message: "It has over {max_results} results." }
  }

  features = feature_names(rows[0].cells)
  var by_query = Map<Text, List<Result>>()
  for row in rows[1..] {
    found = read_result(row.cells, features) catch e {
      fail BadData { message: "Row {row.number}: {e.message}" }
    }

    by_query.get_or_insert(row.cells[0].trim(), []).push(found)
  }

  Dataset { features, searches: by_query.map((query, results) => Search { query, results }) }
}

// Blank lines are skipped, but count toward a row's number, as they do in a spreadsheet.
data Row { number: Size, cells: List<Text> }

fn rows_of(text: Str) -> List<Row> {
  var reader = csv.reader(text, ','), rows = List<Row>()
  while reader.next() {
    rows.push(Row { number: reader.row_number, cells: reader.row })
  }

  rows
}

fn feature_names(header: [Text]) -> List<Text> fails BadData {
  columns = header.map(cell => Text(cell.trim()))
  if columns.size <= fixed_columns.size or columns[..fixed_columns.size] != fixed_columns {
    fail BadData { message: "The columns have to be search, title, grade, and then the features." }
  }

  names = columns[fixed_columns.size..]
  for i, name in names {
    if not tokens.is_name(name) {
      fail BadData { message: "“{name}” can't be a feature's name. Use one such as title_match." }
    }

    if names[..i].has(name) { fail BadData { message: "Two columns are called {name}." } }
  }

  names
}

fn read_result(row: [Text], names: [Text]) -> Result fails BadData {
  // A result has just those features whose cells aren't blank.
  claim if succeeds {
    every name: Text {
      result.features.has(name)
        == any i in 0..names.size { names[i] == name and not row[3 + i].is_blank() }
    }
  }

  width = fixed_columns.size + names.size
  if row.size != width {
    fail BadData { message: "it needs {width} cells, and has {row.size}." }
  }

  if row[0].is_blank() or row[1].is_blank() {
    fail BadData { message: "it needs a search and a title." }
  }

  grade = read_grade(row[2]) else fail BadData { message: "a grade has to be 0, 1, 2 or 3." }

  var features = Features(), tiny_features = Set<Text>()
  for i, name in names {
    cell = row[fixed_columns.size + i]
    value = read_feature(cell) else continue
    features[name] = value
    if value == 0 and not spells_zero(cell) { tiny_features.add(name) }
  }

  Result { title: row[1].trim(), grade, features, tiny_features }
}

fn read_grade(cell: Str) -> Grade? { Grade.of(try cell.trim().to_int()) }

fn read_feature(cell: Str) -> Value? fails BadData {
  // A blank cell is a missing feature, and no other cell is.
  claim if cell.is_blank() { succeeds and result is none } else { fails or result is not none }

  if cell.is_blank() { return none }
  value = read_rounded(cell.trim())
    else fail BadData { message: "“{cell}” isn't a number within 100 billion of zero." }
  value
}

// Exported features often have more than four places.
fn read_rounded(text: Str) -> Value? {
  Value.of(try number.Number.from_float(try text.to_float(), :half_up))
}

// This goes by the digits before any exponent, since even a float reads 1e-400 as 0.
fn spells_zero(cell: Str) -> Bool {
  not cell.lower_ascii().cut('e').0.bytes.any(c => c is '1'..='9')
}

pub fn Dataset.result_count(self) -> Int { @searches.sum(search => search.results.size) }

pub fn Dataset.values_of(self, feature: Str) -> List<Value> {
  @searches.flat_map(search => search.results.filter_map(it => it.features.get(feature)))
}

// The middle value among the results that have the feature, or the higher of the middle two.
pub fn Dataset.median(self, feature: Str) -> Value? {
  known = @values_of(feature)
  known.sorted().get(known.size / 2)
}
