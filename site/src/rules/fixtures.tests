// Small searches and formulas that the tests share.
import ./dataset { Dataset }
import ./formula { Formula }
import ./parser

// Each row is a search, a grade, and then the features, as in "tea,3,0.5,".
pub fn csv_of(rows: [Text], features: Str = "x,y") -> Text {
  titled = rows.map(row => "{row.cut(',').0},title,{row.cut(',').1 else ""}")
  "search,title,grade,{features}\n{titled.join("\n")}"
}

pub fn data_of(rows: [Text], features: Str = "x,y") -> Dataset {
  dataset.read(csv_of(rows, features: features))
}

pub fn formula_of(text: Str) -> Formula { parser.parse(text, ["x", "y"]) }

// These have x, y and z. Search p is in its best order once the weights of x and z add up to over
// 2.22 times y's, and q once z's alone is over twice y's.
pub const two_gaps: List<Text> = ["p,3,1,0,1", "p,0,0,2.22,0", "q,3,0,0,1", "q,0,0,2,0"]
