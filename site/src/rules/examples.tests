// Small searches and formulas that the rules' tests share.
import ./dataset { Dataset }
import ./formula { Formula }
import ./parser

// Each row is a search, a grade, and the features x and y, as in "tea,3,0.5,".
pub fn data_of(rows: [Text]) -> Dataset {
  titled = rows.map(row => "{row.cut(',').0},title,{row.cut(',').1 else ""}")
  dataset.read("search,title,grade,x,y\n{titled.join("\n")}")
}

pub fn formula_of(text: Str) -> Formula { parser.parse(text, ["x", "y"]) }
