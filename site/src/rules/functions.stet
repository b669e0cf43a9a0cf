// The functions that a formula can call. The parser and the reference sheet share this table.
import ./formula { Step }

pub table Function | example: Str                    | meaning: Str {
  cap              | "cap(clicks, 500)"              | "The first number, but no more than the second."
  min              | "min(title_match, body_match)"  | "The smaller of two numbers."
  max              | "max(title_match, 0.2)"         | "The larger of two numbers."
  decay            | "decay(age_days, 30)"           | "Starts at 1, and halves every 30."
  gauss            | "gauss(age_days, 30)"           | "Stays near 1 at first, is a half at 30, and then falls fast."
  saturate         | "saturate(clicks, 500)"         | "Climbs from 0 toward 1, and is a half at 500. A negative number sets its result aside, and max(votes, 0) keeps such results."
  log              | "log(1 + clicks)"               | "The logarithm to base 10."
  ln               | "ln(1 + clicks)"                | "The natural logarithm."
  sqrt             | "sqrt(clicks)"                  | "The square root."
  abs              | "abs(title_match - body_match)" | "The number without its sign."
}

// Returns none if that's the wrong number of arguments.
pub fn Function.call(self, arguments: [Size]) -> Step? {
  match (self, arguments) {
    (:cap | :min, [a, b]) => :binary(:min, a, b)
    (:max, [a, b]) => :binary(:max, a, b)
    (:decay, [a, b]) => :binary(:decay, a, b)
    (:gauss, [a, b]) => :binary(:gauss, a, b)
    (:saturate, [a, b]) => :binary(:saturate, a, b)
    (:log, [a]) => :unary(:log, a)
    (:ln, [a]) => :unary(:ln, a)
    (:sqrt, [a]) => :unary(:sqrt, a)
    (:abs, [a]) => :unary(:abs, a)
    else => none
  }
}
