// The arithmetic of a formula. Each operator rounds its answer to four places, with halves going
// away from zero, or else says why it has no answer.
import ./arithmetic { is_ratio, is_right_for_one, is_right_for_two }
import ./number { Number, Value }

pub type Unary = negate | invert | log | ln | sqrt | abs

pub type Binary =
  | add
  | subtract
  | multiply
  | divide
  | power
  | min
  | max
  | decay
  | gauss
  | saturate
  | below
  | at_most
  | above
  | at_least
  | equal
  | unequal

// Why a part of a formula has no value.
pub type Reason =
  | missing(feature: Text)
  | division_by_zero
  | bad_logarithm
  | bad_root
  | bad_scale
  | bad_saturation
  | too_large

pub fn Reason.describe(self) -> Text {
  match self {
    :missing(feature) => "{feature} is missing"
    :division_by_zero => "it divides by zero"
    :bad_logarithm => "a logarithm needs a number above 0"
    :bad_root => "it takes a root of a negative number"
    :bad_scale => "the halfway point has to be above 0"
    :bad_saturation => "saturate needs a number that isn't negative"
    :too_large => "a value is beyond 100 billion"
  }
}

// A `tiny` answer isn't zero, but rounds to 0.
pub type Answer = value(Value) | tiny | undefined(Reason)

// A condition is 1 if it holds and 0 if it doesn't.
pub fn truth(holds: Bool) -> Value {
  if holds { 1 } else { 0 }
}

pub fn Unary.apply(self, x: Value) -> Answer {
  claim is_right_for_one(result, self, x)
  claim never panics

  match self {
    :negate => in_range(-x)
    :invert => :value(truth(x == 0))
    :abs => in_range(Number(x).abs())
    :log | :ln if x <= 0 => :undefined(:bad_logarithm)
    :log => rounded(F64(x).log10(), may_be_zero: x == 1)
    :ln => rounded(F64(x).ln(), may_be_zero: x == 1)
    :sqrt if x < 0 => :undefined(:bad_root)
    :sqrt => rounded(F64(x).sqrt(), may_be_zero: x == 0)
  }
}

pub fn Binary.apply(self, x: Value, y: Value) -> Answer {
  claim is_right_for_two(result, self, x, y)
  claim never panics

  match self {
    :add => in_range(x + y)
    :subtract => in_range(x - y)
    :multiply => from_rounded(Number(x).mul(Number(y), :half_up), may_be_zero: x == 0 or y == 0)
    :divide => quotient(x, y)
    :power => power(x, y)
    :min => :value(min(x, y))
    :max => :value(max(x, y))
    :decay | :gauss | :saturate if y <= 0 => :undefined(:bad_scale)
    :decay => rounded((-F64(x) / F64(y)).exp2())
    :gauss => rounded((-(F64(x) / F64(y)).powi(2)).exp2())
    :saturate if x < 0 => :undefined(:bad_saturation)
    :saturate => quotient(x, x + y)
    :below => :value(truth(x < y))
    :at_most => :value(truth(x <= y))
    :above => :value(truth(x > y))
    :at_least => :value(truth(x >= y))
    :equal => :value(truth(x == y))
    :unequal => :value(truth(x != y))
  }
}

// Wherever saturate has answers, they're from 0 to 1, and less of a feature never earns more.
pub proof fn saturate_climbs(less: Value, more: Value, halfway: Value) {
  require less <= more
  claim if Binary.saturate.apply(less, halfway).used() is some(low)
      and Binary.saturate.apply(more, halfway).used() is some(high) {
    0 <= low <= high <= 1
  }
}

// What the next step gets.
spec fn Answer.used(self) -> Value? {
  match self {
    :value(value) => value
    :tiny => 0
    :undefined(_) => none
  }
}

pub fn Binary.is_comparison(self) -> Bool {
  self is :below | :at_most | :above | :at_least | :equal | :unequal
}

fn quotient(x: Value, y: Number) -> Answer {
  proved require y >= -2 * number.largest
  claim is_ratio(result, x.units * 10_000, y.units)

  if y == 0 { return :undefined(:division_by_zero) }
  (top, bottom) = if y < 0 { (-x, -y) } else { (x, y) }
  from_rounded(Number.from_ratio(top.units, bottom.units, :half_up), may_be_zero: x == 0)
}

fn power(base: Value, exponent: Value) -> Answer {
  if base == 0 and exponent < 0 { return :undefined(:division_by_zero) }
  raised = F64(base).pow(F64(exponent))
  if raised.is_nan() { :undefined(:bad_root) } else { rounded(raised, may_be_zero: base == 0) }
}

// `may_be_zero` has to come from the inputs, since an answer can be too small even for a float.
fn rounded(x: F64, may_be_zero: Bool = false) -> Answer {
  from_rounded(Number.from_float(x, :half_up), may_be_zero)
}

fn from_rounded(answer: Number?, may_be_zero: Bool) -> Answer {
  if answer == 0 and not may_be_zero { :tiny } else { in_range(answer) }
}

fn in_range(answer: Number?) -> Answer {
  if answer is some(x) and Value.of(x) is some(value) { return :value(value) }
  :undefined(:too_large)
}
