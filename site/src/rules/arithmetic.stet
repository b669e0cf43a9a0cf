// What each operator has to answer. It's stated in whole ten-thousandths, and calls none of the
// code in operators.stet, so that a slip there can't change it too.
import ./number { Value }
import ./operators { Answer, Binary, Unary }

const one = 10_000
const hundred_billion = 100_000_000_000 * one

pub spec fn is_right_for_one(answer: Answer, operator: Unary, operand: Value) -> Bool {
  x = operand.units
  match operator {
    :negate => is_exactly(answer, -x)
    :abs => is_exactly(answer, if x < 0 { -x } else { x })
    :invert => says(answer, x == 0)
    :log | :ln if x <= 0 => answer == :undefined(:bad_logarithm)
    :log | :ln => is_from_a_float(answer, x == one)
    :sqrt if x < 0 => answer == :undefined(:bad_root)
    :sqrt => is_from_a_float(answer, x == 0)
  }
}

pub spec fn is_right_for_two(answer: Answer, operator: Binary, left: Value, right: Value) -> Bool {
  (x, y) = (left.units, right.units)
  match operator {
    :add => is_exactly(answer, x + y)
    :subtract => is_exactly(answer, x - y)
    :multiply => is_ratio(answer, x * y, one)
    :divide => is_ratio(answer, x * one, y)
    :min => is_exactly(answer, if x < y { x } else { y })
    :max => is_exactly(answer, if x < y { y } else { x })
    :power if x == 0 and y < 0 => answer == :undefined(:division_by_zero)
    :power => is_from_a_float(answer, x == 0) or answer == :undefined(:bad_root)
    :decay | :gauss | :saturate if y <= 0 => answer == :undefined(:bad_scale)
    :decay | :gauss => is_from_a_float(answer, false)
    :saturate if x < 0 => answer == :undefined(:bad_saturation)
    :saturate => is_ratio(answer, x * one, x + y)
    :below => says(answer, x < y)
    :at_most => says(answer, x <= y)
    :above => says(answer, x > y)
    :at_least => says(answer, x >= y)
    :equal => says(answer, x == y)
    :unequal => says(answer, x != y)
  }
}

// An answer that's out of range is refused, and never clamped. One that's in range never is.
spec fn is_exactly(answer: Answer, units: Int) -> Bool {
  if units.abs() > hundred_billion { return answer == :undefined(:too_large) }
  answer is :value(value) and value.units == units
}

spec fn says(answer: Answer, holds: Bool) -> Bool {
  is_exactly(answer, if holds { one } else { 0 })
}

// The nearest whole number to top / bottom, with halves going away from zero. If that's 0 and top
// isn't, the answer is tiny.
pub spec fn is_ratio(answer: Answer, top: Int, bottom: Int) -> Bool {
  if bottom == 0 { return answer == :undefined(:division_by_zero) }
  if bottom > 0 { is_nearest(answer, top, bottom) } else { is_nearest(answer, -top, -bottom) }
}

spec fn is_nearest(answer: Answer, top: Int, bottom: Int) -> Bool {
  if top != 0 and 2 * top.abs() < bottom { return answer == :tiny }

  :value(value) = answer
    else return answer == :undefined(:too_large)
      and 2 * top.abs() >= (2 * hundred_billion + 1) * bottom

  twice_the_error = 2 * (value.units * bottom - top)
  if top >= 0 { -bottom < twice_the_error <= bottom } else { -bottom <= twice_the_error < bottom }
}

// This doesn't say which number it is. That's left to operators.tests. But a plain 0 comes only
// from inputs whose true answer can be zero, and a tiny answer only from the others.
spec fn is_from_a_float(answer: Answer, has_a_true_zero: Bool) -> Bool {
  match answer {
    :value(value) => value != 0 or has_a_true_zero
    :tiny => not has_a_true_zero
    :undefined(reason) => reason == :too_large
  }
}
