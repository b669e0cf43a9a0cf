test "products and quotients round halves away from zero" {
  expect Binary.multiply.apply(0.0005, 0.5) == :value(0.0003)
  expect Binary.multiply.apply(-0.0005, 0.5) == :value(-0.0003)
  expect Binary.multiply.apply(300_000, 300_000) == :value(90_000_000_000)
  expect Binary.divide.apply(2, 3) == :value(0.6667)
  expect Binary.divide.apply(2, -3) == :value(-0.6667)
}

test "an answer is tiny if it's under half of the last place, and isn't zero" {
  expect Binary.multiply.apply(0.0001, 0.5) == :value(0.0001)
  expect Binary.multiply.apply(each(0.0001, -0.0001), 0.4999) == :tiny
  expect Binary.divide.apply(1, 20_000) == :value(0.0001)
  expect Binary.divide.apply(1, 20_000.0001) == :tiny
  expect Binary.saturate.apply(1, 30_000) == :tiny
  expect each(Binary.multiply, Binary.divide, Binary.saturate).apply(0, 30_000) == :value(0)
}

test "a power of a half is tiny all the way down, through the smallest floats and past them" {
  for halvings in 15..1100 {
    expect Binary.decay.apply(Number.units(halvings * 10_000), 1) == :tiny
  }
}

test "each curve is a half at its halfway point" {
  curve = each(Binary.decay, Binary.gauss, Binary.saturate)
  expect curve.apply(30, 30) == :value(0.5)
  expect curve.apply(30, 0) == :undefined(:bad_scale)
}

test "the curves differ past their halfway point" {
  expect Binary.decay.apply(60, 30) == :value(0.25)
  expect Binary.gauss.apply(60, 30) == :value(0.0625)
  expect Binary.saturate.apply(90, 30) == :value(0.75)
}

test "functions of one number" {
  expect Unary.log.apply(1000) == :value(3)
  expect Unary.ln.apply(10) == :value(2.3026)
  expect Unary.sqrt.apply(2) == :value(1.4142)
  expect Unary.abs.apply(-2) == :value(2)
  expect Unary.negate.apply(2) == :value(-2)
  expect Unary.invert.apply(0.3) == :value(0)
}

test "comparisons, below, at and above the boundary" {
  (operator, expected) = each(
    (Binary.below, "100"),
    (Binary.at_most, "110"),
    (Binary.above, "001"),
    (Binary.at_least, "011"),
    (Binary.equal, "010"),
    (Binary.unequal, "101"),
  )
  inputs: List<Value> = [1, 2, 3]
  for i, x in inputs {
    expect operator.apply(x, 2) == :value(truth(expected[i] == '1'))
  }
}

test "what has no answer says why" {
  expect Binary.divide.apply(0, 0) == :undefined(:division_by_zero)
  expect Binary.saturate.apply(each(-0.0001, -5, -6), 5) == :undefined(:bad_saturation)
  expect Binary.saturate.apply(-5, 0) == :undefined(:bad_scale)
  expect Binary.power.apply(0, -1) == :undefined(:division_by_zero)
  expect Binary.power.apply(-8, 0.5) == :undefined(:bad_root)
  expect Binary.power.apply(10, 400) == :undefined(:too_large)
  expect Binary.add.apply(number.largest, 0.0001) == :undefined(:too_large)
  expect Unary.log.apply(0) == :undefined(:bad_logarithm)
  expect Unary.sqrt.apply(-1) == :undefined(:bad_root)
}

test "no operator panics, or blames a feature" (unary: Unary, binary: Binary, x: Value, y: Value) {
  expect unary.apply(x) is not :undefined(:missing(_))
  expect binary.apply(x, y) is not :undefined(:missing(_))
}

// No claim gives the digits of these, which come from floats. The answers here were worked out to
// sixty digits by a separate program.
test "logarithms, from the smallest value to the largest" {
  expect Unary.log.apply(0.0001) == :value(-4)
  expect Unary.log.apply(0.9999) == :tiny
  expect Unary.log.apply(1) == :value(0)
  expect Unary.log.apply(48001) == :value(4.6813)
  expect Unary.log.apply(99999999999.9999) == :value(11)
  expect Unary.ln.apply(0.0001) == :value(-9.2103)
  expect Unary.ln.apply(0.9999) == :value(-0.0001)
  expect Unary.ln.apply(1) == :value(0)
  expect Unary.ln.apply(48001) == :value(10.779)
  expect Unary.ln.apply(99999999999.9999) == :value(25.3284)
}

test "powers and curves, of zero, negative and extreme values" {
  expect Binary.power.apply(0, 2) == :value(0)
  expect Binary.power.apply(-2, 3) == :value(-8)
  expect Binary.power.apply(-2, -2) == :value(0.25)
  expect Binary.power.apply(7, 0) == :value(1)
  expect Binary.power.apply(7, 0.3) == :value(1.7928)
  expect Binary.power.apply(0.5, 5) == :value(0.0313)
  expect Binary.power.apply(-0.5, 5) == :value(-0.0313)
  expect Binary.power.apply(10, 11) == :value(100000000000)
  expect Binary.power.apply(10, -400) == :tiny
  expect Binary.power.apply(99999999999.9999, 1) == :value(99999999999.9999)
  expect Binary.decay.apply(0, 30) == :value(1)
  expect Binary.decay.apply(7, 90) == :value(0.9475)
  expect Binary.decay.apply(-60, 30) == :value(4)
  expect Binary.decay.apply(150, 30) == :value(0.0313)
  expect Binary.decay.apply(99999999999, 0.0001) == :tiny
  expect Binary.gauss.apply(0, 30) == :value(1)
  expect Binary.gauss.apply(7, 90) == :value(0.9958)
  expect Binary.gauss.apply(-60, 30) == :value(0.0625)
  expect Binary.gauss.apply(99999999999, 0.0001) == :tiny
  expect Binary.power.apply(0, 0) == :value(1)
  expect Binary.decay.apply(-37, 1) == :undefined(:too_large)
}

test "a square root is the nearest one that has four places" (value: Value) {
  x = Number(value).abs()
  :value(root) = Unary.sqrt.apply(x) else panic("it isn't negative")
  (low, high) = (i128(max(2 * root.units - 1, 0)), i128(2 * root.units + 1))
  expect low * low <= 40_000 * i128(x.units) < high * high
}
