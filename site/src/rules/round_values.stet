// A round value has at most two significant digits, as 0, 0.24, 5.5 and 1500 do. Where the point is
// makes no difference to that, so this works on a number's units.
import ./number { Number, Value }

// The round values just below and just above a constant. The nearer is first, or the lower if
// they're as near. A constant that's already round has none.
pub fn around(constant: Value) -> List<Value> {
  claim result.size == (if is_round(constant.units) { 0 } else { 2 })
  claim if result is [first, second] {
    is_round(first.units)
      and is_round(second.units)
      and min(first, second) < constant < max(first, second)
      and ((first - constant).abs(), first) < ((second - constant).abs(), second)
  }

  claim if result is [first, second] {
    every units in min(first, second).units + 1..max(first, second).units { not is_round(units) }
  }

  exact = Size.of(constant.units) else panic("a constant is written without a sign")
  (below, above) = (Number.units(round_down(exact)), Number.units(round_up(exact)))
  if below == above { return [] }
  if constant - below <= above - constant { [below, above] } else { [above, below] }
}

pub spec fn is_round(units: Int) -> Bool {
  units < 100 or (units % 10 == 0 and is_round(units / 10))
}

fn round_down(units: Size) -> Size {
  claim result <= units and is_round(result)
  claim every other in result + 1..=units { not is_round(other) }

  if units < 100 { units } else { round_down(units / 10) * 10 }
}

fn round_up(units: Size) -> Size {
  claim result >= units and is_round(result)
  claim every other in units..result { not is_round(other) }

  if units < 100 { units } else { round_up(units.ceil_div(10)) * 10 }
}
