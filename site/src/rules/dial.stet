// The values that one constant of a formula can be scrubbed through, and what each does to quality.
import ./dataset { Dataset }
import ./formula { Formula }
import ./number { Number, Value }
import ./parser
import ./quality { Report, is_report_on }

pub const last_stop = 100
pub type Stop = Int where 0 <= it <= last_stop

// The stops are evenly spaced from zero, except for `start`, which has the constant as it was
// written. So going back there restores the formula exactly.
pub type Dial {
  pub readonly part: Size,
  pub readonly start: Stop,
  written: Value,
  spacing: Number,
  formula: Formula,
  spelling: Spelling? = none,
}

data Spelling { value: Value, text: Text }

// Returns none if the part isn't a constant.
pub fn for_part(formula: Formula, part: Size) -> Dial? {
  :constant(written) = formula.parts[part].step else return none
  spacing = reach(written).div(last_stop, :down)
  start = nearest_stop(F64(written) / F64(spacing))
  Dial { part, start, written, spacing, formula: copy formula }
}

// A constant that comes back to its value in an earlier formula gets its spelling back, as in 1.50.
pub fn Dial.spelled_as_in(self, earlier: Formula) -> Dial {
  text = earlier.quote(earlier.parts[@part].span)
  Dial { ..self, spelling: Spelling { value: earlier.constant(@part), text } }
}

pub fn nearest_stop(position: F64) -> Stop { position.round().to_int_clamped(0, last_stop) }

// The first round number that's more than twice the value.
fn reach(value: Value) -> Number {
  if value == 0 { return 1 }

  var power: Number = 0.01
  loop {
    for multiple in [1, 2, 5] {
      if power * multiple > value * 2 { return min(power * multiple, number.largest) }
    }

    power *= 10
  }
}

pub fn Dial.value_at(self, stop: Stop) -> Number {
  if stop == @start { @written } else { @spacing * stop }
}

pub fn Dial.text_at(self, stop: Stop) -> Text {
  if stop == @start { @formula.text } else { @text_with(@value_at(stop)) }
}

fn Dial.text_with(self, value: Number) -> Text {
  span = @formula.parts[@part].span
  digits = if @spelling is some(it) and it.value == value { it.text } else { number.plain(value) }
  "{@formula.text[..span.start]}{digits}{@formula.text[span.end..]}"
}

// This is read from the very text that scrubbing there would write.
pub fn Dial.formula_at(self, stop: Stop, features: [Text]) -> Formula {
  if stop == @start { @formula } else { @formula_with(@value_at(stop), features) }
}

// The value needn't be at a stop.
pub fn Dial.formula_with(self, value: Number, features: [Text]) -> Formula {
  parser.parse(@text_with(value), features) catch _ {
    panic("one number can always take the place of another")
  }
}

// A report for each stop.
pub fn Dial.sweep(self, data: Dataset) -> List<Report> {
  claim result.size == last_stop + 1 and every stop in 0..=last_stop {
    @formula_at(stop, data.features) returns _
      and is_report_on(result[stop], @formula_at(stop, data.features), data.searches)
  }

  var reports = List<Report>()
  for stop in 0..=last_stop {
    reports.push(Report(@formula_at(stop, data.features), data.searches))
  }

  reports
}

// The stop with the highest tuning mean, among those that cost no result, in any search, the score
// that it had at the start. Of several, it's the one that changes the constant least.
pub fn Dial.best_stop(self, reports: [Report]) -> Stop {
  require reports.size == last_stop + 1
  require reports.all(it => it.set_aside.size == reports[0].set_aside.size)
  claim reports[result].tuning_mean >= reports[@start].tuning_mean
  claim reports[result].keeps_scores_of(reports[@start])
  claim every stop in 0..=last_stop {
    if reports[stop].keeps_scores_of(reports[@start]) {
      reports[stop].tuning_mean <= reports[result].tuning_mean
    }
  }

  // Of equals it's the nearest, and of two that are as near, the lower. So there's just one answer.
  claim every stop in 0..=last_stop {
    if reports[stop].keeps_scores_of(reports[@start])
        and reports[stop].tuning_mean == reports[result].tuning_mean {
      ((result - @start).abs(), result) <= ((stop - @start).abs(), stop)
    }
  }

  var best = @start
  for stop in 0..=last_stop {
    if not reports[stop].keeps_scores_of(reports[@start]) { continue }
    is_nearer = (stop - @start).abs() < (best - @start).abs()
    (mean, best_mean) = (reports[stop].tuning_mean, reports[best].tuning_mean)
    if mean > best_mean or (mean == best_mean and is_nearer) { best = stop }
  }

  best
}
