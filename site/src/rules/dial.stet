// The values that one constant of a formula can be scrubbed through, and what each does to quality.
import ./dataset { Dataset }
import ./formula { Formula }
import ./number { Number, Value }
import ./parser
import ./quality { Report }
import ./tokens { Span }

pub const last_stop = 100
pub type Stop = Int where 0 <= it <= last_stop

// The stops are evenly spaced from zero, except for `start`, which has the constant as it was
// written. So going back there restores the formula exactly.
pub type Dial {
  pub readonly part: Size,
  pub readonly start: Stop,
  written: Value,
  spacing: Number,
  text: Text,
  span: Span,
}

// Returns none if the part isn't a constant.
pub fn for_part(formula: Formula, part: Size) -> Dial? {
  :constant(written) = formula.parts[part].step else return none
  spacing = reach(written).div(last_stop, :down)
  start = nearest_stop(F64(written) / F64(spacing))
  Dial { part, start, written, spacing, text: formula.text, span: formula.parts[part].span }
}

pub fn nearest_stop(position: F64) -> Stop { position.round().to_int_clamped(0, last_stop) }

// The first round number that's more than twice the value.
fn reach(value: Value) -> Number {
  if value == 0 { return 1 }

  var power: Number = 0.01
  loop {
    for multiple in [1, 2, 5] {
      if power * multiple > value * 2 { return min(power * multiple, number.largest) }
    }

    power *= 10
  }
}

pub fn Dial.value_at(self, stop: Stop) -> Number {
  if stop == @start { @written } else { @spacing * stop }
}

pub fn Dial.text_at(self, stop: Stop) -> Text {
  if stop == @start { return @text }
  "{@text[..@span.start]}{number.plain(@value_at(stop))}{@text[@span.end..]}"
}

// A report for each stop. Each is made from the very text that scrubbing there would write.
pub fn Dial.sweep(self, data: Dataset) -> List<Report> {
  var reports = List<Report>()
  for stop in 0..=last_stop {
    changed = parser.parse(@text_at(stop), data.features) catch _ {
      panic("one number can always take the place of another")
    }

    reports.push(Report(changed, data.searches))
  }

  reports
}

// The stop with the highest tuning mean, among those that cost no result, in any search, the score
// that it had at the start. Of several, it's the one that changes the constant least.
pub fn Dial.best_stop(self, reports: [Report]) -> Stop {
  require reports.size == last_stop + 1
  require reports.all(it => it.set_aside.size == reports[0].set_aside.size)
  claim reports[result].tuning_mean >= reports[@start].tuning_mean
  claim reports[result].keeps_scores_of(reports[@start])
  claim every stop in 0..=last_stop {
    if reports[stop].keeps_scores_of(reports[@start]) {
      reports[stop].tuning_mean <= reports[result].tuning_mean
    }
  }

  var best = @start
  for stop in 0..=last_stop {
    if not reports[stop].keeps_scores_of(reports[@start]) { continue }
    is_nearer = (stop - @start).abs() < (best - @start).abs()
    (mean, best_mean) = (reports[stop].tuning_mean, reports[best].tuning_mean)
    if mean > best_mean or (mean == best_mean and is_nearer) { best = stop }
  }

  best
}
