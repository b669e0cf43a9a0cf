// The end of a run, where the constants that it changed are rounded to two significant digits.
part of tuning

spec fn Run.is_changed(self, part: Size) -> Bool {
  @ticked.has(part)
    and part < @tuned.parts.size
    and part < @original.parts.size
    and @tuned.parts[part].step != @original.parts[part].step
}

// A formula that's being rounded. Unlike a Run's, it can be worse than the original.
data Trial { formula: Formula, report: Report }

// One rounding can make up for the harm of an earlier one, so no value is passed over unless the
// formula would otherwise end up gaining nothing, or losing a score.
fn Run.rounded(self) -> Run {
  plain = @round_each(@changed_parts(), is_careful: false)
  kept = if @is_worthwhile(plain.report) {
    plain
  } else {
    @round_each(@changed_parts(), is_careful: true)
  }

  Run { ..self, tuned: kept.formula, after: kept.report }
}

fn Run.is_worthwhile(self, report: Report) -> Bool {
  report.tuning_mean > @before.tuning_mean and report.keeps_scores_of(@before)
}

fn Run.round_each(self, parts: [Size], is_careful: Bool) -> Trial {
  proved require every part in parts { @is_changed(part) }
  claim is_report_on(result.report, result.formula, @data.searches)
  claim if is_careful and @is_worthwhile(@after) { @is_worthwhile(result.report) }
  claim trial_after(self, parts, is_careful) == some(result)

  var trial = Trial { formula: @tuned, report: @after }
  for done, part in parts {
    invariant trial_after(self, parts[..done], is_careful) == some(trial)

    trial = @round_one(trial, part, is_careful)
  }

  trial
}

// The constant stays if it's round already, or if both of its round values are passed over.
fn Run.round_one(self, trial: Trial, part: Size, is_careful: Bool) -> Trial {
  proved require @is_changed(part)

  [nearer, farther] = round_values.around(trial.formula.constant(part)) else return trial
  (near, far) = (@trial_of(trial.formula, part, nearer), @trial_of(trial.formula, part, farther))
  (best, other) = if far.report.tuning_mean > near.report.tuning_mean {
    (far, near)
  } else {
    (near, far)
  }

  if not is_careful or @is_worthwhile(best.report) { return best }
  if @is_worthwhile(other.report) { other } else { trial }
}

fn Run.trial_of(self, formula: Formula, part: Size, value: Value) -> Trial {
  // Rounding rewrites only a constant that the rounds changed.
  proved require @is_changed(part)

  changed = @take_hold(formula, part).formula_with(value, @data.features)
  Trial { formula: changed, report: Report(changed, @data.searches) }
}
