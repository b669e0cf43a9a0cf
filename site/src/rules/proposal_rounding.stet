// The end of a run, where the constants that it changed are rounded to two significant digits.
part of tuning

spec fn Run.is_changed(self, part: Size) -> Bool {
  @ticked.has(part)
    and part < @tuned.parts.size
    and part < @original.parts.size
    and @tuned.parts[part].step != @original.parts[part].step
}

// A formula that's being rounded. Unlike a Run's, it can be worse than the original.
data Trial { formula: Formula, report: Report }

// One rounding can make up for the harm of an earlier one, so no value is passed over unless the
// formula would otherwise end up gaining nothing, or losing a score.
fn Run.rounded(self) -> Run {
  plain = @round_each(@changed_parts(), only_if_worthwhile: false)
  kept = if @is_worthwhile(plain.report) {
    plain
  } else {
    @round_each(@changed_parts(), only_if_worthwhile: true)
  }

  Run { ..self, tuned: kept.formula, after: kept.report }
}

fn Run.is_worthwhile(self, report: Report) -> Bool {
  report.tuning_mean > @before.tuning_mean and report.keeps_scores_of(@before)
}

// Each constant takes the better of its round values, or stays as it is if both are passed over.
fn Run.round_each(self, parts: [Size], only_if_worthwhile: Bool) -> Trial {
  proved require every part in parts { @is_changed(part) }
  claim is_report_on(result.report, result.formula, @data.searches)
  claim if only_if_worthwhile and @is_worthwhile(@after) { @is_worthwhile(result.report) }
  claim trial_after(self, parts, only_if_worthwhile) == some(result)

  var trial = Trial { formula: @tuned, report: @after }
  for done, part in parts {
    invariant trial_after(self, parts[..done], only_if_worthwhile) == some(trial)

    choices = @roundings_of(trial.formula, part)
    trial =
      choices.first_where(it => not only_if_worthwhile or @is_worthwhile(it.report)) else trial
  }

  trial
}

// The formula with each of a constant's two round values, or none if it's round already. The higher
// tuning mean comes first, or else the nearer value.
fn Run.roundings_of(self, formula: Formula, part: Size) -> List<Trial> {
  proved require @is_changed(part)

  [nearer, farther] = round_values.around(formula.constant(part)) else return []
  (near, far) = (@trial_of(formula, part, nearer), @trial_of(formula, part, farther))
  if far.report.tuning_mean > near.report.tuning_mean { [far, near] } else { [near, far] }
}

fn Run.trial_of(self, formula: Formula, part: Size, value: Value) -> Trial {
  // Rounding rewrites only a constant that the rounds changed.
  proved require @is_changed(part)

  changed = @take_hold(formula, part).formula_with(value, @data.features)
  Trial { formula: changed, report: Report(changed, @data.searches) }
}
