// Proves that Tune all can't see a held-out grade, in its rounds or in rounding its proposal.
part of tuning

// Two runs whose data differ only in held-out grades take the same step, and so end the same.
pub proof fn tune_all_ignores_held_out_grades(a: Run, b: Run) {
  require are_in_step(a, b), not a.is_finished()
  claim if a.after_next_constant() returns one and b.after_next_constant() returns other {
    are_in_step(one, other)
  }

  if dial.for_part(a.tuned, a.ticked[a.progress.done]) is some(taken) {
    go_to_best_ignores_held_out_grades(taken.spelled_as_in(a.original), a.data, b.data)
  }

  if a.after_go_to_best() returns one and b.after_go_to_best() returns other {
    rounding_ignores_held_out_grades(one, other)
  }
}

spec fn are_in_step(a: Run, b: Run) -> Bool {
  is_regraded(a.data, b.data)
    and a.ticked == b.ticked
    and a.progress == b.progress
    and a.original == b.original
    and a.tuned == b.tuned
}

// This is `round_each` as a recursion, by which a proof can compare two runs.
spec fn trial_after(run: Run, parts: [Size], only_if_worthwhile: Bool) -> Trial? {
  require every part in parts { run.is_changed(part) }

  last = parts.last() else return Trial { formula: run.tuned, report: run.after }
  earlier = try trial_after(run, parts[..parts.size - 1], only_if_worthwhile)
  if run.roundings_of(earlier.formula, last) returns _ {
    choices = run.roundings_of(earlier.formula, last)
    choices.first_where(it => not only_if_worthwhile or run.is_worthwhile(it.report)) else earlier
  } else {
    none
  }
}

proof fn rounding_ignores_held_out_grades(a: Run, b: Run) {
  require are_in_step(a, b)
  claim if a.rounded() returns one and b.rounded() returns other { are_in_step(one, other) }

  if a.rounded() returns _ and b.rounded() returns _ {
    parts = a.changed_parts()
    each_is_rounded_alike(a, b, parts, false)
    each_is_rounded_alike(a, b, parts, true)
    (one, other) = (a.round_each(parts, false), b.round_each(parts, false))
    worth_is_judged_alike(a, b, one.report, other.report)
  }
}

proof fn each_is_rounded_alike(a: Run, b: Run, parts: [Size], only_if_worthwhile: Bool) {
  require are_in_step(a, b)
  require every part in parts { a.is_changed(part) }
  claim if trial_after(a, parts, only_if_worthwhile) is some(one)
      and trial_after(b, parts, only_if_worthwhile) is some(other) {
    are_alike(one, other)
  }

  reports_agree(a.tuned, a.data, b.data)
  if parts.size > 0 {
    earlier = parts[..parts.size - 1]
    each_is_rounded_alike(a, b, earlier, only_if_worthwhile)
    if trial_after(a, earlier, only_if_worthwhile) is some(one) {
      roundings_are_alike(a, b, one.formula, parts[parts.size - 1])
    }
  }
}

proof fn roundings_are_alike(a: Run, b: Run, formula: Formula, part: Size) {
  require are_in_step(a, b), a.is_changed(part)
  claim if a.roundings_of(formula, part) returns one
      and b.roundings_of(formula, part) returns other {
    one.size == other.size and every i in 0..one.size {
      are_alike(one[i], other[i])
        and a.is_worthwhile(one[i].report) == b.is_worthwhile(other[i].report)
    }
  }

  if a.roundings_of(formula, part) returns _
      and b.roundings_of(formula, part) returns _
      and round_values.around(formula.constant(part)) is [nearer, farther] {
    is_tried_alike(a, b, formula, part, nearer)
    is_tried_alike(a, b, formula, part, farther)
  }
}

proof fn is_tried_alike(a: Run, b: Run, formula: Formula, part: Size, value: Value) {
  require are_in_step(a, b), a.is_changed(part)
  claim if a.trial_of(formula, part, value) returns one
      and b.trial_of(formula, part, value) returns other {
    are_alike(one, other) and a.is_worthwhile(one.report) == b.is_worthwhile(other.report)
  }

  if a.trial_of(formula, part, value) returns one
      and b.trial_of(formula, part, value) returns other {
    reports_agree(one.formula, a.data, b.data)
    worth_is_judged_alike(a, b, one.report, other.report)
  }
}

proof fn worth_is_judged_alike(a: Run, b: Run, one: Report, other: Report) {
  require are_in_step(a, b),
    are_judged_alike(one, other),
    one.set_aside.size == a.before.set_aside.size
  claim a.is_worthwhile(one) == b.is_worthwhile(other)

  reports_agree(a.original, a.data, b.data)
}

spec fn are_alike(one: Trial, other: Trial) -> Bool {
  one.formula == other.formula and are_judged_alike(one.report, other.report)
}
