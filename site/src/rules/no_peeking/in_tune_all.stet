// Proves that Tune all can't see a held-out grade, in its rounds or in rounding its proposal.
part of tuning

// Two runs whose data differ only in held-out grades take the same step, and so end the same.
pub proof fn tune_all_ignores_held_out_grades(a: Run, b: Run) {
  require are_in_step(a, b), not a.is_finished()
  claim if a.after_next_constant() returns one and b.after_next_constant() returns other {
    are_in_step(one, other)
  }

  if dial.for_part(a.tuned, a.ticked[a.progress.done]) is some(taken) {
    go_to_best_ignores_held_out_grades(taken.spelled_as_in(a.original), a.data, b.data)
  }

  if a.after_go_to_best() returns one and b.after_go_to_best() returns other {
    rounding_ignores_held_out_grades(one, other)
  }
}

spec fn are_in_step(a: Run, b: Run) -> Bool {
  is_regraded(a.data, b.data)
    and a.ticked == b.ticked
    and a.progress == b.progress
    and a.original == b.original
    and a.tuned == b.tuned
}

// This is `round_each` as a recursion, by which a proof can compare two runs.
spec fn trial_after(run: Run, parts: [Size], is_careful: Bool) -> Trial? {
  require every part in parts { run.is_changed(part) }

  last = parts.last() else return Trial { formula: run.tuned, report: run.after }
  earlier = try trial_after(run, parts[..parts.size - 1], is_careful)
  if run.round_one(earlier, last, is_careful) returns _ {
    run.round_one(earlier, last, is_careful)
  } else {
    none
  }
}

proof fn rounding_ignores_held_out_grades(a: Run, b: Run) {
  require are_in_step(a, b)
  claim if a.rounded() returns one and b.rounded() returns other { are_in_step(one, other) }

  if a.rounded() returns _ and b.rounded() returns _ {
    parts = a.changed_parts()
    each_is_rounded_alike(a, b, parts, false)
    each_is_rounded_alike(a, b, parts, true)
    (one, other) = (a.round_each(parts, false), b.round_each(parts, false))
    worth_is_judged_alike(a, b, one.report, other.report)
  }
}

proof fn each_is_rounded_alike(a: Run, b: Run, parts: [Size], is_careful: Bool) {
  require are_in_step(a, b)
  require every part in parts { a.is_changed(part) }
  claim if trial_after(a, parts, is_careful) is some(one)
      and trial_after(b, parts, is_careful) is some(other) {
    are_alike(one, other)
  }

  reports_agree(a.tuned, a.data, b.data)
  if parts.size > 0 {
    earlier = parts[..parts.size - 1]
    each_is_rounded_alike(a, b, earlier, is_careful)
    if trial_after(a, earlier, is_careful) is some(one)
        and trial_after(b, earlier, is_careful) is some(other) {
      one_is_rounded_alike(a, b, one, other, parts[parts.size - 1], is_careful)
    }
  }
}

proof fn one_is_rounded_alike(
  a: Run,
  b: Run,
  of_a: Trial,
  of_b: Trial,
  part: Size,
  is_careful: Bool,
) {
  require are_in_step(a, b), are_alike(of_a, of_b), a.is_changed(part)
  claim if a.round_one(of_a, part, is_careful) returns one
      and b.round_one(of_b, part, is_careful) returns other {
    are_alike(one, other)
  }

  if a.round_one(of_a, part, is_careful) returns _
      and b.round_one(of_b, part, is_careful) returns _
      and round_values.around(of_a.formula.constant(part)) is [nearer, farther] {
    is_tried_alike(a, b, of_a.formula, part, nearer)
    is_tried_alike(a, b, of_a.formula, part, farther)
  }
}

proof fn is_tried_alike(a: Run, b: Run, formula: Formula, part: Size, value: Value) {
  require are_in_step(a, b), a.is_changed(part)
  claim if a.trial_of(formula, part, value) returns one
      and b.trial_of(formula, part, value) returns other {
    are_alike(one, other) and a.is_worthwhile(one.report) == b.is_worthwhile(other.report)
  }

  if a.trial_of(formula, part, value) returns one
      and b.trial_of(formula, part, value) returns other {
    reports_agree(one.formula, a.data, b.data)
    worth_is_judged_alike(a, b, one.report, other.report)
  }
}

proof fn worth_is_judged_alike(a: Run, b: Run, one: Report, other: Report) {
  require are_in_step(a, b),
    are_judged_alike(one, other),
    one.set_aside.size == a.before.set_aside.size
  claim a.is_worthwhile(one) == b.is_worthwhile(other)

  reports_agree(a.original, a.data, b.data)
}

spec fn are_alike(one: Trial, other: Trial) -> Bool {
  one.formula == other.formula and are_judged_alike(one.report, other.report)
}
