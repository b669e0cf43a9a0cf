// A run of Tune all, which presses Go to best for each ticked constant in turn, round after round,
// and then rounds those that it changed. It goes a constant at a time, so that the page can show
// its progress.
import ./dataset { Dataset }
import ./dial { Dial }
import ./formula { Formula }
import ./no_peeking {
  are_judged_alike, go_to_best_ignores_held_out_grades, is_regraded, reports_agree,
}
import ./number { Value }
import ./quality { Report, is_report_on }
import ./round_values
import ./score { Breakdown }

part tuning_proofs

pub const max_rounds = 5

// `done` counts the constants that this round has set.
pub data Progress { round: Int = 1, done: Size = 0, has_round_changed: Bool = false }

pub type Run {
  data: Dataset,
  pub readonly ticked: List<Size>,  // The constants' parts, in written order.
  pub readonly original: Formula,
  pub readonly tuned: Formula,
  pub readonly before: Report,
  pub readonly after: Report,
  pub readonly progress: Progress = Progress {},
}
  // The figures that it shows are those of its two formulas.
  claim is_report_on(@before, @original, @data.searches)
  claim is_report_on(@after, @tuned, @data.searches)
  // It never lowers the tuning mean, and never costs a result its score in any search.
  claim @after.tuning_mean >= @before.tuning_mean
  claim @after.set_aside.size == @before.set_aside.size and @after.keeps_scores_of(@before)
  // Whatever it proposes raises that mean.
  claim @tuned == @original or @after.tuning_mean > @before.tuning_mean
  claim 1 <= @progress.round <= max_rounds and @progress.done <= @ticked.size

// This says so of the results themselves, and not of the reports.
pub proof fn no_score_is_lost(run: Run, search: Size, row: Size) {
  require search < run.data.searches.size, row < run.data.searches[search].results.size

  spec features = run.data.searches[search].results[row].features
  claim if Breakdown(run.original, features).score() is not none {
    Breakdown(run.tuned, features).score() is not none
  }
}

pub fn Run.new(formula: Formula, ticked: [Size], data: Dataset) -> Run {
  report = Report(formula, data.searches)
  Run { data, ticked, original: formula, tuned: formula, before: report, after: report }
}

pub fn Run.is_finished(self) -> Bool { @progress.done == @ticked.size }

// A run that's finished after a round that changed something has only run out of rounds.
pub fn Run.may_gain_more(self) -> Bool { @is_finished() and @progress.has_round_changed }

pub fn Run.after_next_constant(self) -> Run {
  require not @is_finished()

  // If the rounds have gained anything, so has the run.
  claim if @after_go_to_best() returns unrounded
      and unrounded.after.tuning_mean > @before.tuning_mean {
    result.after.tuning_mean > @before.tuning_mean
  }

  next = @after_go_to_best()
  if next.is_finished() { next.rounded() } else { next }
}

fn Run.take_hold(self, formula: Formula, part: Size) -> Dial {
  taken = dial.for_part(formula, part) else panic("only a constant has a tick")
  taken.spelled_as_in(@original)
}

fn Run.after_go_to_best(self) -> Run {
  require not @is_finished()

  turning = @take_hold(@tuned, @ticked[@progress.done])
  reports = turning.sweep(@data)
  best = turning.best_stop(reports)
  Run {
    ..self,
    tuned: turning.formula_at(best, @data.features),
    after: reports[best],
    progress: @progress.next(best != turning.start, @ticked.size),
  }
}

fn Progress.next(self, is_changed: Bool, round_size: Size) -> Progress {
  (done, has_round_changed) = (@done + 1, @has_round_changed or is_changed)
  if done == round_size and has_round_changed and @round < max_rounds {
    Progress { round: @round + 1 }
  } else {
    Progress { round: @round, done, has_round_changed }
  }
}

// A constant that moved and then came back isn't one of these.
pub fn Run.changed_parts(self) -> List<Size> {
  @ticked.filter(part => @tuned.parts[part].step != @original.parts[part].step)
}

spec fn Run.is_changed(self, part: Size) -> Bool {
  @ticked.has(part)
    and part < @tuned.parts.size
    and part < @original.parts.size
    and @tuned.parts[part].step != @original.parts[part].step
}

// A formula that's being rounded. Unlike a Run's, it can be worse than the original.
data Trial { formula: Formula, report: Report }

// One rounding can make up for the harm of an earlier one, so no value is passed over unless the
// formula would otherwise end up gaining nothing, or losing a score.
fn Run.rounded(self) -> Run {
  plain = @round_each(@changed_parts(), is_careful: false)
  kept = if @is_worthwhile(plain.report) {
    plain
  } else {
    @round_each(@changed_parts(), is_careful: true)
  }

  Run { ..self, tuned: kept.formula, after: kept.report }
}

fn Run.is_worthwhile(self, report: Report) -> Bool {
  report.tuning_mean > @before.tuning_mean and report.keeps_scores_of(@before)
}

fn Run.round_each(self, parts: [Size], is_careful: Bool) -> Trial {
  proved require every part in parts { @is_changed(part) }
  claim is_report_on(result.report, result.formula, @data.searches)
  claim if is_careful and @is_worthwhile(@after) { @is_worthwhile(result.report) }
  claim trial_after(self, parts, is_careful) == some(result)

  var trial = Trial { formula: @tuned, report: @after }
  for done, part in parts {
    invariant trial_after(self, parts[..done], is_careful) == some(trial)

    trial = @round_one(trial, part, is_careful)
  }

  trial
}

// The constant stays if it's round already, or if both of its round values are passed over.
fn Run.round_one(self, trial: Trial, part: Size, is_careful: Bool) -> Trial {
  proved require @is_changed(part)

  [nearer, farther] = round_values.around(trial.formula.constant(part)) else return trial
  (near, far) = (@trial_of(trial.formula, part, nearer), @trial_of(trial.formula, part, farther))
  (best, other) = if far.report.tuning_mean > near.report.tuning_mean {
    (far, near)
  } else {
    (near, far)
  }

  if not is_careful or @is_worthwhile(best.report) { return best }
  if @is_worthwhile(other.report) { other } else { trial }
}

fn Run.trial_of(self, formula: Formula, part: Size, value: Value) -> Trial {
  // Rounding rewrites only a constant that the rounds changed.
  proved require @is_changed(part)

  changed = @take_hold(formula, part).formula_with(value, @data.features)
  Trial { formula: changed, report: Report(changed, @data.searches) }
}

// Two runs whose data differ only in held-out grades take the same step, and so end the same.
pub proof fn tune_all_ignores_held_out_grades(a: Run, b: Run) {
  require are_in_step(a, b), not a.is_finished()
  claim if a.after_next_constant() returns one and b.after_next_constant() returns other {
    are_in_step(one, other)
  }

  if dial.for_part(a.tuned, a.ticked[a.progress.done]) is some(taken) {
    go_to_best_ignores_held_out_grades(taken.spelled_as_in(a.original), a.data, b.data)
  }

  if a.after_go_to_best() returns one and b.after_go_to_best() returns other {
    rounding_ignores_held_out_grades(one, other)
  }
}

spec fn are_in_step(a: Run, b: Run) -> Bool {
  is_regraded(a.data, b.data)
    and a.ticked == b.ticked
    and a.progress == b.progress
    and a.original == b.original
    and a.tuned == b.tuned
}
