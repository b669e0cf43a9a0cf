// A run of Tune all, which presses Go to best for each ticked constant in turn, round after round.
// It goes a constant at a time, so that the page can show its progress. proposal_rounding.stet then
// rounds those that it changed.
import ./dataset { Dataset }
import ./dial { Dial }
import ./formula { Formula }
import ./no_peeking/in_go_to_best { go_to_best_ignores_held_out_grades }
import ./no_peeking/in_reports { are_judged_alike, is_regraded, reports_agree }
import ./number { Value }
import ./quality { Report, is_report_on }
import ./round_values
import ./score { Breakdown }

part proposal_rounding, no_peeking/in_tune_all

pub const max_rounds = 5

// `done` counts the constants that this round has set.
pub data Progress { round: Int = 1, done: Size = 0, has_round_changed: Bool = false }

pub type Run {
  data: Dataset,
  pub readonly ticked: List<Size>,  // The constants' parts, in written order.
  pub readonly original: Formula,
  pub readonly tuned: Formula,
  pub readonly before: Report,
  pub readonly after: Report,
  pub readonly progress: Progress = Progress {},
}
  // The figures that it shows are those of its two formulas.
  claim is_report_on(@before, @original, @data.searches)
  claim is_report_on(@after, @tuned, @data.searches)
  // It never costs a result its score in any search.
  claim @after.set_aside.size == @before.set_aside.size and @after.keeps_scores_of(@before)
  // Whatever it proposes raises the tuning mean.
  claim @tuned == @original or @after.tuning_mean > @before.tuning_mean
  claim 1 <= @progress.round <= max_rounds and @progress.done <= @ticked.size

// This says so of the results themselves, and not of the reports.
pub proof fn no_score_is_lost(run: Run, search: Size, row: Size) {
  require search < run.data.searches.size, row < run.data.searches[search].results.size

  spec features = run.data.searches[search].results[row].features
  claim if Breakdown(run.original, features).score() is not none {
    Breakdown(run.tuned, features).score() is not none
  }
}

pub fn Run.new(formula: Formula, ticked: [Size], data: Dataset) -> Run {
  report = Report(formula, data.searches)
  Run { data, ticked, original: formula, tuned: formula, before: report, after: report }
}

pub fn Run.is_finished(self) -> Bool { @progress.done == @ticked.size }

// A run that's finished after a round that changed something has only run out of rounds.
pub fn Run.may_gain_more(self) -> Bool { @is_finished() and @progress.has_round_changed }

pub fn Run.after_next_constant(self) -> Run {
  require not @is_finished()

  // If the rounds have gained anything, so has the run.
  claim if @after_go_to_best() returns unrounded
      and unrounded.after.tuning_mean > @before.tuning_mean {
    result.after.tuning_mean > @before.tuning_mean
  }

  next = @after_go_to_best()
  if next.is_finished() { next.rounded() } else { next }
}

fn Run.take_hold(self, formula: Formula, part: Size) -> Dial {
  taken = dial.for_part(formula, part) else panic("only a constant has a tick")
  taken.spelled_as_in(@original)
}

fn Run.after_go_to_best(self) -> Run {
  require not @is_finished()

  turning = @take_hold(@tuned, @ticked[@progress.done])
  reports = turning.sweep(@data)
  best = turning.best_stop(reports)
  Run {
    ..self,
    tuned: turning.formula_at(best, @data.features),
    after: reports[best],
    progress: @progress.next(best != turning.start, @ticked.size),
  }
}

fn Progress.next(self, is_changed: Bool, round_size: Size) -> Progress {
  (done, has_round_changed) = (@done + 1, @has_round_changed or is_changed)
  if done == round_size and has_round_changed and @round < max_rounds {
    Progress { round: @round + 1 }
  } else {
    Progress { round: @round, done, has_round_changed }
  }
}

// A constant that moved and then came back isn't one of these.
pub fn Run.changed_parts(self) -> List<Size> {
  @ticked.filter(part => @tuned.parts[part].step != @original.parts[part].step)
}
