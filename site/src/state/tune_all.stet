// Tune all's ticks, and its run or proposal. Nothing here changes the formula until it's applied.
import worker

import ../rules/tuning { Run }
import ./changes
import ./pad
import ./scrub

pub var is_open = false

var last_unticked: List<Size> = []
var unticked_in_epoch = 0
live unticked = if @unticked_in_epoch == changes.ticks_epoch { @last_unticked } else { [] }

// While the editor has a mistake, the formula in use is an older one, which mustn't be tuned.
pub live constants: List<Size> = if pad.has_mistake { [] } else { pad.formula.constant_parts() }
pub live ticked = @constants.filter(part => not @unticked.has(part))

pub type Stage = ready | running(Run) | proposed(Run) | nothing_to_change | outdated | no_worker

var last_stage = Stage.ready
var started_in_epoch = 0
var start_count = 0

// A run only holds for the formula, the data and the held-out searches that it started from.
pub live stage: Stage = match @last_stage {
  _ if @started_in_epoch == changes.run_epoch => @last_stage
  :running(_) | :proposed(_) => :outdated
  else => :ready
}

// A constant can take seconds on a large file, so it's tuned in a worker.
task tune {
  run while @stage is :running(_)
  restart on @start_count

  while @stage is :running(run) {
    @last_stage = stage_of(await worker.run(() => run.after_next_constant()))
  }
}

fn stage_of(take answer: Run?) -> Stage {
  run = answer else return :no_worker
  if not run.is_finished() { return :running(run) }
  if run.changed_parts().is_empty() { :nothing_to_change } else { :proposed(run) }
}

pub fn open() {
  if scrub.current is not none { scrub.keep() }
  @is_open = true
}

pub fn close() {
  discard()
  @is_open = false
}

pub fn set_tick(part: Size, is_ticked: Bool) {
  others = @unticked.filter(other => other != part)
  @last_unticked = if is_ticked { others } else { others + [part] }
  @unticked_in_epoch = changes.ticks_epoch
  discard()
}

pub fn start() {
  if @ticked.is_empty() { return }
  @last_stage = :running(Run(pad.formula, @ticked, pad.data))
  @started_in_epoch = changes.run_epoch
  @start_count += 1
}

// This also stops a run.
pub fn discard() { @last_stage = :ready }

pub fn apply() {
  :proposed(run) = @stage else return
  pad.tune_text(run.tuned.text)
  discard()
}
