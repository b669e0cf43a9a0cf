// What each kind of change to the work puts out of date.

// `scrubbing` and `tuning` are this tab's own, and change only the values of constants. A `rewrite`
// is any other change to the formula's text, such as Undo, or scrubbing or tuning in another tab.
// An `interruption` might have changed the work, but didn't, such as a Redo with nothing to redo. A
// pin is an interruption if another tab made it, and otherwise is none of these.
pub table Change | ends_scrub: Bool | ends_run: Bool | resets_ticks: Bool | clears_selection: Bool {
  scrubbing      | false            | true           | false              | false
  tuning         | true             | true           | false              | false
  rewrite        | true             | true           | true               | false
  holding_out    | true             | true           | false              | false
  other_data     | true             | true           | false              | true
  interruption   | true             | false          | false              | false
}

// A scrub, a run with its proposal, the ticks and the selection each note their epoch when they're
// made, and last only as long as it does.
pub var scrub_epoch = 0
pub var run_epoch = 0
pub var ticks_epoch = 0
pub var selection_epoch = 0

internal fn announce(change: Change) {
  if change.ends_scrub { @scrub_epoch += 1 }
  if change.ends_run { @run_epoch += 1 }
  if change.resets_ticks { @ticks_epoch += 1 }
  if change.clears_selection { @selection_epoch += 1 }
}
