// The formula and the searches that it's tried on. Every change to the formula goes through here,
// so that it's saved and can be undone.
import storage
import extra/undo

import ../rules/dataset { Role }
import ../rules/draft { Draft }
import ../rules/formula { Formula }
import ../rules/holdout
import ../rules/parser
import ../rules/quality { Report }
import ./changes { Change }
import ./saved_work { Saved, data_from }

// A pause in typing that's this long ends a step of Undo.
const typing_pause = 1s

live saved = storage.slot("workpad", Saved {}, on.outside_change: follow_other_tab())

var own_csv = @saved.value.own_csv
var asked_to_hold_out = @saved.value.held_out
live data_as_read = data_from(@own_csv)
pub live data = holdout.apply(@data_as_read, @asked_to_hold_out)
pub live held_out = holdout.queries_of(@data)

// There's a mean for each of these.
pub live roles: List<Role> = if @held_out.is_empty() { [:tuning] } else { [:tuning, :held_out] }

pub live has_own_data = @own_csv is not none

pub var editor = @saved.value.draft(@data.features)

// The formula that changes are measured against. There's none while the data lacks its features.
var baseline_text = @saved.value.baseline
pub live baseline: Formula? = parser.parse(@baseline_text, @data.features) catch _ { none }

// A baseline can have been pinned before the parser refused formulas like it.
pub live baseline_has_mistake = not parser.is_well_formed(@baseline_text)

pub live can_return_to_baseline =
  (@baseline is not none or @baseline_has_mistake) and @editor.text != @baseline_text

// `checkpoint` is the draft from before the typing or scrubbing that's under way.
var history = undo.History<Draft>.new()
var checkpoint = @editor
var last_typed = Clock.monotonic()

pub live formula = @editor.formula
pub live report = Report(@formula, @data.searches)
pub live baseline_report = @baseline.map(it => Report(it, @data.searches))
pub live is_at_baseline = @formula.text == @baseline_text

pub live can_undo = @editor.text != @checkpoint.text or @history.can_undo()
pub live can_redo = @editor.text == @checkpoint.text and @history.can_redo()

pub fn type_text(text: Str) {
  now = Clock.monotonic()
  if now - @last_typed >= typing_pause { end_step() }
  @last_typed = now
  write(text, rewrite_to(text))
}

// Changes the formula as a step of its own.
pub fn replace_text(text: Str) { write_as_step(text, rewrite_to(text)) }

pub fn scrub_text(text: Str) { write(text, :scrubbing) }

// Changes only the values of constants, as a step of its own.
pub fn tune_text(text: Str) { write_as_step(text, :tuning) }

pub fn pin_baseline() {
  @baseline_text = @editor.formula.text
  save()
}

pub fn return_to_baseline() { replace_text(copy @baseline_text) }

// Fails, and changes nothing, if the text can't be read.
pub fn use_own_data(csv: Str) {
  _ = dataset.read(csv)
  change_data(csv)
}

pub fn use_sample_data() { change_data(none) }

fn change_data(take csv: Text?) {
  end_step()
  changes.announce(if csv == @own_csv { :interruption } else { :other_data })

  // This forgets any name that the old data lacked.
  @asked_to_hold_out = @held_out
  @own_csv = csv
  @editor = draft.restore(@editor.text, @editor.last_working, @data.features)
  @checkpoint = @editor
  save()
}

// Holds out just these searches, and releases the rest.
pub fn hold_out(queries: [Text]) {
  if holdout.queries_of(holdout.apply(@data, queries)) == @held_out { return }
  end_step()
  changes.announce(:holding_out)
  @asked_to_hold_out = queries
  save()
}

pub fn step_back() {
  end_step()
  @history.undo(edit @checkpoint)
  return_to_checkpoint()
}

pub fn step_forward() {
  end_step()
  @history.redo(edit @checkpoint)
  return_to_checkpoint()
}

pub fn end_step() {
  if @editor.text != @checkpoint.text { @history.record(@checkpoint) }
  @checkpoint = @editor
}

fn return_to_checkpoint() {
  changes.announce(rewrite_to(@checkpoint.text))
  @editor = draft.restore(@checkpoint.text, @checkpoint.last_working, @data.features)
  save()
}

fn rewrite_to(text: Str) -> Change {
  if text == @editor.text { :interruption } else { :rewrite }
}

fn write_as_step(text: Str, change: Change) {
  end_step()
  write(text, change)
  end_step()
}

fn write(text: Str, change: Change) {
  changes.announce(change)
  @editor.write(text, @data.features)
  save()
}

fn save() { @saved.set(snapshot()) }

fn snapshot() -> Saved {
  Saved {
    text: @editor.text,
    last_working: @editor.last_working,
    baseline: @baseline_text,
    own_csv: @own_csv,
    held_out: @held_out,
  }
}

fn follow_other_tab() {
  work = copy @saved.value

  // If another tab has changed the formula, the history goes, since Undo would erase that work.
  if work.text == @editor.text { end_step() } else { @history.clear() }

  changes.announce(rewrite_to(work.text))
  if work.own_csv != @own_csv { changes.announce(:other_data) }
  if work.held_out != @held_out { changes.announce(:holding_out) }
  @own_csv = work.own_csv
  @asked_to_hold_out = work.held_out
  @baseline_text = work.baseline
  @editor = work.draft(@data.features)
  @checkpoint = @editor
}
