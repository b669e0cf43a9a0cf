// The formula and the searches that it's tried on. Every change to the formula goes through here,
// so that it's saved and can be undone.
import storage
import extra/undo

import ../rules/dataset { Role }
import ../rules/draft { Draft }
import ../rules/formula { Formula }
import ../rules/holdout
import ../rules/parser
import ../rules/quality { Report }
import ./saved_work { Saved, data_from }

// A pause in typing that's this long ends a step of Undo.
const typing_pause = 1s

live saved = storage.slot("workpad", Saved {}, on.outside_change: follow_other_tab())

var own_csv = @saved.value.own_csv
var asked_to_hold_out = @saved.value.held_out
live data_as_read = data_from(@own_csv)
pub live data = holdout.apply(@data_as_read, @asked_to_hold_out)
pub live held_out = holdout.queries_of(@data)

// There's a mean for each of these.
pub live roles: List<Role> = if @held_out.is_empty() { [:tuning] } else { [:tuning, :held_out] }

pub var data_revision = 0
pub live has_own_data = @own_csv is not none

pub var editor = @saved.value.draft(@data.features)

// The formula that changes are measured against. There's none while the data lacks its features.
var baseline_text = @saved.value.baseline
pub live baseline: Formula? = parser.parse(@baseline_text, @data.features) catch _ { none }

// A baseline can have been pinned before the parser refused formulas like it.
pub live baseline_has_mistake = not parser.is_well_formed(@baseline_text)

pub live can_return_to_baseline =
  (@baseline is not none or @baseline_has_mistake) and @editor.text != @baseline_text

// This goes up whenever the formula changes, except by scrubbing, or what's held out does.
pub var revision = 0

// These count only what really differs, so pinning, or an Undo with nothing to undo, leaves them
// be. A rewrite is a change to the formula's text, other than by scrubbing or tuning in this tab. A
// change is any at all to that text, the data or what's held out.
pub var rewrite_count = 0
pub var change_count = 0

// `checkpoint` is the draft from before the typing or scrubbing that's under way.
var history = undo.History<Draft>.new()
var checkpoint = @editor
var last_typed = Clock.monotonic()

pub live formula = @editor.formula
pub live report = Report(@formula, @data.searches)
pub live baseline_report = @baseline.map(it => Report(it, @data.searches))
pub live is_at_baseline = @formula.text == @baseline_text

pub live can_undo = @editor.text != @checkpoint.text or @history.can_undo()
pub live can_redo = @editor.text == @checkpoint.text and @history.can_redo()

pub fn type_text(text: Str) {
  now = Clock.monotonic()
  if now - @last_typed >= typing_pause { end_step() }
  @last_typed = now
  write(text)
}

// Changes the formula as a step of its own.
pub fn replace_text(text: Str) {
  end_step()
  write(text)
  end_step()
}

pub fn scrub_text(text: Str) {
  @change_count += 1
  @editor.write(text, @data.features)
  save()
}

// Changes only the values of constants, as a step of its own.
pub fn tune_text(text: Str) {
  end_step()
  @revision += 1
  scrub_text(text)
  end_step()
}

pub fn pin_baseline() {
  @baseline_text = @editor.formula.text
  save()
}

pub fn return_to_baseline() { replace_text(copy @baseline_text) }

// Fails, and changes nothing, if the text can't be read.
pub fn use_own_data(csv: Str) {
  _ = dataset.read(csv)
  change_data(csv)
}

pub fn use_sample_data() { change_data(none) }

fn change_data(take csv: Text?) {
  start_from(Saved { ..snapshot(), own_csv: csv })
  save()
}

// Holds out just these searches, and releases the rest.
pub fn hold_out(queries: [Text]) {
  if holdout.queries_of(holdout.apply(@data, queries)) == @held_out { return }
  start_from(Saved { ..snapshot(), held_out: queries })
  save()
}

pub fn step_back() {
  end_step()
  @history.undo(edit @checkpoint)
  return_to_checkpoint()
}

pub fn step_forward() {
  end_step()
  @history.redo(edit @checkpoint)
  return_to_checkpoint()
}

pub fn end_step() {
  if @editor.text != @checkpoint.text { @history.record(@checkpoint) }
  @checkpoint = @editor
}

fn return_to_checkpoint() {
  begin_revision(@checkpoint.text)
  @editor = draft.restore(@checkpoint.text, @checkpoint.last_working, @data.features)
  save()
}

fn write(text: Str) {
  begin_revision(text)
  @editor.write(text, @data.features)
  save()
}

fn begin_revision(new_text: Str) {
  @revision += 1
  if new_text == @editor.text { return }
  @rewrite_count += 1
  @change_count += 1
}

fn save() { @saved.set(snapshot()) }

fn snapshot() -> Saved {
  Saved {
    text: @editor.text,
    last_working: @editor.last_working,
    baseline: @baseline_text,
    own_csv: @own_csv,
    held_out: @held_out,
  }
}

fn start_from(work: Saved) {
  // If another tab has changed the formula, the history goes, since Undo would erase that work.
  if work.text == @editor.text { end_step() } else { @history.clear() }

  if work.own_csv != @own_csv { @data_revision += 1 }
  if work.own_csv != @own_csv or work.held_out != @held_out { @change_count += 1 }
  begin_revision(work.text)
  @own_csv = work.own_csv
  @asked_to_hold_out = work.held_out
  @baseline_text = work.baseline
  @editor = work.draft(@data.features)
  @checkpoint = @editor
}

fn follow_other_tab() { start_from(copy @saved.value) }
