// The formula and the searches that it's tried on. Every change to the formula goes through here,
// so that it's saved and can be undone.
import json { Json }
import storage
import extra/undo

import ../rules/dataset
import ../rules/draft { Draft }
import ../rules/formula { Formula }
import ../rules/quality { Report }
import ../rules/recipes

// A pause in typing that's this long ends a step of Undo.
const typing_pause = 1s

data Saved {
  text: Text = recipes.starter,
  last_working: Text = recipes.starter,
  baseline: Text = recipes.starter,
}

Saved is Json

live saved = storage.slot("workpad", Saved {}, on.outside_change: follow_other_tab())

pub var data = dataset.sample()
pub var editor = saved_draft()

// The formula that changes are measured against.
pub var baseline = saved_baseline()

// This goes up whenever the formula changes, except by scrubbing.
pub var revision = 0

// `checkpoint` is the draft from before the typing or scrubbing that's under way.
var history = undo.History<Draft>.new()
var checkpoint = @editor
var last_typed = Clock.monotonic()

pub live formula = @editor.formula
pub live report = Report(@formula, @data.searches)
pub live baseline_report = Report(@baseline, @data.searches)
pub live is_at_baseline = @formula.text == @baseline.text

pub live can_undo = @editor.text != @checkpoint.text or @history.can_undo()
pub live can_redo = @editor.text == @checkpoint.text and @history.can_redo()

pub fn type_text(text: Str) {
  now = Clock.monotonic()
  if now - @last_typed >= typing_pause { end_step() }
  @last_typed = now
  write(text)
}

// Changes the formula as a step of its own.
pub fn replace_text(text: Str) {
  end_step()
  write(text)
  end_step()
}

pub fn scrub_text(text: Str) {
  @editor.write(text, @data.features)
  save()
}

pub fn pin_baseline() {
  @baseline = @editor.formula
  save()
}

pub fn step_back() {
  end_step()
  @history.undo(edit @checkpoint)
  return_to_checkpoint()
}

pub fn step_forward() {
  end_step()
  @history.redo(edit @checkpoint)
  return_to_checkpoint()
}

pub fn end_step() {
  if @editor.text != @checkpoint.text { @history.record(@checkpoint) }
  @checkpoint = @editor
}

fn return_to_checkpoint() {
  @revision += 1
  @editor = @checkpoint
  save()
}

fn write(text: Str) {
  @revision += 1
  @editor.write(text, @data.features)
  save()
}

fn save() {
  @saved.set(Saved {
    text: @editor.text,
    last_working: @editor.formula.text,
    baseline: @baseline.text,
  })
}

fn saved_draft() -> Draft {
  var restored = Draft(@saved.value.last_working, @data.features)
  restored.write(@saved.value.text, @data.features)
  restored
}

fn saved_baseline() -> Formula { Draft(@saved.value.baseline, @data.features).formula }

// The history goes, or Undo here would erase the other tab's work.
fn follow_other_tab() {
  @revision += 1
  @editor = saved_draft()
  @baseline = saved_baseline()
  @checkpoint = @editor
  @history.clear()
}
