// The formula and the searches that it's tried on. Every change to them goes through here, so that
// it's announced and saved. Its parts add Undo, the baseline and saving.
import storage
import extra/undo

import ../rules/dataset { Role }
import ../rules/draft { Draft }
import ../rules/formula { Formula }
import ../rules/holdout
import ../rules/parser
import ../rules/quality { Report }
import ./changes { Change }
import ./saved_work { Saved, data_from }

part pad/saving, pad/history, pad/baseline

// This is here, and not in saving.stet, since it has to come before the vars that start from it.
live saved = storage.slot("workpad", Saved {}, on.outside_change: follow_other_tab())

var own_csv = @saved.value.own_csv
var asked_to_hold_out = @saved.value.held_out
live data_as_read = data_from(@own_csv)
pub live data = holdout.apply(@data_as_read, @asked_to_hold_out)
pub live held_out = holdout.queries_of(@data)
pub live has_own_data = @own_csv is not none

// There's a mean for each of these.
pub live roles: List<Role> = if @held_out.is_empty() { [:tuning] } else { [:tuning, :held_out] }

pub var editor = @saved.value.draft(@data.features)

// While the editor has a mistake, `formula` is an older one than its text.
pub live has_mistake = @editor.mistake is not none
pub live formula = @editor.formula
pub live report = Report(@formula, @data.searches)

pub fn type_text(text: Str) {
  note_keystroke()
  write(text, rewrite_to(text))
}

// Changes the formula as a step of its own.
pub fn replace_text(text: Str) { write_as_step(text, rewrite_to(text)) }

pub fn scrub_text(text: Str) { write(text, :scrubbing) }

// Changes only the values of constants, as a step of its own.
pub fn tune_text(text: Str) { write_as_step(text, :tuning) }

fn rewrite_to(text: Str) -> Change {
  if text == @editor.text { :interruption } else { :rewrite }
}

fn write_as_step(text: Str, change: Change) {
  end_step()
  write(text, change)
  end_step()
}

fn write(text: Str, change: Change) {
  changes.announce(change)
  @editor.write(text, @data.features)
  save()
}

// Fails, and changes nothing, if the text can't be read.
pub fn use_own_data(csv: Str) {
  _ = dataset.read(csv)
  change_data(csv)
}

pub fn use_sample_data() { change_data(none) }

fn change_data(take csv: Text?) {
  end_step()
  changes.announce(if csv == @own_csv { :interruption } else { :other_data })

  // This forgets any name that the old data lacked.
  @asked_to_hold_out = @held_out
  @own_csv = csv
  @editor = draft.restore(@editor.text, @editor.last_working, @data.features)
  @checkpoint = @editor
  save()
}

// Holds out just these searches, and releases the rest.
pub fn hold_out(queries: [Text]) {
  if holdout.queries_of(holdout.apply(@data, queries)) == @held_out { return }
  end_step()
  changes.announce(:holding_out)
  @asked_to_hold_out = queries
  save()
}
