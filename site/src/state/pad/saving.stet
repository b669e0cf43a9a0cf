// Keeps the work in the browser, and follows what other tabs save there.
part of pad

fn save() {
  @saved.set(Saved {
    text: @editor.text,
    last_working: @editor.last_working,
    baseline: @baseline_text,
    own_csv: @own_csv,
    held_out: @held_out,
  })
}

fn follow_other_tab() {
  work = copy @saved.value

  // If another tab has changed the formula, the history goes, since Undo would erase that work.
  if work.text == @editor.text { end_step() } else { @history.clear() }

  changes.announce(rewrite_to(work.text))
  if work.own_csv != @own_csv { changes.announce(:other_data) }
  if work.held_out != @held_out { changes.announce(:holding_out) }
  @own_csv = work.own_csv
  @asked_to_hold_out = work.held_out
  @baseline_text = work.baseline
  @editor = work.draft(@data.features)
  @checkpoint = @editor
}
