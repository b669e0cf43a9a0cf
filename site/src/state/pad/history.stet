// Undo and Redo, which cover the formula and nothing else.
part of pad

// A pause in typing that's this long ends a step of Undo.
const typing_pause = 1s

// `checkpoint` is the draft from before the typing or scrubbing that's under way.
var history = undo.History<Draft>.new()
var checkpoint = @editor
var last_typed = Clock.monotonic()

pub live can_undo = @editor.text != @checkpoint.text or @history.can_undo()
pub live can_redo = @editor.text == @checkpoint.text and @history.can_redo()

pub fn step_back() {
  end_step()
  @history.undo(edit @checkpoint)
  return_to_checkpoint()
}

pub fn step_forward() {
  end_step()
  @history.redo(edit @checkpoint)
  return_to_checkpoint()
}

pub fn end_step() {
  if @editor.text != @checkpoint.text { @history.record(@checkpoint) }
  @checkpoint = @editor
}

fn note_keystroke() {
  now = Clock.monotonic()
  if now - @last_typed >= typing_pause { end_step() }
  @last_typed = now
}

fn return_to_checkpoint() {
  changes.announce(rewrite_to(@checkpoint.text))
  @editor = draft.restore(@checkpoint.text, @checkpoint.last_working, @data.features)
  save()
}
