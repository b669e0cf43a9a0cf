// The constant that's being scrubbed. All that's done to it until it's closed is one step of Undo.
import ../rules/dial { Dial, Stop }
import ./changes
import ./pad

var opened: Dial? = none
var opened_in_epoch = 0
pub var stop: Stop = 0

// A dial writes over the text that it was made from, so any other change to the formula closes it.
pub live current = if @opened_in_epoch == changes.scrub_epoch { @opened } else { none }

// While the editor has a mistake, the drawn formula is an older one, and scrubbing that would
// overwrite what's been typed since.
pub fn open(part: Size) {
  if pad.has_mistake or @current?.part == part { return }
  found = dial.for_part(pad.formula, part) else return
  pad.end_step()
  @stop = found.start
  @opened = found
  @opened_in_epoch = changes.scrub_epoch
}

pub fn move_to(position: F64) {
  turning = @current else return
  next = dial.nearest_stop(position)
  if next == @stop { return }
  text = turning.text_at(next)
  @stop = next
  pad.scrub_text(text)
}

pub fn keep() {
  pad.end_step()
  @opened = none
}

pub fn put_back() {
  start = @current?.start else return
  move_to(F64(start))
  keep()
}
