// Tells a tap and a sideways drag from a scroll, since all three begin with a finger coming down. A
// control that follows the pointer changes nothing until its Gesture is one of the first two.

// A finger has moved once it's this many pixels from where it came down. A browser that's going to
// scroll takes over sooner than that.
const waver = 16.0

type Phase = over | undecided | dragging | lifted

pub type Gesture { phase: Phase, pointer: Int, pub readonly start_x: F64, start_y: F64 }

pub fn Gesture.new() -> Gesture {
  Gesture { phase: :over, pointer: 0, start_x: 0.0, start_y: 0.0 }
}

// A mouse doesn't scroll by dragging, so its drag begins at once.
pub fn Gesture.press(edit self, event: PointerEvent) {
  phase: Phase = match event.button {
    0 if event.touch or event.pen => :undecided
    0 => :dragging
    else => :over
  }

  self = Gesture { phase, pointer: event.id, start_x: event.client_x, start_y: event.client_y }
}

pub fn Gesture.follow(edit self, event: PointerEvent) {
  if @phase != :undecided or event.id != @pointer { return }
  (across, down) = (event.client_x - @start_x, event.client_y - @start_y)
  if across.hypot(down) <= waver { return }
  @phase = if across.abs() > down.abs() { :dragging } else { :over }
}

pub fn Gesture.lift(edit self) {
  @phase = if @phase == :undecided { :lifted } else { :over }
}

pub fn Gesture.cancel(edit self) { @phase = :over }

// Ends it, and says whether it was a tap. Ask at the click, which is the last that's heard of a
// tap. Whatever opened under the finger any sooner would get that click.
pub fn Gesture.end_as_tap(edit self) -> Bool { replace(edit @phase, :over) == :lifted }

pub fn Gesture.is_drag(self) -> Bool { @phase == :dragging }

pub fn Gesture.is_drag_by(self, pointer: Int) -> Bool { @is_drag() and pointer == @pointer }
