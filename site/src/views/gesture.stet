// Tells a tap and a sideways drag from a scroll, since all three begin with a finger coming down. A
// control that follows the pointer passes each of its pointer's events to a Gesture, and changes
// only what the Intent that comes back calls for.

// A finger has moved once it's this many pixels from where it came down. A browser that's going to
// scroll takes over sooner than that.
const waver = 16.0

// `moved` is in pixels to the right of where the pointer came down, and `along` is a share of the
// width of the element that heard it.
pub data Spot { moved: F64, along: F64 }

pub type Intent = nothing | tap(Spot) | begin_drag(Spot) | drag(Spot) | cancel_drag

type Phase = over | undecided | dragging | lifted

pub type Gesture { phase: Phase, pointer: Int, start_x: F64, start_y: F64, start_along: F64 }

pub fn Gesture.new() -> Gesture {
  Gesture { phase: :over, pointer: 0, start_x: 0.0, start_y: 0.0, start_along: 0.0 }
}

// A mouse doesn't scroll by dragging, so its drag begins at once.
pub fn Gesture.pointer_down(edit self, event: PointerEvent) -> Intent {
  phase: Phase = match event.button {
    0 if event.touch or event.pen => :undecided
    0 => :dragging
    else => :over
  }

  self = Gesture {
    phase,
    pointer: event.id,
    start_x: event.client_x,
    start_y: event.client_y,
    start_along: along(event),
  }

  if phase == :dragging { :begin_drag(@spot_of(event)) } else { :nothing }
}

pub fn Gesture.pointer_move(edit self, event: PointerEvent) -> Intent {
  if event.id != @pointer { return :nothing }

  match @phase {
    :undecided => @decide(event)
    :dragging => :drag(@spot_of(event))
    :over | :lifted => :nothing
  }
}

fn Gesture.decide(edit self, event: PointerEvent) -> Intent {
  (across, down) = (event.client_x - @start_x, event.client_y - @start_y)
  if across.hypot(down) <= waver { return :nothing }
  @phase = if across.abs() > down.abs() { :dragging } else { :over }
  if @is_drag() { :begin_drag(@spot_of(event)) } else { :nothing }
}

// This isn't yet a tap. Whatever a tap opened under the finger now would get its click.
pub fn Gesture.pointer_up(edit self) {
  @phase = if @phase == :undecided { :lifted } else { :over }
}

pub fn Gesture.cancel(edit self) -> Intent {
  if replace(edit @phase, :over) == :dragging { :cancel_drag } else { :nothing }
}

// Call this at the last that's heard of a tap, which for most controls is the click. The tap is
// where the finger came down, since a click's own position is rounded to a pixel.
pub fn Gesture.finish(edit self) -> Intent {
  if replace(edit @phase, :over) != :lifted { return :nothing }
  :tap(Spot { moved: 0.0, along: @start_along })
}

pub fn Gesture.is_drag(self) -> Bool { @phase == :dragging }

fn Gesture.spot_of(self, event: PointerEvent) -> Spot {
  Spot { moved: event.client_x - @start_x, along: along(event) }
}

fn along(event: PointerEvent) -> F64 { event.x / event.width }
