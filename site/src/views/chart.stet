// A chart of how quality changes at each stop of the constant that's being scrubbed. Pressing it
// sets the constant.
import ../rules/dial { last_stop }
import ../rules/quality { Quality }
import ../state/scrub
import ./gesture { Gesture }

pub view Chart(changes: List<Quality>, start: Size, tallest: Quality) {
  var gesture = Gesture()
  var pressed_at = 0.0  // A click's own position is rounded to a pixel.
  live gains = outline(changes.map(it => max(it, 0)), tallest)
  live losses = outline(changes.map(it => min(it, 0)), tallest)

  fn press(event: PointerEvent) {
    @gesture.press(event)
    @pressed_at = position_of(event)
    follow(event)
  }

  fn follow(event: PointerEvent) {
    @gesture.follow(event)
    if @gesture.is_drag_by(event.id) { scrub.move_to(position_of(event)) }
  }

  <svg
    viewBox="0 -100 {last_stop} 200"
    preserveAspectRatio="none"
    role="presentation"
    aria-hidden="true"
    on.pointerdown={press(event)}
    on.pointermove={follow(event)}
    on.pointerup={@gesture.lift()}
    on.pointercancel={@gesture.cancel()}
    on.click={if @gesture.end_as_tap() { scrub.move_to(@pressed_at) }}
  >
    <path class="axes" d="M0 0H{last_stop}M{start} -100V100"/>
    <polygon class="gain" points={@gains}/>
    <polygon class="loss" points={@losses}/>
    <line x1={scrub.stop} x2={scrub.stop} y1="-100" y2="100"/>
  </svg>
}

fn position_of(event: PointerEvent) -> F64 { event.x / event.width * F64(last_stop) }

// The scale that some charts share, from their figures at each stop. It leaves out zero, where a
// half-life or a divisor sets every result aside, and would flatten all the rest.
pub fn widest_change(stops: [List<Quality>], start: Size, least: Quality) -> Quality {
  var widest = least
  for figures in stops[1..] {
    for i, found in figures { widest = max(widest, (found - stops[start][i]).abs()) }
  }

  widest
}

// The corners of a shape with a step for each stop. Up is negative in SVG.
fn outline(changes: [Quality], tallest: Quality) -> Text {
  var points = "-0.5,0"
  for stop, change in changes {
    y = (-100 * change.units / tallest.units).clamp(-100, 100)
    points.add(" {F64(stop) - 0.5},{y} {F64(stop) + 0.5},{y}")
  }

  "{points} {F64(changes.size) - 0.5},0"
}
