// A chart of how quality changes at each stop of the constant that's being scrubbed. Pressing it
// sets the constant.
import ../rules/dial { last_stop }
import ../rules/quality { Quality }
import ../state/scrub
import ./gesture { Gesture, Intent }

pub view Chart(changes: List<Quality>, start: Size, tallest: Quality) {
  var gesture = Gesture()
  live gains = outline(changes.map(it => max(it, 0)), tallest)
  live losses = outline(changes.map(it => min(it, 0)), tallest)

  fn respond(intent: Intent) {
    match intent {
      :tap(spot) | :begin_drag(spot) | :drag(spot) => scrub.move_to(spot.along * F64(last_stop))
      :cancel_drag | :nothing => {}
    }
  }

  <svg
    viewBox="0 -100 {last_stop} 200"
    preserveAspectRatio="none"
    role="presentation"
    aria-hidden="true"
    on.pointerdown={respond(@gesture.pointer_down(event))}
    on.pointermove={respond(@gesture.pointer_move(event))}
    on.pointerup={@gesture.pointer_up()}
    on.pointercancel={respond(@gesture.cancel())}
    on.click={respond(@gesture.finish())}
  >
    <path class="axes" d="M0 0H{last_stop}M{start} -100V100"/>
    <polygon class="gain" points={@gains}/>
    <polygon class="loss" points={@losses}/>
    <line x1={scrub.stop} x2={scrub.stop} y1="-100" y2="100"/>
  </svg>
}

// The scale that some charts share, from their figures at each stop. It leaves out zero, where a
// half-life or a divisor sets every result aside, and would flatten all the rest.
pub fn widest_change(stops: [List<Quality>], start: Size, least: Quality) -> Quality {
  var widest = least
  for figures in stops[1..] {
    for i, found in figures { widest = max(widest, (found - stops[start][i]).abs()) }
  }

  widest
}

// The corners of a shape with a step for each stop. Up is negative in SVG.
fn outline(changes: [Quality], tallest: Quality) -> Text {
  var points = "-0.5,0"
  for stop, change in changes {
    y = (-100 * change.units / tallest.units).clamp(-100, 100)
    points.add(" {F64(stop) - 0.5},{y} {F64(stop) + 0.5},{y}")
  }

  "{points} {F64(changes.size) - 0.5},0"
}
