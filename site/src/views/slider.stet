// A slider for the constant that's being scrubbed.
import browser

import ../rules/dial { Dial, last_stop }
import ../rules/number
import ../state/scrub
import ./gesture { Gesture, Intent }
import ./keys

// The browser moves a slider as soon as a finger comes down on it, so this turns that down until
// the touch proves to be a tap or a drag.
pub view Slider(turning: Dial, ...div) {
  var gesture = Gesture()
  var is_touched = false
  var withheld_stop = 0

  fn slide(stop: Int) {
    if @is_touched and not @gesture.is_drag() {
      @withheld_stop = stop
    } else {
      scrub.move_to(F64(stop))
    }
  }

  // In a drag, it's the browser that follows the pointer, and calls `slide`.
  fn respond(intent: Intent) {
    match intent {
      :tap(_) => scrub.move_to(F64(@withheld_stop))
      :begin_drag(_) | :drag(_) | :cancel_drag | :nothing => {}
    }
  }

  // A slider gets no click to say that a touch was a tap. One that only stops the page's glide is
  // known instead by a start that can't be canceled.
  fn begin_touch(event: BasicEvent) {
    @is_touched = true
    @withheld_stop = scrub.stop
    if browser.event_of(event.handle)?.cancelable == false { respond(@gesture.cancel()) }
  }

  fn end_touch() {
    if not @is_touched { return }
    @is_touched = false
    respond(@gesture.finish())
  }

  // The moves are heard out here, since an element that hears them and pointerdown too captures the
  // pointer.
  <div on.pointermove={respond(@gesture.pointer_move(event))} ...>
    <span>"0"</span>
    <input
      type="range"
      min="0"
      max={last_stop}
      aria-label="Value of the constant"
      aria-valuetext={number.plain(turning.value_at(scrub.stop))}
      value={scrub.stop}
      on.input={slide(value)}
      on.pointerdown={respond(@gesture.pointer_down(event))}
      on.pointerup={@gesture.pointer_up()}
      on.pointercancel={respond(@gesture.cancel())}
      on.touchstart={begin_touch(event)}
      on.touchend={end_touch()}
      on.touchcancel={end_touch()}
      on.keydown={if keys.is_shortcut_arrow(event) { event.prevent_default() }}
    />
    <span>{number.plain(turning.value_at(last_stop))}</span>
  </div>
}
