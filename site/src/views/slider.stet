// A slider for the constant that's being scrubbed.
import browser

import ../rules/dial { Dial, last_stop }
import ../rules/number
import ../state/scrub
import ./gesture { Gesture }
import ./keys

// The browser moves a slider as soon as a finger comes down on it, so this turns that down until
// the touch proves to be a tap or a drag.
pub view Slider(turning: Dial, ...div) {
  var gesture = Gesture()
  var under_finger: Int? = none  // It's none while no finger is down.

  fn slide(stop: Int) {
    if @under_finger is none or @gesture.is_drag() {
      scrub.move_to(F64(stop))
    } else {
      @under_finger = stop
    }
  }

  // A slider gets no click to say that a touch was a tap. One that only stops the page's glide is
  // known instead by a start that can't be canceled.
  fn begin_touch(event: BasicEvent) {
    @under_finger = scrub.stop
    if browser.event_of(event.handle)?.cancelable == false { @gesture.cancel() }
  }

  fn end_touch() {
    stop = @under_finger.take() else return
    if @gesture.end_as_tap() { scrub.move_to(F64(stop)) }
  }

  <div on.pointermove={@gesture.follow(event)} ...>
    <span>"0"</span>
    <input
      type="range"
      min="0"
      max={last_stop}
      aria-label="Value of the constant"
      aria-valuetext={number.plain(turning.value_at(scrub.stop))}
      value={scrub.stop}
      on.input={slide(value)}
      on.pointerdown={@gesture.press(event)}
      on.pointerup={@gesture.lift()}
      on.pointercancel={@gesture.cancel()}
      on.touchstart={begin_touch(event)}
      on.touchend={end_touch()}
      on.touchcancel={end_touch()}
      on.keydown={if keys.is_shortcut_arrow(event) { event.prevent_default() }}
    />
    <span>{number.plain(turning.value_at(last_stop))}</span>
  </div>
}
