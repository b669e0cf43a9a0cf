// A number in the drawn formula, which is scrubbed by dragging it or with the arrow keys.
import ../rules/dial { Stop }
import ../rules/number { Value }
import ../state/scrub
import ./gesture { Gesture }
import ./keys

const pixels_per_stop = 4.0

pub view Constant(part: Size, amount: Value) {
  var gesture = Gesture()
  var first_stop: Stop = 0
  live is_open = scrub.current?.part == part

  fn take_hold() {
    scrub.open(part)
    @first_stop = scrub.stop
  }

  fn grab(event: PointerEvent) {
    @gesture.press(event)
    if @gesture.is_drag() { take_hold() }
  }

  fn drag(event: PointerEvent) {
    was_drag = @gesture.is_drag()
    @gesture.follow(event)
    if @gesture.is_drag() and not was_drag { take_hold() }
    if @is_open and @gesture.is_drag_by(event.id) {
      scrub.move_to(F64(@first_stop) + (event.client_x - @gesture.start_x) / pixels_per_stop)
    }
  }

  fn cancel_drag() {
    if @is_open and @gesture.is_drag() { scrub.move_to(F64(@first_stop)) }
    @gesture.cancel()
  }

  fn press(event: KeyEvent) {
    if keys.is_shortcut_arrow(event) { return }

    direction = match event.key {
      "ArrowRight" | "ArrowUp" => 1
      "ArrowLeft" | "ArrowDown" => -1
      "Enter" if @is_open => return scrub.keep()
      "Enter" | " " => 0
      else => return
    }

    event.prevent_default()
    scrub.open(part)
    scrub.move_to(F64(scrub.stop + direction * (if event.shift { 10 } else { 1 })))
  }

  <span
    class="constant"
    class.open={@is_open}
    role="spinbutton"
    tabindex="0"
    aria-label="Constant"
    aria-valuenow={F64(amount)}
    aria-disabled={not scrub.is_allowed}
    on.pointerdown={grab(event)}
    on.pointermove={drag(event)}
    on.pointerup={@gesture.lift()}
    on.pointercancel={cancel_drag()}
    on.click={if @gesture.end_as_tap() { take_hold() }}
    on.keydown={press(event)}
  >
    {number.plain(amount)}
  </span>
}
