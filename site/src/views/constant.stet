// A number in the drawn formula, which is scrubbed by dragging it or with the arrow keys.
import ../rules/dial { Stop }
import ../rules/number { Value }
import ../state/pad
import ../state/scrub
import ./gesture { Gesture, Intent }
import ./keys

const pixels_per_stop = 4.0

pub view Constant(part: Size, amount: Value) {
  var gesture = Gesture()
  var first_stop: Stop = 0
  live is_open = scrub.current?.part == part

  fn take_hold() {
    scrub.open(part)
    @first_stop = scrub.stop
  }

  fn drag_by(pixels: F64) {
    if @is_open { scrub.move_to(F64(@first_stop) + pixels / pixels_per_stop) }
  }

  fn respond(intent: Intent) {
    match intent {
      :tap(_) => take_hold()
      :begin_drag(spot) => {
        take_hold()
        drag_by(spot.moved)
      }
      :drag(spot) => drag_by(spot.moved)
      :cancel_drag => drag_by(0.0)
      :nothing => {}
    }
  }

  fn scrub_by_key(event: KeyEvent) {
    if keys.is_shortcut_arrow(event) { return }

    direction = match event.key {
      "ArrowRight" | "ArrowUp" => 1
      "ArrowLeft" | "ArrowDown" => -1
      "Enter" if @is_open => return scrub.keep()
      "Enter" | " " => 0
      else => return
    }

    event.prevent_default()
    scrub.open(part)
    scrub.move_to(F64(scrub.stop + direction * (if event.shift { 10 } else { 1 })))
  }

  <span
    class="constant"
    class.open={@is_open}
    role="spinbutton"
    tabindex="0"
    aria-label="Constant"
    aria-valuenow={F64(amount)}
    aria-disabled={pad.has_mistake}
    on.pointerdown={respond(@gesture.pointer_down(event))}
    on.pointermove={respond(@gesture.pointer_move(event))}
    on.pointerup={@gesture.pointer_up()}
    on.pointercancel={respond(@gesture.cancel())}
    on.click={respond(@gesture.finish())}
    on.keydown={scrub_by_key(event)}
  >
    {number.plain(amount)}
  </span>
}
