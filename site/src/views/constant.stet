// A number in the drawn formula, which is scrubbed by dragging it or with the arrow keys.
import ../rules/dial { Stop }
import ../rules/number { Value }
import ../state/scrub

const pixels_per_stop = 4.0

data Grip { pointer: Int, x: F64, stop: Stop }

pub view Constant(part: Size, amount: Value) {
  var grip: Grip? = none
  live is_open = scrub.current?.part == part

  fn grab(event: PointerEvent) {
    if event.button != 0 { return }
    scrub.open(part)
    @grip = Grip { pointer: event.id, x: event.client_x, stop: scrub.stop }
  }

  fn drag(pointer: Int, x: F64) {
    if @is_open and @grip is some(grip) and grip.pointer == pointer {
      scrub.move_to(F64(grip.stop) + (x - grip.x) / pixels_per_stop)
    }
  }

  fn cancel_drag() {
    if @grip is some(grip) { drag(grip.pointer, grip.x) }
    @grip = none
  }

  fn press(event: KeyEvent) {
    if is_shortcut_arrow(event) { return }

    direction = match event.key {
      "ArrowRight" | "ArrowUp" => 1
      "ArrowLeft" | "ArrowDown" => -1
      "Enter" if @is_open => return scrub.keep()
      "Enter" | " " => 0
      else => return
    }

    event.prevent_default()
    scrub.open(part)
    scrub.move_to(F64(scrub.stop + direction * (if event.shift { 10 } else { 1 })))
  }

  <span
    class="constant"
    class.open={@is_open}
    role="spinbutton"
    tabindex="0"
    aria-label="Constant"
    aria-valuenow={F64(amount)}
    aria-disabled={not scrub.is_allowed}
    on.pointerdown={grab(event)}
    on.pointermove={drag(event.id, event.client_x)}
    on.pointerup={@grip = none}
    on.pointercancel={cancel_drag()}
    on.keydown={press(event)}
  >
    {number.plain(amount)}
  </span>
}

// With Alt, Ctrl or Meta, an arrow is a shortcut such as Back, and mustn't change a constant.
pub fn is_shortcut_arrow(event: KeyEvent) -> Bool {
  event.key.starts_with("Arrow") and (event.alt or event.ctrl or event.meta)
}
