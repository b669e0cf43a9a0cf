// On an element that's 200 pixels wide, and begins 100 from the window's left edge.
fn finger(x: F64, y: F64, id: Int = 1) -> PointerEvent {
  PointerEvent { x, width: 200.0, client_x: 100.0 + x, client_y: y, touch: true, id }
}

fn touched() -> Gesture {
  var gesture = Gesture()
  expect gesture.pointer_down(finger(50.0, 0.0)) == :nothing
  gesture
}

test "a finger that stays within 16 pixels taps once, where it came down" {
  var gesture = touched()
  expect gesture.pointer_move(finger(66.0, 0.0)) == :nothing
  gesture.pointer_up()
  expect gesture.finish() == :tap(Spot { moved: 0.0, along: 0.25 })
  expect gesture.finish() == :nothing
}

test "a finger that goes sideways drags from then on, and no other finger does" {
  var gesture = touched()
  expect gesture.pointer_move(finger(75.0, 24.0)) == :begin_drag(Spot { moved: 25.0, along: 0.375 })
  expect gesture.pointer_move(finger(25.0, 90.0)) == :drag(Spot { moved: -25.0, along: 0.125 })
  expect gesture.pointer_move(finger(150.0, 0.0, id: 2)) == :nothing
  expect gesture.cancel() == :cancel_drag and gesture.finish() == :nothing
}

test "a finger that goes as far down as across is scrolling, whatever it does next" {
  var gesture = touched()
  expect gesture.pointer_move(finger(62.0, 12.0)) == :nothing
  expect gesture.pointer_move(finger(150.0, 0.0)) == :nothing
  if each(false, true) { expect gesture.cancel() == :nothing } else { gesture.pointer_up() }
  expect gesture.finish() == :nothing
}
