// Presses that land on no control. They pan and zoom the view, drop a plug, or choose a cord.
//
// Cords take no presses of their own, so that whatever is under one still does.
import extra/gestures
import ../board/curve { cord_near }
import ../board/layout { Point }
import ../patch/patch { Cord }
import ./camera
import ./events { point_of }
import ./looking
import ./plugging

// A cord is as wide as its wave, and when zoomed out it's still this easy to hit on the screen.
const wave_reach = 20.0
const least_reach = 14.0

var pointers = gestures.Pointers.new()

// The rack may move under a pointer before it's lifted, as when a close look opens.
var pressed: Cord? = none

pub live is_pressed = @pointers.count() > 0

pub fn cord_under(event: PointerEvent) -> Cord? { cord_at(point_of(event)) }

// `point` is in the window.
pub fn cord_at(point: Point, pixels: F64 = least_reach) -> Cord? {
  if plugging.held is not none { return none }
  reach = max(wave_reach, pixels / camera.placement.scale)
  cord_near(plugging.patch, camera.point_under(point.x, point.y), reach)
}

// A press may be on a module, which moves with the view, so it's measured from the rack's corner.
fn in_frame(event: PointerEvent) -> PointerEvent {
  PointerEvent { ..event, x: event.client_x - camera.frame.x, y: event.client_y - camera.frame.y }
}

pub fn press(event: PointerEvent) {
  if event.button == 2 { return }
  @pointers.press(in_frame(event))
  @pressed = cord_under(event)
}

pub fn move(event: PointerEvent) {
  if @pointers.move(in_frame(event)) is some(motion) { camera.follow(motion) }
}

pub fn lift(event: PointerEvent) {
  if not @pointers.lift(in_frame(event)) { return }
  cord = @pressed else return plugging.click_bench(event)
  looking.choose(cord)
}

pub fn cancel(event: PointerEvent) { @pointers.cancel(in_frame(event)) }
