// Where in the window an event happened.
import browser
import ../board/layout { Point }

pub fn point_of(event: PointerEvent) -> Point { Point { x: event.client_x, y: event.client_y } }

// A listener on the window gets the browser's own event, which isn't the type that a view gets.
pub fn point_of_raw(event: browser.PointerEvent) -> Point {
  Point { x: event.client_x, y: event.client_y }
}
