// Which part of the rack is in view.
import page { Rect }
import extra/gestures { Motion, Placement }
import ../board/framing { is_under, least_scale, most_scale, showing_all }
import ../board/layout { Area, Point }
import ../board/room { occupied }
import ./editor

const pan_margin = 30.0

pub var placement = Placement {}

// Where the rack is in the window.
pub var frame = Rect { x: 0.0, y: 0.0, width: 1000.0, height: 500.0 }

// Where the zoom buttons are in the frame.
var buttons = Area { x: 1000.0, y: 500.0, width: 0.0, height: 0.0 }

// Once someone has chosen a view, a change in the window's size doesn't take it from them.
var is_chosen = false

pub live visible = Area {
  x: -@placement.x / @placement.scale,
  y: -@placement.y / @placement.scale,
  width: @frame.width / @placement.scale,
  height: @frame.height / @placement.scale,
}

pub fn resize(rect: Rect, zoom_buttons: Rect) {
  Rect { x, y, width, height } = zoom_buttons
  @frame = rect
  @buttons = Area { x: x - rect.x, y: y - rect.y, width, height }
  if not @is_chosen { show_all() }
}

pub fn show_all() {
  @placement = showing_all(editor.current, @frame.width, @frame.height, @buttons)
  @is_chosen = false
}

pub fn bring_into_view(area: Area) {
  if not @visible.covers(area) { show_all() }
}

// This leaves room for the mark in the middle of a delayed cord.
pub fn keep_all_in_view() {
  if @is_chosen { return }
  for area in occupied(editor.current) { bring_into_view(area.grown(0.0, 14.0)) }
  if is_under(@buttons, editor.current, @placement) { show_all() }
}

pub fn follow(motion: Motion) {
  @placement.follow(motion, min_scale: least_scale, max_scale: most_scale)
  @is_chosen = true
}

// Pans just far enough to show this part of the window, with some room around it.
pub fn pan_to(rect: Rect) {
  dx = shift_into(rect.x - @frame.x, rect.width, @frame.width)
  dy = shift_into(rect.y - @frame.y, rect.height, @frame.height)
  if dx != 0.0 or dy != 0.0 { follow(Motion { x: 0.0, y: 0.0, dx, dy }) }
}

// In a view of her own choosing, the close look may open right over its cord.
pub fn lift_into_view(rect: Rect) {
  if @is_chosen and rect.y > @frame.y + @frame.height - pan_margin {
    pan_to(Rect {
      x: @frame.x,
      y: rect.y,
      width: 0.0,
      height: min(rect.height, @frame.height / 2.0),
    })
  }
}

fn shift_into(start: F64, length: F64, room: F64) -> F64 {
  if start < 0.0 { return pan_margin - start }
  if start + length > room { room - pan_margin - start - length } else { 0.0 }
}

pub fn zoom(scale: F64) {
  follow(Motion { x: @frame.width / 2.0, y: @frame.height / 2.0, scale })
}

// The point of the rack that's at this position in the window.
pub fn point_under(client_x: F64, client_y: F64) -> Point {
  (x, y) = @placement.point_under(client_x - @frame.x, client_y - @frame.y)
  Point { x, y }
}
