// Sees each press before any control does, and keeps it to the one that it was aimed at.
//
// A press makes pointer events as it begins and ends. The browser then adds mouse events, such as a
// click, even for a finger. This file follows every press through both, and has the one rule that's
// only for a mouse. Those that are only for a finger are in taps.stet.
import browser
import ../board/layout { Point }
import ./aim { Aim }
import ./double_clicks { Click, Relation }
import ./events { point_of_raw }

part taps

// A press is a click or a tap if it slips by no more than this many pixels.
const most_slip = 15.0

data Press {
  aim: Aim,
  point: Point,
  began_at: F64,
  is_finger: Bool,
  relation: Relation,
  is_alone: Bool = true,     // No other finger has been down with this one.
  is_gesture: Bool = false,  // It's a drag, or part of a pinch.
}

// The press of each pointer that's down.
var down = Map<Int, Press>()

// The press that the browser's next mouse events belong to, which is the last to begin or end.
var current: Press? = none

// What taps.stet passes on isn't trusted, so it isn't taken for another press.
pub fn watch() {
  window.on_pointerdown(event => if event.is_trusted { begin(event) }, capture: true)
  window.on_pointermove(event => follow(event), capture: true)
  window.on_pointerup(event => end(event), capture: true)
  window.on_pointercancel(event => { _ = @down.swap_remove(event.pointer_id) }, capture: true)
  window.on_mousedown(event => vet(event), capture: true)
  window.on_click(event => vet(event), capture: true)
  window.on_dblclick(event => vet(event), capture: true)
}

fn Press.of(event: browser.PointerEvent) -> Press? {
  target = try event.target_element
  (point, is_finger) = (point_of_raw(event), event.pointer_type == "touch")
  aimed = try (if is_finger { Aim.of_finger(point) } else { Aim.of(target, point) })
  relation = double_clicks.relation_of(aimed, point, event.time_stamp, is_finger)
  Press { aim: aimed, point, began_at: event.time_stamp, is_finger, relation }
}

fn begin(event: browser.PointerEvent) {
  @current = none
  var press = Press.of(event) else return
  if press.is_finger { meet_other_fingers(edit press) }
  @down[event.pointer_id] = press
  @current = press
  if press.relation == :stray { return event.stop_immediate_propagation() }
  if press.is_finger { begin_tap(press, event) }
}

fn follow(event: browser.PointerEvent) {
  if edit @down.get(event.pointer_id) is some(press)
      and press.point.distance_to(point_of_raw(event)) > most_slip {
    press.is_gesture = true
  }
}

fn end(event: browser.PointerEvent) {
  @current = @down.swap_remove(event.pointer_id)
  press = @current else return
  if press.relation == :stray {
    event.stop_immediate_propagation()
    return double_clicks.prolong(event.time_stamp)
  }

  if press.is_gesture or press.aim.is_piano() { return }
  double_clicks.remember(press.as_click(event.time_stamp))
  if press.is_finger { end_tap(press, event) }
}

fn Press.as_click(self, ended_at: F64) -> Click {
  Click { aim: @aim, point: @point, relation: @relation, ended_at }
}

// A mouse event goes to whatever the browser finds there by then, which may not be what was
// pressed. One with no count of clicks comes from a key, and not from a press.
fn vet(event: MouseEvent) {
  if not event.is_trusted or event.detail == 0 { return }
  press = @current else return
  if press.is_finger { vet_tap(press, event) } else { vet_click(press, event) }
}

// The system says how slow a mouse's double click may be, so this goes by its count of clicks.
fn vet_click(press: Press, event: MouseEvent) {
  if event.detail <= 1 { return }
  has_same_aim = press.relation is :repeated | :second
  if not (has_same_aim and press.aim.is_target_of(event)) { swallow(event) }
}

fn swallow(event: Event) {
  event.stop_immediate_propagation()
  event.prevent_default()
}
