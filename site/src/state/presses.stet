// Sees each press before any control does, and keeps it to the one that it was aimed at.
import browser
import ../board/layout { Point }
import ./aim { Aim, control_of }
import ./double_clicks { Click, Relation }

// A press is a click or a tap if it slips by no more than this many pixels. A finger that's down
// for more than this many milliseconds is only resting.
const most_slip = 15.0
const longest_tap = 2000.0

data Press {
  aim: Aim,
  point: Point,
  time: F64,
  is_finger: Bool,
  relation: Relation,
  is_alone: Bool = true,     // No other finger has been down with this one.
  is_gesture: Bool = false,  // It's a drag, or part of a pinch.
}

var presses = Map<Int, Press>()

// The press that began or ended last, which the browser's mouse events belong to.
var latest: Press? = none

// What's passed on from here isn't trusted, so it isn't taken for another press.
pub fn watch() {
  window.on_pointerdown(event => if event.is_trusted { press(event) }, capture: true)
  window.on_pointermove(event => follow(event), capture: true)
  window.on_pointerup(event => lift(event), capture: true)
  window.on_pointercancel(event => { _ = @presses.swap_remove(event.pointer_id) }, capture: true)
  window.on_mousedown(event => vet(event), capture: true)
  window.on_click(event => vet(event), capture: true)
  window.on_dblclick(event => vet(event), capture: true)
}

fn press(event: browser.PointerEvent) {
  @latest = none
  (point, is_finger) = (point_of(event), event.pointer_type == "touch")
  target = event.target_element else return
  found = (if is_finger { Aim.of_finger(point) } else { Aim.of(target, point) }) else return
  relation = double_clicks.relation_of(found, point, event.time_stamp, is_finger)
  var begun = Press { aim: found, point, time: event.time_stamp, is_finger, relation }
  for _, edit other in @presses {
    if is_finger and other.is_finger {
      other.share_screen_with(begun.aim)
      begun.share_screen_with(other.aim)
    }
  }

  @presses[event.pointer_id] = begun
  @latest = begun
  if relation == :stray { return event.stop_immediate_propagation() }
  if is_at(found, event) { return }
  event.stop_immediate_propagation()
  found.element.set_pointer_capture(event.pointer_id)
  pass_on(found.element, "pointerdown", event, count: 0)
}

fn Press.share_screen_with(edit self, other: Aim) {
  @is_alone = false
  if other.is_ground() { @is_gesture = true }
}

fn follow(event: browser.PointerEvent) {
  if edit @presses.get(event.pointer_id) is some(press)
      and press.point.distance_to(point_of(event)) > most_slip {
    press.is_gesture = true
  }
}

fn lift(event: browser.PointerEvent) {
  @latest = @presses.swap_remove(event.pointer_id)
  press = @latest else return
  if press.relation == :stray {
    event.stop_immediate_propagation()
    double_clicks.prolong(event.time_stamp)
  } else if not press.is_gesture and not press.aim.is_piano() {
    Press { aim, point, relation, .. } = press
    double_clicks.remember(Click { aim, point, relation, ended_at: event.time_stamp })

    // A browser makes no click of a tap while another finger is down, as on the piano.
    if not press.is_alone and event.time_stamp - press.time <= longest_tap {
      pass_on(press.aim.element, "click", event)
      press.finish_double_tap(event)
    }
  }
}

// These events come after the press, and go to whatever the browser then finds there.
fn vet(event: MouseEvent) {
  if not event.is_trusted or event.detail == 0 { return }
  press = @latest else return
  if press.is_finger { return vet_tap(event, press) }

  // The system says how slow a mouse's double click may be.
  if event.detail > 1 and not (press.relation is :repeated | :second and is_at(press.aim, event)) {
    swallow(event)
  }
}

fn vet_tap(event: MouseEvent, press: Press) {
  if press.relation == :stray or not press.is_alone or event.type == "dblclick" {
    return swallow(event)
  }

  is_astray = not is_at(press.aim, event)
  if is_astray { swallow(event) }
  if event.type != "click" { return }
  if is_astray { pass_on(press.aim.element, "click", event) }
  press.finish_double_tap(event)
}

fn Press.finish_double_tap(self, event: MouseEvent) {
  if @relation == :second { pass_on(@aim.element, "dblclick", event, count: 2) }
}

fn swallow(event: Event) {
  event.stop_immediate_propagation()
  event.prevent_default()
}

fn point_of(event: MouseEvent) -> Point { Point { x: event.client_x, y: event.client_y } }

fn is_at(wanted: Aim, event: Event) -> Bool {
  event.target_element is some(target) and wanted.element.is_same_node(control_of(target))
}

action pass_on(element: Element, name: Text, like: MouseEvent, count: Int = 1) {
  overlap if running

  if name == "click" and element.matches("input") { element.focus() }
  _ = await element.dispatch_event(
    browser.PointerEvent(
      name,
      pointer_id: like.as<browser.PointerEvent>()?.pointer_id,
      pointer_type: "touch",
      is_primary: like.as<browser.PointerEvent>()?.is_primary,
      buttons: like.buttons,
      client_x: like.client_x,
      client_y: like.client_y,
      detail: count,
      bubbles: true,
      cancelable: true,
    )
  )
}
