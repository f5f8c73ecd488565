// Sees each press before any control does, and keeps it to the one that it was aimed at.
import browser
import ../board/layout { Point }
import ./aim { Aim, control_of }

// A press is a click or a tap if it slips by no more than this many pixels. A finger that's down
// for more than this many milliseconds is only resting.
const most_slip = 15.0
const longest_tap = 2000.0

// The two clicks of a double one are at most this many milliseconds apart, and this many pixels. A
// finger is less exact, so its second tap may be farther off.
const longest_gap = 400.0
const same_spot = 6.0
const finger_spot = 20.0

// `again` is a second click on the first one's control, and `stray` one on anything else.
type Turn = first | again | stray

data Press {
  aim: Aim,
  point: Point,
  time: F64,
  is_finger: Bool,
  turn: Turn,
  is_repeat: Bool,           // The click before had the same aim, however long ago.
  is_alone: Bool = true,     // No other finger has been down with this one.
  is_gesture: Bool = false,  // It's a drag, or part of a pinch.
}

// A click or a tap that another may follow.
data Click { press: Press, time: F64 }

var presses = Map<Int, Press>()
var last: Click? = none

// The press that began or ended last, which the browser's mouse events belong to.
var latest: Press? = none

// What's passed on from here isn't trusted, so it isn't taken for another press.
pub fn watch() {
  window.on_pointerdown(event => if event.is_trusted { press(event) }, capture: true)
  window.on_pointermove(event => follow(event), capture: true)
  window.on_pointerup(event => lift(event), capture: true)
  window.on_pointercancel(event => { _ = @presses.swap_remove(event.pointer_id) }, capture: true)
  window.on_mousedown(event => vet(event), capture: true)
  window.on_click(event => vet(event), capture: true)
  window.on_dblclick(event => vet(event), capture: true)
}

fn press(event: browser.PointerEvent) {
  @latest = none
  (point, is_finger) = (point_of(event), event.pointer_type == "touch")
  target = event.target_element else return
  found = (if is_finger { Aim.of_finger(point) } else { Aim.of(target, point) }) else return
  turn = turn_of(found, point, event.time_stamp, is_finger)
  is_repeat = @last is some(last) and last.press.aim.is_same(found)
  var begun = Press { aim: found, point, time: event.time_stamp, is_finger, turn, is_repeat }
  for _, edit other in @presses {
    if is_finger and other.is_finger {
      other.share_screen_with(begun.aim)
      begun.share_screen_with(other.aim)
    }
  }

  @presses[event.pointer_id] = begun
  @latest = begun
  if turn == :stray { return event.stop_immediate_propagation() }
  if is_at(found, event) { return }
  event.stop_immediate_propagation()
  found.element.set_pointer_capture(event.pointer_id)
  pass_on(found.element, "pointerdown", event, count: 0)
}

fn Press.share_screen_with(edit self, other: Aim) {
  @is_alone = false
  if other.is_ground() { @is_gesture = true }
}

// On a phone, two buttons may be closer together than a double tap. So a tap that's a little way
// off is stray only if the first has changed what's there.
fn turn_of(found: Aim, point: Point, time: F64, is_finger: Bool) -> Turn {
  Click { press: first, time: ended } = @last else return :first
  distance = first.point.distance_to(point)
  if time - ended > longest_gap or distance > if is_finger { finger_spot } else { same_spot } {
    return :first
  }

  if first.aim.is_same(found) {
    return if first.turn == :first { :again } else { :first }
  }

  has_changed = Aim.of_finger(first.point)?.is_same(first.aim) != true
  if distance <= same_spot or has_changed { :stray } else { :first }
}

fn follow(event: browser.PointerEvent) {
  if edit @presses.get(event.pointer_id) is some(press)
      and press.point.distance_to(point_of(event)) > most_slip {
    press.is_gesture = true
  }
}

fn lift(event: browser.PointerEvent) {
  @latest = @presses.swap_remove(event.pointer_id)
  press = @latest else return
  if press.turn == :stray {
    event.stop_immediate_propagation()

    // A third click is no better aimed than the second.
    if edit @last is some(last) { last.time = event.time_stamp }
  } else if not press.is_gesture and not press.aim.is_piano() {
    @last = Click { press, time: event.time_stamp }

    // A browser makes no click of a tap while another finger is down, as on the piano.
    if not press.is_alone and event.time_stamp - press.time <= longest_tap {
      pass_on(press.aim.element, "click", event)
      press.finish_double_tap(event)
    }
  }
}

// These events come after the press, and go to whatever the browser then finds there.
fn vet(event: MouseEvent) {
  if not event.is_trusted or event.detail == 0 { return }
  press = @latest else return
  if press.is_finger { return vet_tap(event, press) }

  // The system says how slow a mouse's double click may be.
  if event.detail > 1 and not (press.is_repeat and is_at(press.aim, event)) { swallow(event) }
}

fn vet_tap(event: MouseEvent, press: Press) {
  if press.turn == :stray or not press.is_alone or event.type == "dblclick" {
    return swallow(event)
  }

  is_astray = not is_at(press.aim, event)
  if is_astray { swallow(event) }
  if event.type != "click" { return }
  if is_astray { pass_on(press.aim.element, "click", event) }
  press.finish_double_tap(event)
}

fn Press.finish_double_tap(self, event: MouseEvent) {
  if @turn == :again { pass_on(@aim.element, "dblclick", event, count: 2) }
}

fn swallow(event: Event) {
  event.stop_immediate_propagation()
  event.prevent_default()
}

fn point_of(event: MouseEvent) -> Point { Point { x: event.client_x, y: event.client_y } }

fn is_at(wanted: Aim, event: Event) -> Bool {
  event.target_element is some(target) and wanted.element.is_same_node(control_of(target))
}

action pass_on(element: Element, name: Text, like: MouseEvent, count: Int = 1) {
  overlap if running

  if name == "click" and element.matches("input") { element.focus() }
  _ = await element.dispatch_event(
    browser.PointerEvent(
      name,
      pointer_id: like.as<browser.PointerEvent>()?.pointer_id,
      pointer_type: "touch",
      is_primary: like.as<browser.PointerEvent>()?.is_primary,
      buttons: like.buttons,
      client_x: like.client_x,
      client_y: like.client_y,
      detail: count,
      bubbles: true,
      cancelable: true,
    )
  )
}
