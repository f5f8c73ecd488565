// Sees each press before any control does, and keeps it to the one that it was aimed at.
import browser
import ../board/layout { Point }
import ./aim { control_of, finger_aim }

// The aim of each finger that's down, and of the one that was lifted last.
var aims = Map<Int, Element>()
var lifted: Element? = none

// What's passed on from here isn't trusted, so it isn't taken for another press.
pub fn watch() {
  window.on_pointerdown(event => if event.is_trusted { press(event) }, capture: true)
  window.on_pointerup(event => @lifted = @aims.swap_remove(event.pointer_id), capture: true)
  window.on_pointercancel(event => { _ = @aims.swap_remove(event.pointer_id) }, capture: true)
  window.on_mousedown(event => vet(event), capture: true)
  window.on_click(event => vet(event), capture: true)
}

fn press(event: browser.PointerEvent) {
  @lifted = none
  if event.pointer_type != "touch" { return }
  aim = finger_aim(Point { x: event.client_x, y: event.client_y }) else return
  @aims[event.pointer_id] = aim
  if is_at(aim, event) { return }
  event.stop_immediate_propagation()
  aim.set_pointer_capture(event.pointer_id)
  pass_on(aim, "pointerdown", event, count: 0)
}

// A tap's click comes after the finger has gone, and the page may have moved by then.
fn vet(event: MouseEvent) {
  if not event.is_trusted or event.detail == 0 { return }
  aim = @lifted else return
  if is_at(aim, event) { return }
  event.stop_immediate_propagation()
  event.prevent_default()
  if event.as<browser.PointerEvent>() is some(click) { pass_on(aim, "click", click, count: 1) }
}

fn is_at(aim: Element, event: Event) -> Bool {
  event.target_element is some(target) and aim.is_same_node(control_of(target))
}

action pass_on(aim: Element, name: Text, like: browser.PointerEvent, count: Int = 1) {
  overlap if running

  if name == "click" and aim.matches("input") { aim.focus() }
  _ = await aim.dispatch_event(browser.PointerEvent(
    name,
    pointer_id: like.pointer_id,
    pointer_type: like.pointer_type,
    is_primary: like.is_primary,
    buttons: like.buttons,
    client_x: like.client_x,
    client_y: like.client_y,
    detail: count,
    bubbles: true,
    cancelable: true,
  ))
}
