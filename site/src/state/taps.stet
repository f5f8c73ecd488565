// The rules that are only for a finger. A browser may give a tap to the wrong control, or make no
// click of it at all, and then the page sends the right control an event of its own.
part of presses

// A finger that's down for more than this many milliseconds is only resting.
const longest_tap = 2000.0

fn meet_other_fingers(edit press: Press) {
  for _, edit other in @down {
    if not other.is_finger { continue }
    other.share_screen_with(press.aim)
    press.share_screen_with(other.aim)
  }
}

// A finger on the ground makes a pinch with any other.
fn Press.share_screen_with(edit self, other: Aim) {
  @is_alone = false
  if other.is_ground() { @is_gesture = true }
}

// If the browser chose another control, the one that was aimed at gets the finger instead.
fn begin_tap(press: Press, event: browser.PointerEvent) {
  if press.aim.is_target_of(event) { return }
  event.stop_immediate_propagation()
  press.aim.element.set_pointer_capture(event.pointer_id)
  pass_on(press.aim.element, "pointerdown", event, count: 0)
}

// A browser makes no click of a tap while another finger is down, as on the piano.
fn end_tap(press: Press, event: browser.PointerEvent) {
  if press.is_alone or event.time_stamp - press.began_at > longest_tap { return }
  pass_on(press.aim.element, "click", event)
  finish_double_tap(press, event)
}

// The browser's events count only for a lone tap, and the page makes every double tap itself.
fn vet_tap(press: Press, event: MouseEvent) {
  if press.relation == :stray or not press.is_alone or event.type == "dblclick" {
    return swallow(event)
  }

  is_misdirected = not press.aim.is_target_of(event)
  if is_misdirected { swallow(event) }
  if event.type != "click" { return }
  if is_misdirected { pass_on(press.aim.element, "click", event) }
  finish_double_tap(press, event)
}

fn finish_double_tap(press: Press, event: MouseEvent) {
  if press.relation == :second { pass_on(press.aim.element, "dblclick", event, count: 2) }
}

// Sends the element an event that's like the browser's. It always says that it's a touch, since
// only a finger's press is ever passed on. A mouse's aim is just what the browser found under it.
action pass_on(element: Element, name: Text, like: MouseEvent, count: Int = 1) {
  overlap if running

  // A real press would put the caret in a field, but an event that the page sends moves no focus.
  if name == "click" and element.matches("input") { element.focus() }
  _ = await element.dispatch_event(
    browser.PointerEvent(
      name,
      pointer_id: like.as<browser.PointerEvent>()?.pointer_id,
      pointer_type: "touch",
      is_primary: like.as<browser.PointerEvent>()?.is_primary,
      buttons: like.buttons,
      client_x: like.client_x,
      client_y: like.client_y,
      detail: count,
      bubbles: true,
      cancelable: true,
    )
  )
}
