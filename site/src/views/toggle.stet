// A button that's on or off, and can be pressed in the middle of a note.

// A browser gives a small button the taps that land this many pixels from it.
const reach = 20.0

// A browser makes no click of a tap while another finger is on the piano.
pub view Toggle(label: Str, is_on: Bool, on.press, ...button) {
  var was_touched = false

  fn lift(event: PointerEvent) {
    @was_touched = event.touch
    is_near = -reach <= event.x <= event.width + reach and -reach <= event.y <= event.height + reach
    if event.touch and is_near { on.press() }
  }

  <button
    ...
    aria-pressed={is_on}
    on.pointerup={lift(event)}
    on.click={if event.click_count == 0 or not @was_touched { on.press() }}
  >
    {label}
  </button>
}
