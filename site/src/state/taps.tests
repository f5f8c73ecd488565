// Which control a tap or a double click works. These tests can't tap quickly, so test/touch.mjs has
// the double taps.
import test_tabs { BoundingBox, BrowserTab, css, wait }
import ../board/layout { name_of_cord }
import ../patch/examples { Example }
import ../views/helpers {
  NoAudio, bypassed, cord_count, listed, looked_at, middle_of, module_names, on_a_phone,
  open_example, point_in_window, saved_patch, tap_at, touch_screen,
}
import ./player { Audio }

with test_tabs, Audio = NoAudio {}

fn brass_on_a_phone() -> BrowserTab {
  tab = touch_screen()
  open_example(tab, "Brass lead")
  wait(500ms)
  tab
}

test "a tap on a cord that passes a module's × opens a close look, and removes nothing" {
  set_time_limit(120s)
  tab = brass_on_a_phone()
  tap_at(tab, (229.0, 402.0))
  expect looked_at(tab) == "Envelope out to Filter sweep in"
  expect cord_count(tab) == 10 and listed(tab) == []
}

test "a tap right on the × removes the module" {
  set_time_limit(120s)
  tab = brass_on_a_phone()
  tab.tap("Remove Envelope")
  expect cord_count(tab) == 7 and not module_names(tab).has("Envelope")
}

// Puts back any plug, closes any look and undoes any change, so that the next tap starts afresh.
fn put_back(tab: BrowserTab, example: Example) {
  tab.press("escape")
  if has_changed(tab, example) { tab.press("ctrl+z") }
  wait(500ms)
}

fn has_changed(tab: BrowserTab, example: Example) -> Bool {
  saved_patch(tab) is some(patch) and patch != example.patch()
}

test "a tap on the middle of any example's cord opens a close look, and does nothing else" {
  set_time_limit(180s)
  example = each(Example.all)
  tab = on_a_phone(example)
  var astray = List<Text>()
  for cord in example.patch().cords {
    name = name_of_cord(example.patch(), cord)
    label = tab.attribute(css(".cord[aria-label^='{name}']"), "aria-label") else panic("it's drawn")
    tap_at(tab, middle_of(tab, label))
    if looked_at(tab) is none or tab.count(css(".loose")) > 0 or has_changed(tab, example) {
      astray.push(name)
    }

    put_back(tab, example)
  }

  expect astray == []
}

test "a tap that's just outside a module changes nothing, whichever control it's beside" {
  set_time_limit(180s)
  tab = on_a_phone(:mallets)
  modules = tab.bounding_boxes(css(".module"))
  var astray = List<(F64, F64)>()
  for control in tab.bounding_boxes(css(".remove, .bypass, .choices button:last-child")) {
    module = modules.first_where(it => it.overlaps(control)) else panic("it's on a module")
    (x, y) = (control.x + control.width / 2.0, control.y + control.height / 2.0)
    for point in [
      (x, module.y - 2.0),
      (x, module.y + module.height + 2.0),
      (module.x + module.width + 2.0, y),
    ] {
      tap_at(tab, point)
      if has_changed(tab, :mallets) { astray.push(point) }
      put_back(tab, :mallets)
    }
  }

  expect astray == []
}

test "a tap that lands on a title or a knob isn't given to a small button beside it" {
  set_time_limit(180s)
  tab = on_a_phone(:mallets)
  var astray = List<(F64, F64)>()
  for box in tab.bounding_boxes(css(".grip, .dial:last-child")) {
    point = (box.x + box.width - 2.0, box.y + 3.0)
    tap_at(tab, point)
    if has_changed(tab, :mallets) or tab.count(css(".loose")) > 0 { astray.push(point) }
    put_back(tab, :mallets)
  }

  expect astray == []
}

test "a tap that just misses a jack still picks up a plug, if no cord is nearer" {
  set_time_limit(120s)
  tab = on_a_phone(:wind)
  jack = tab.bounding_box("Slow wave speed in")
  tap_at(tab, (jack.x - 3.0, jack.y + jack.height / 2.0))
  expect tab.count(css(".loose")) == 1
}

test "a tap that just misses a Bypass switch works it, but a finger that slides away doesn't" {
  set_time_limit(120s)
  tab = on_a_phone(:mallets)
  (switch, module) =
    (tab.bounding_box("Folder Bypass"), tab.bounding_box(css(".module.kind-folder")))
  (x, y) = (switch.x + switch.width / 2.0 - module.x, switch.y + switch.height - module.y)
  tab.finger_down(css(".module.kind-folder"), x, y + 3.0)
  tab.finger_up()
  expect bypassed(tab) == ["Folder"]
  tab.finger_down("Folder Bypass", 8, 3)
  tab.finger_move("Folder Bypass", 8, 50)
  tab.finger_up()
  expect bypassed(tab) == ["Folder"]
}

fn center_of(tab: BrowserTab, target: Str) -> (F64, F64) {
  box = tab.bounding_box(target)
  (box.x + box.width / 2.0, box.y + box.height / 2.0)
}

// Drags the bench until one point of the rack has come to another.
fn pan(tab: BrowserTab, from: (F64, F64), to: (F64, F64)) {
  rack = tab.bounding_box(css("#rack"))
  start = (rack.x + 5.0, rack.y + 5.0)
  point_in_window(tab, start)
  tab.pointer_down()
  point_in_window(tab, (start.0 + to.0 - from.0, start.1 + to.1 - from.1))
  tab.pointer_up()
}

test "a double click that closes a dialog works nothing that was under it" {
  set_time_limit(180s)
  tab = touch_screen(width: 1000, height: 800)
  open_example(tab, "Brass lead")
  tab.click("My patches")
  close = center_of(tab, "Close")
  tab.press("escape")
  var worked = List<Text>()
  for target in [
    "Remove Envelope",
    "Filter Bypass",
    "Filter high",
    "Filter in",
    css(".kind-filter .dial:first-child"),
    css(".cord[aria-label='Mixer out to Filter in']"),
  ] {
    pan(tab, center_of(tab, target), close)
    tab.click("My patches")
    tab.double_click("Close")
    if tab.count(css("dialog[open], .loose, .close-look")) > 0 or has_changed(tab, :brass) {
      worked.push(target)
    }

    put_back(tab, :brass)
  }

  expect worked == []
}

// Her first finger is on the piano.
fn tap_with_another(tab: BrowserTab, target: Str) {
  box = tab.bounding_box(target)
  tab.finger_down(target, box.width / 2.0, box.height / 2.0, finger: 2)
  tab.finger_up(finger: 2)
}

fn is_on(tab: BrowserTab, button: Str) -> Bool { tab.attribute(button, "aria-pressed") == "true" }

test "while one finger holds a note, another patches, chooses, adds, undoes and holds" {
  set_time_limit(120s)
  tab = touch_screen()
  tab.finger_down("A4", 10, 80)
  always(
    () => is_on(tab, "A4"),
    () => {
      for jack in ["Keyboard gate out", "Oscillator wobble in"] { tap_with_another(tab, jack) }
      expect cord_count(tab) == 3
      tap_with_another(tab, "Oscillator square")
      expect is_on(tab, "Oscillator square")
      tap_with_another(tab, "Add Noise")
      expect module_names(tab)[3..] == ["Noise"]
      tap_with_another(tab, "Undo")
      expect module_names(tab).size == 3
        and is_on(tab, "Oscillator square")
        and cord_count(tab) == 3
      tap_with_another(tab, "Hold")
      expect is_on(tab, "Hold")
    },
  )
}

// Between them, these work every kind of control, including those of Stet's menus, dialogs and
// toasts.
const errands: List<List<Text>> = [
  ["Add Filter", "Filter high", "Filter Bypass", "Oscillator out", "Filter in", "Remove Filter"],
  ["Add Noise", "Undo", "Redo", "Zoom in", "Show all", "Zoom out", "Tidy", "Hide the tour"],
  ["Examples", css(".floating-backdrop"), "Examples", "North wind", "Help", "Close", "Hold"],
  ["Copy a link to this patch", "Dismiss", "Oscillator saw", "My patches", "Rename One tone"]
    + ["Cancel", "Delete One tone", "Cancel", "Delete One tone", "Delete", "Close"],
  [
    "Oscillator saw", "Examples", "Acid line", "My patches", "Rename One tone", "Rename",
    "One tone",
  ],
]

fn all_that_shows(tab: BrowserTab) -> (Text, List<BoundingBox>, Int) {
  (tab.screen(), tab.bounding_boxes(css(".module")), tab.count(css(".loose")))
}

test "every control takes a tap just the same, whether or not a finger holds the note" {
  set_time_limit(240s)
  (typed, fingered) = (touch_screen(browser: "typed"), touch_screen(browser: "fingered"))
  typed.key_down("h")
  fingered.finger_down("A4", 10, 80)
  for target in each(errands) {
    before = all_that_shows(typed)
    typed.tap(target)
    tap_with_another(fingered, target)
    wait(500ms)
    expect all_that_shows(typed) != before and all_that_shows(fingered) == all_that_shows(typed)
  }

  expect is_on(fingered, "A4")
  fingered.finger_up()
  expect is_on(fingered, "A4") == is_on(fingered, "Hold")
}

test "a tap works a Bypass switch and nothing else, even while a finger holds a key" {
  set_time_limit(120s)
  tab = on_a_phone(:mallets)
  places = tab.bounding_boxes(css(".module"))
  for name in ["Folder", "Amplifier", "Echo", "Amplifier"] { tab.tap("{name} Bypass") }
  expect bypassed(tab) == ["Folder", "Echo"]
  tab.finger_down("A4", 10, 80)
  tab.finger_down("Echo Bypass", 8, 3, finger: 2)
  tab.finger_up(finger: 2)
  expect bypassed(tab) == ["Folder"] and looked_at(tab) is none and tab.count(css(".loose")) == 0
  expect tab.bounding_boxes(css(".module")) == places
}

test "with a note held, a near miss counts, and so does a tap that outlasts the note" {
  set_time_limit(120s)
  tab = on_a_phone(:wind)
  jack = tab.bounding_box("Slow wave speed in")
  tab.finger_down("A4", 10, 80)
  tap_at(tab, (jack.x - 3.0, jack.y + jack.height / 2.0), finger: 2)
  expect tab.count(css(".loose")) == 1
  tab.finger_down("Octave up", 10, 10, finger: 2)
  tab.finger_up()
  tab.finger_up(finger: 2)
  expect tab.texts(css(".octave span")) == ["C5"]
}

test "a finger that slides, or is part of a pinch, presses nothing" {
  set_time_limit(120s)
  tab = touch_screen()
  tab.finger_down("A4", 10, 80)
  tab.finger_down("Remove Keyboard", 8, 8, finger: 2)
  for x in [40.0, 8.0] { tab.finger_move("Remove Keyboard", x, 8, finger: 2) }
  tab.finger_up(finger: 2)
  tab.finger_up()
  tab.finger_down("Remove Keyboard", 8, 8)
  tab.finger_down(css(".bench"), 5, 5, finger: 2)
  for finger in [2, 1] { tab.finger_up(finger: finger) }
  expect module_names(tab).size == 3 and tab.is_disabled("Undo")
}
