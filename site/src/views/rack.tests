import test_tabs { BrowserTab, css, open_blank_tab, open_tab, wait }
import ../patch/examples { Example }
import ../patch/patch { Patch }
import ./helpers { connect, open_example, saved_patch, shows_every_module, touch_screen }

with test_tabs

test "the whole patch is in view at any size of window" {
  tab = open_tab("/")
  for width in [1400, 390] {
    tab.resize(width, 800)
    wait(100ms)
    expect shows_every_module(tab) and not tab.overflows_horizontally(css("html"))
  }
}

test "the rack is panned and zoomed, and Show all brings it back" {
  tab = open_tab("/")
  speaker = css(".module.kind-speaker")
  before = tab.bounding_box(speaker)
  tab.point_at(css(".bench"), 10, 10)
  tab.pointer_down()
  tab.point_at(css(".bench"), 310, 10)
  tab.pointer_up()
  expect tab.bounding_box(speaker).x.is_near(before.x + 300.0, 0.1)
  tab.click("Zoom in")
  expect tab.bounding_box(speaker).width.is_near(before.width * 1.25, 0.1)
  expect not shows_every_module(tab)
  tab.click("Show all")
  expect tab.bounding_box(speaker) == before
}

fn is_in_view(tab: BrowserTab, target: Str) -> Bool {
  (box, rack) = (tab.bounding_box(target), tab.bounding_box(css("#rack")))
  rack.x <= box.x <= rack.x + rack.width - box.width
    and rack.y <= box.y <= rack.y + rack.height - box.height
}

test "without a pointer, she can zoom in on a module that isn't in the middle" {
  tab = open_tab("/")
  for _ in 0..3 { tab.press_in("Zoom in", "enter") }
  expect not is_in_view(tab, "Speaker in")
  tab.press_in("Speaker Volume", "tab")
  expect tab.is_focused("Speaker in") and is_in_view(tab, "Speaker in")
}

test "each control that the keyboard reaches or moves is in view" {
  set_time_limit(120s)
  tab = open_tab("/")
  tab.set_frame_rate(2)
  for _ in 0..3 { tab.click("Zoom in") }
  focused = css(".module button:focus, .dial:focus-within, .cord:focus .plug:nth-of-type(1)")
  controls = tab.count(css(".module button, .dial, .cord"))
  var unseen = 0
  tab.focus("Tidy")
  keys = List.filled(controls, "shift+tab") + List.filled(12, "right") + List.filled(12, "down")
  for name in keys + List.filled(controls - 1, "tab") {
    tab.press(name)
    if not is_in_view(tab, focused) { unseen += 1 }
  }

  expect unseen == 0
}

test "Tidy puts a new module between the two that it joins" {
  tab = open_tab("/")
  tab.click("Add Echo")
  connect(tab, "Oscillator out", "Echo in")
  connect(tab, "Echo out", "Speaker in")
  tab.click("Tidy")
  expect tab.bounding_box("Oscillator out").x < tab.bounding_box("Echo in").x
  expect tab.bounding_box("Echo out").x < tab.bounding_box("Speaker in").x
  expect shows_every_module(tab)
  tab.click("Undo")
  expect shows_every_module(tab)
}

table Drag | start: Str                         | end: Str {
  cord     | `[aria-label="Keyboard gate out"]` | `[aria-label="Oscillator wobble in"]`
  knob     | ".kind-speaker .dial"              | ".kind-speaker .screen"
  title    | `[aria-label="Move Keyboard"]`     | `[aria-label="Move Oscillator"]`
}

// Gives the patch that the drag makes, and then undoes it. `other` is touched halfway through.
fn dragged(tab: BrowserTab, drag: Drag, other: Str?) -> Patch? {
  tab.finger_down(css(drag.start), 15, 15)
  tab.finger_move(css(drag.start), 15, 5)
  if other is some(selector) {
    tab.finger_down(css(selector), 20, 20, finger: 2)
    tab.finger_up(finger: 2)
  }

  tab.finger_move(css(drag.end), 15, 15)
  tab.finger_up()
  made = saved_patch(tab)
  while tab.is_enabled("Undo") { tab.click("Undo") }
  tab.press("escape")
  made
}

test "a drag ends the same, whatever another finger touches meanwhile" {
  set_time_limit(180s)
  tab = touch_screen(width: 1280, height: 800, frame_rate: 2)
  var spoiled = List<(Drag, Text)>()
  for drag in Drag.all {
    undisturbed = dragged(tab, drag, none)
    expect undisturbed != saved_patch(tab)
    for other in Drag.all.map(it => "{it.start}") + [".bench", ".keys", ".kind-speaker .jack"] {
      if dragged(tab, drag, other) != undisturbed { spoiled.push((drag, other)) }
    }
  }

  expect spoiled == []
}

test "any two drags at once take no more than two steps to undo" {
  set_time_limit(180s)
  tab = touch_screen(width: 1280, height: 800, frame_rate: 2)
  (first, second) = each((Drag.cord, Drag.knob), (Drag.cord, Drag.title), (Drag.knob, Drag.title))
  for finger, drag in [first, second] {
    tab.finger_down(css(drag.start), 15, 15, finger: finger + 1)
  }

  for y in [5.0, 25.0, 5.0] {
    for finger, drag in [first, second] {
      tab.finger_move(css(drag.end), 15, y, finger: finger + 1)
    }
  }

  for finger in [2, 1] { tab.finger_up(finger: finger) }
  for _ in 0..2 { tab.click("Undo") }
  expect tab.is_disabled("Undo")
}

test "on a phone, the first patch is large enough to touch" {
  tab = open_blank_tab()
  tab.resize(390, 800)
  tab.visit("/")
  expect shows_every_module(tab) and tab.bounding_box("Speaker in").width > 18.0
}

fn open_at(width: Int, height: Int) -> BrowserTab {
  tab = open_blank_tab()
  tab.resize(width, height)
  tab.visit("/")
  tab.set_frame_rate(2)
  tab
}

test "on a phone held sideways, the zoom buttons don't hide the Speaker's jack" {
  tab = open_at(844, 390)
  expect not tab.bounding_box("Speaker in").overlaps(tab.bounding_box(css(".zoom")))
}

fn shows_every_control(tab: BrowserTab) -> Bool {
  buttons = tab.bounding_box(css(".zoom"))
  controls = tab.bounding_boxes(css(".module button, .dial"))
  shows_every_module(tab) and not controls.any(box => box.overlaps(buttons))
}

test "the zoom buttons cover no control of a patch that's opened, tidied or shown whole" {
  set_time_limit(180s)
  (width, height) = each((844, 390), (800, 380), (390, 844), (320, 560), (1000, 500))
  tab = open_at(width, height)
  var covered = List<Text>()
  for title in ["Start over with one tone"] + Example.all.map(it => "{it.title}") {
    open_example(tab, title)
    if not shows_every_control(tab) { covered.push(title) }
    for buttons in [["Tidy"], ["Zoom in", "Show all"]] {
      for button in buttons { tab.click(button) }
      if not shows_every_control(tab) { covered.push("{title}, {buttons.join(", ")}") }
    }
  }

  expect covered == []
}

test "nor do they cover a patch that Undo brings back" {
  set_time_limit(120s)
  tab = open_at(844, 390)
  for example in Example.all {
    open_example(tab, example.title)
    tab.click("Undo")
    expect shows_every_control(tab)
  }
}
