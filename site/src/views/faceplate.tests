import test_tabs { css, open_tab }
import ../patch/kinds { Kind, knobs_of }
import ./helpers { add_the_rest, knob_values, module_names, touch_screen }

with test_tabs

test "a newcomer finds a keyboard, a tone and a speaker" {
  tab = open_tab("/")
  expect module_names(tab) == ["Speaker", "Keyboard", "Oscillator"]
  expect knob_values(tab, "Oscillator") == ["0 st", "0 ct", "12%"]
  expect tab.is_disabled("Undo")
}

test "a knob and a shape are changed, undone and redone in turn" {
  tab = open_tab("/")
  tab.type("Oscillator Tune", "43")
  tab.click("Oscillator saw")
  tab.click("Oscillator saw")
  expect tab.attribute("Oscillator saw", "aria-pressed") == "true"
  tab.click("Undo")
  expect tab.attribute("Oscillator triangle", "aria-pressed") == "true"
  expect knob_values(tab, "Oscillator")[0] == "+7 st"
  tab.click("Undo")
  expect knob_values(tab, "Oscillator")[0] == "0 st"
  tab.click("Redo")
  expect knob_values(tab, "Oscillator")[0] == "+7 st"
}

test "dragging a knob is one step to undo, and a double click resets it" {
  tab = open_tab("/")
  dial = css(".kind-speaker .dial")
  tab.point_at(dial, 20, 40)
  tab.pointer_down()
  tab.point_at(dial, 20, 22)
  tab.point_at(dial, 20, 4)
  tab.pointer_up()
  tab.point_at(dial, 20, 60)
  expect knob_values(tab, "Speaker") == ["60%"]
  tab.double_click(dial)
  expect knob_values(tab, "Speaker") == ["40%"]
  tab.click("Undo")
  tab.click("Undo")
  expect knob_values(tab, "Speaker") == ["40%"] and tab.is_disabled("Undo")
}

test "a knob is turned up by a drag to the right or upward, and stops at its end" {
  tab = open_tab("/")
  tab.resize(1400, 900)
  dial = css(".kind-speaker .dial")
  for (right, down, volume) in [(36.0, 0.0, "60%"), (-18.0, -18.0, "60%"), (0.0, 300.0, "0%")] {
    tab.point_at(dial, 20, 30)
    tab.pointer_down()
    for part in [0.5, 1.0] { tab.point_at(dial, 20.0 + part * right, 30.0 + part * down) }
    tab.pointer_up()
    expect knob_values(tab, "Speaker") == [volume]
  }

  tab.click("Undo")
  expect knob_values(tab, "Speaker") == ["60%"]
}

test "without a pointer, a knob is reset to a value that's between two notches" {
  tab = open_tab("/")
  tab.click("Add Filter")
  tab.press_in("Filter Cutoff", "right")
  expect knob_values(tab, "Filter")[0] == "845 Hz"
  tab.press("delete")
  expect knob_values(tab, "Filter")[0] == "800 Hz"
}

test "every knob can be put back to its usual value without a pointer" {
  set_time_limit(120s)
  tab = open_tab("/")
  tab.set_frame_rate(2)
  for kind in Kind.all {
    if not module_names(tab).has(kind.label) { tab.click("Add {kind.label}") }
    usual = knob_values(tab, kind.label)
    for knob in knobs_of(kind) {
      tab.press_in(
        "{kind.label} {knob.label}",
        if knob.usual == knob.high { "home" } else { "end" },
      )
      tab.press("delete")
    }

    expect knob_values(tab, kind.label) == usual
  }
}

test "turning two knobs at once takes no more than two steps to undo" {
  tab = touch_screen(width: 1280, height: 800)
  (volume, glide) = (css(".kind-speaker .dial"), css(".kind-keyboard .dial"))
  tab.finger_down(volume, 20, 60)
  tab.finger_down(glide, 20, 60, finger: 2)
  for y in [42.0, 24.0, 6.0] {
    tab.finger_move(volume, 20, y)
    tab.finger_move(glide, 20, y, finger: 2)
  }

  tab.finger_up(finger: 2)
  tab.finger_up()
  expect knob_values(tab, "Speaker") == ["70%"] and knob_values(tab, "Keyboard") == ["8 ms"]
  tab.click("Undo")
  tab.click("Undo")
  expect knob_values(tab, "Speaker") == ["40%"] and knob_values(tab, "Keyboard") == ["1 ms"]
}

test "a filter's band is chosen" {
  tab = open_tab("/")
  tab.click("Add Filter")
  tab.click("Filter high")
  expect tab.attribute(css(".kind-filter [aria-pressed=true]"), "aria-label") == "Filter high"
}

test "on every module, the run order has a strip of its own, well below the jacks' labels" {
  set_time_limit(120s)
  tab = open_tab("/")
  tab.set_frame_rate(2)
  tab.resize(each(390, 1400), 844)
  add_the_rest(tab)
  scale = tab.bounding_box(css(".module.kind-speaker")).width / 172.0
  for kind in Kind.all {
    strip = tab.bounding_box(css(".kind-{kind.name} .turn"))
    for label in tab.bounding_boxes(css(".kind-{kind.name} .jack span")) {
      expect strip.y - (label.y + label.height) > 9.0 * scale
    }
  }
}
