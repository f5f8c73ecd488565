import test_tabs { BrowserTab, css, open_tab, wait }
import ../patch/examples { Example }
import ../state/player { Audio }
import ./helpers {
  NoAudio, add_the_rest, address_of, connect, cord_count, drawn_wave, knob_values, listed,
  looked_at, on_a_phone, open_example, output_peak, shown_patch,
}

with test_tabs, Audio = NoAudio {}

// The modules that are dimmed, which have to be those that say so and whose switch is on.
fn bypassed(tab: BrowserTab) -> List<Text> {
  names = tab.texts(css(".module.bypassed h2"))
  expect tab.texts(css(".module:has(.notice) h2")) == names
  expect tab.texts(css(".module:has(.bypass[aria-pressed=true]) h2")) == names
  expect tab.is_visible("Bypassed") == not names.is_empty()
  names
}

// The output's peak at each tenth of a second, for half a second.
fn peaks(tab: BrowserTab) -> List<F64> {
  wait(200ms)
  List.filled_by(5, _ => {
    wait(100ms)
    output_peak(tab)
  })
}

test "a bypassed Amplifier is wide open, and a cord in its level counts once it's back in" {
  set_time_limit(120s)
  tab = open_tab("/")
  tab.set_frame_rate(10)
  for name in ["Amplifier", "Slow wave"] { tab.click("Add {name}") }
  connect(tab, "Oscillator out", "Amplifier in")
  connect(tab, "Amplifier out", "Speaker in")
  tab.type("Amplifier Open", "25")
  tab.key_down("a")
  expect peaks(tab).all(it => it.is_near(0.05, 0.01))
  tab.click("Amplifier Bypass")
  expect peaks(tab).all(it => it.is_near(0.2, 0.01))
  connect(tab, "Slow wave out", "Amplifier level in")
  wave = drawn_wave(tab, "Slow wave out to Amplifier level in")
  expect peaks(tab).all(it => it.is_near(0.2, 0.01))
  expect drawn_wave(tab, "Slow wave out to Amplifier level in") != wave
  tab.click("Amplifier Bypass")
  pulsing = peaks(tab)
  expect pulsing.any(it => it < 0.03) and pulsing.any(it => it > 0.15)
}

test "Brass lead keeps its cords, and goes on sounding with its Amplifier bypassed" {
  set_time_limit(120s)
  tab = open_tab("/")
  tab.set_frame_rate(4)
  open_example(tab, "Brass lead")
  tab.key_down("h")
  for name in ["Filter", "Amplifier"] { tab.click("{name} Bypass") }
  expect bypassed(tab) == ["Filter", "Amplifier"] and cord_count(tab) == 10
  tab.key_up("h")
  wait(3s)
  expect output_peak(tab) > 0.05 and tab.count(css(".verdict.sounding")) == 1
}

test "a bypass is undone, redone, saved and linked, and leaves the example alone" {
  set_time_limit(120s)
  var expected = Example.mallets.patch()
  expected.adjust(4, :bypass(true))
  tab = open_tab("/")
  tab.set_frame_rate(2)
  open_example(tab, "Rubber mallets")
  tab.click("Folder Bypass")
  expect listed(tab) == ["Rubber mallets"]
  tab.click("Undo")
  expect bypassed(tab) == [] and shown_patch(tab) == Example.mallets.patch()
  tab.click("Redo")
  expect bypassed(tab) == ["Folder"]
  tab.reload()
  shared = shown_patch(tab) else panic("there's no link")
  friend = open_tab(address_of(shared), browser: "friend")
  for it in [tab, friend] {
    expect bypassed(it) == ["Folder"] and shown_patch(it) == expected
  }

  open_example(tab, "Rubber mallets")
  expect bypassed(tab) == []
}

test "each press is a step of Undo, even between two turns of a knob" {
  set_time_limit(120s)
  tab = open_tab("/")
  tab.click("Add Echo")
  tab.type("Echo Blend", "10")
  tab.double_click("Echo Bypass")
  tab.type("Echo Blend", "20")
  for (names, blend) in [(0, "10%"), (1, "10%"), (0, "10%"), (0, "35%")] {
    tab.click("Undo")
    expect bypassed(tab).size == names and knob_values(tab, "Echo")[2] == blend
  }
}

test "four modules have the switch, the keyboard works it, and a new module's is off" {
  set_time_limit(120s)
  tab = open_tab("/")
  tab.set_frame_rate(2)
  add_the_rest(tab)
  expect tab.texts(css(".module:has(.bypass) h2")) == ["Filter", "Amplifier", "Folder", "Echo"]
  expect bypassed(tab) == []
  tab.press_in("Filter Sweep", "tab")
  tab.press(each("enter", "space"))
  expect bypassed(tab) == ["Filter"] and tab.is_focused("Filter Bypass")
  for button in ["Remove Filter", "Add Filter"] { tab.click(button) }
  expect bypassed(tab) == []
}

test "on a phone a tap works the switch and nothing else, even while a finger holds a key" {
  set_time_limit(120s)
  tab = on_a_phone(:mallets)
  places = tab.bounding_boxes(css(".module"))
  for name in ["Folder", "Amplifier", "Echo", "Amplifier"] { tab.tap("{name} Bypass") }
  expect bypassed(tab) == ["Folder", "Echo"]
  tab.finger_down("A4", 10, 80)
  tab.finger_down("Echo Bypass", 8, 3, finger: 2)
  tab.finger_up(finger: 2)
  expect bypassed(tab) == ["Folder"] and looked_at(tab) is none and tab.count(css(".loose")) == 0
  expect tab.bounding_boxes(css(".module")) == places
}

test "a tap that just misses a small switch works it, but a finger that slides away doesn't" {
  set_time_limit(120s)
  tab = on_a_phone(:mallets)
  (switch, module) =
    (tab.bounding_box("Folder Bypass"), tab.bounding_box(css(".module.kind-folder")))
  (x, y) = (switch.x + switch.width / 2.0 - module.x, switch.y + switch.height - module.y)
  tab.finger_down(css(".module.kind-folder"), x, y + 3.0)
  tab.finger_up()
  expect bypassed(tab) == ["Folder"]
  tab.finger_down("Folder Bypass", 8, 3)
  tab.finger_move("Folder Bypass", 8, 50)
  tab.finger_up()
  expect bypassed(tab) == ["Folder"]
}

test "the switch covers no jack's label or knob, on any module that has one" {
  set_time_limit(120s)
  tab = open_tab("/")
  tab.set_frame_rate(2)
  add_the_rest(tab)
  others = tab.bounding_boxes(css(".jack, .jack span, .dial, .turn"))
  for box in tab.bounding_boxes(css(".bypass")) { expect not others.any(it => it.overlaps(box)) }
}

test "the help explains it" {
  tab = open_tab("/")
  tab.click("Help")
  expect tab.texts(css("dialog h3")).has("Bypass")
  expect tab.has_text(css("dialog"), "its “out” carries just what goes into its “in”")
}
