import test_tabs { BrowserTab, css, open_tab, wait }
import ../patch/examples { Example }
import ../state/player { Audio }
import ./helpers {
  NoAudio, add_the_rest, address_of, bypassed, connect, cord_count, drawn_wave, knob_values, listed,
  open_example, output_peak, shown_patch,
}

with test_tabs, Audio = NoAudio {}

// The output's peak at each tenth of a second, for half a second.
fn peaks(tab: BrowserTab) -> List<F64> {
  wait(200ms)
  List.filled_by(5, _ => {
    wait(100ms)
    output_peak(tab)
  })
}

test "a bypassed Amplifier is wide open, and a cord in its level counts once it's back in" {
  set_time_limit(120s)
  tab = open_tab("/")
  tab.set_frame_rate(10)
  for name in ["Amplifier", "Slow wave"] { tab.click("Add {name}") }
  connect(tab, "Oscillator out", "Amplifier in")
  connect(tab, "Amplifier out", "Speaker in")
  tab.type("Amplifier Open", "25")
  tab.key_down("a")
  expect peaks(tab).all(it => it.is_near(0.05, 0.01))
  tab.click("Amplifier Bypass")
  expect peaks(tab).all(it => it.is_near(0.2, 0.01))
  connect(tab, "Slow wave out", "Amplifier level in")
  wave = drawn_wave(tab, "Slow wave out to Amplifier level in")
  expect peaks(tab).all(it => it.is_near(0.2, 0.01))
  expect drawn_wave(tab, "Slow wave out to Amplifier level in") != wave
  tab.click("Amplifier Bypass")
  pulsing = peaks(tab)
  expect pulsing.any(it => it < 0.03) and pulsing.any(it => it > 0.15)
}

test "Brass lead keeps its cords, and goes on sounding with its Amplifier bypassed" {
  set_time_limit(120s)
  tab = open_tab("/")
  tab.set_frame_rate(4)
  open_example(tab, "Brass lead")
  tab.key_down("h")
  for name in ["Filter", "Amplifier"] { tab.click("{name} Bypass") }
  expect bypassed(tab) == ["Filter", "Amplifier"] and cord_count(tab) == 10
  tab.key_up("h")
  wait(3s)
  expect output_peak(tab) > 0.05 and tab.count(css(".verdict.sounding")) == 1
}

test "a bypass is undone, redone, saved and linked, and leaves the example alone" {
  set_time_limit(120s)
  var expected = Example.mallets.patch()
  expected.adjust(4, :bypass(true))
  tab = open_tab("/")
  tab.set_frame_rate(2)
  open_example(tab, "Rubber mallets")
  tab.click("Folder Bypass")
  expect listed(tab) == ["Rubber mallets"]
  tab.click("Undo")
  expect bypassed(tab) == [] and shown_patch(tab) == Example.mallets.patch()
  tab.click("Redo")
  expect bypassed(tab) == ["Folder"]
  tab.reload()
  shared = shown_patch(tab) else panic("there's no link")
  friend = open_tab(address_of(shared), browser: "friend")
  for it in [tab, friend] {
    expect bypassed(it) == ["Folder"] and shown_patch(it) == expected
  }

  open_example(tab, "Rubber mallets")
  expect bypassed(tab) == []
}

test "each press is a step of Undo, even between two turns of a knob" {
  set_time_limit(120s)
  tab = open_tab("/")
  tab.click("Add Echo")
  tab.type("Echo Blend", "10")
  tab.double_click("Echo Bypass")
  tab.type("Echo Blend", "20")
  for (names, blend) in [(0, "10%"), (1, "10%"), (0, "10%"), (0, "35%")] {
    tab.click("Undo")
    expect bypassed(tab).size == names and knob_values(tab, "Echo")[2] == blend
  }
}

test "four modules have the switch, the keyboard works it, and a new module's is off" {
  set_time_limit(120s)
  tab = open_tab("/")
  tab.set_frame_rate(2)
  add_the_rest(tab)
  expect tab.texts(css(".module:has(.bypass) h2")) == ["Filter", "Amplifier", "Folder", "Echo"]
  expect bypassed(tab) == []
  tab.press_in("Filter Sweep", "tab")
  tab.press(each("enter", "space"))
  expect bypassed(tab) == ["Filter"] and tab.is_focused("Filter Bypass")
  for button in ["Remove Filter", "Add Filter"] { tab.click(button) }
  expect bypassed(tab) == []
}

test "the switch covers no jack's label or knob, on any module that has one" {
  set_time_limit(120s)
  tab = open_tab("/")
  tab.set_frame_rate(2)
  add_the_rest(tab)
  others = tab.bounding_boxes(css(".jack, .jack span, .dial, .turn"))
  for box in tab.bounding_boxes(css(".bypass")) { expect not others.any(it => it.overlaps(box)) }
}

test "the help explains it" {
  tab = open_tab("/")
  tab.click("Help")
  expect tab.texts(css("dialog h3")).has("Bypass")
  expect tab.has_text(css("dialog"), "its “out” carries just what goes into its “in”")
}
