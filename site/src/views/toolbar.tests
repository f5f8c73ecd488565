import test_tabs { css, open_tab, wait }
import ./helpers { cord_count, module_names, open_example, shows_every_module, touch_screen }

with test_tabs

test "an example opens in view, and Undo brings back the patch that it replaced" {
  tab = open_tab("/")
  tab.click("Add Folder")
  open_example(tab, "Acid line")
  expect cord_count(tab) == 7 and shows_every_module(tab)
  tab.click("Undo")
  expect module_names(tab) == ["Speaker", "Keyboard", "Oscillator", "Folder"]
}

test "a sequencer lights the step that it's playing" {
  tab = open_tab("/")
  open_example(tab, "Acid line")

  // At 200 beats a minute, each step lasts 150 ms.
  wait(380ms)
  expect tab.texts(css(".dial.playing .name")) == ["Step 3"]
}

test "the help lists the shortcuts, and they work once it's closed" {
  tab = open_tab("/")
  tab.click("Add Echo")
  tab.click("Help")
  expect tab.is_visible("Hold the last note")
  tab.press("escape")
  tab.press("ctrl+z")
  expect module_names(tab).size == 3
}

test "the whole bar fits the window, even with the larger buttons of a touch screen" {
  set_time_limit(120s)
  tab = touch_screen(frame_rate: 2)
  for width in [320, 390, 440, 760, 844, 900] {
    tab.resize(width, 700)
    expect tab.is_visible("My patches") and not tab.overflows_horizontally(css("html"))
  }
}
