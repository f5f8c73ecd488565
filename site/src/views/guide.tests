import test_tabs { BrowserTab, css, open_tab, wait }
import ../state/player { Audio }
import ./helpers { NoAudio, delete_entry, open_example, rename_entry }

with test_tabs, Audio = NoAudio {}

fn instruction(tab: BrowserTab) -> Text { tab.texts(css(".guide p"))[0] }

fn take_suggested_module(tab: BrowserTab) { tab.click(css("aside .suggested")) }

fn join_suggested_jacks(tab: BrowserTab) {
  tab.drag(css(".jack.suggested.outlet"), css(".jack.suggested:not(.outlet)"))
}

test "doing what the tour points at builds a synthesizer that plays" {
  set_time_limit(120s)
  tab = open_tab("/")
  tab.resize(1280, 680)
  expect instruction(tab) == "Take the Slow wave from the drawer."
  take_suggested_module(tab)
  expect instruction(tab) == "Drag a cord from the Slow wave's “out” to the Oscillator's “wobble”."
  join_suggested_jacks(tab)
  tab.type("Oscillator Wobble", "30")
  expect tab.is_visible("2 of 4")
  for lesson in ["filter", "amplifier", "envelope"] {
    take_suggested_module(tab)
    join_suggested_jacks(tab)
    join_suggested_jacks(tab)
    if lesson == "filter" { tab.type("Filter Cutoff", "60") }
  }

  join_suggested_jacks(tab)
  expect instruction(tab) == "Play a note, and drag the Filter's Ring knob up and down."
  tab.type("Filter Ring", "60")
  expect tab.is_visible("You've built a synthesizer") and tab.count(css(".delay")) == 1
  (mark, rack) = (tab.bounding_box(css(".delay")), tab.bounding_box(css("#rack")))
  expect mark.y + mark.height <= rack.y + rack.height
  tab.click("Hold")
  wait(100ms)
  expect tab.is_visible("Signal at the speaker")
  tab.click("Undo")
  expect tab.is_visible("4 of 4")
}

test "a hidden tour stays hidden until she starts over, but examples keep their captions" {
  tab = open_tab("/")
  tab.click("Hide the tour")
  tab.reload()
  expect tab.count(css(".guide, .suggested")) == 0
  open_example(tab, "North wind")
  expect tab.texts(css(".guide h2")) == ["North wind"]
  open_example(tab, "Start over with one tone")
  expect tab.is_visible("1 of 4")
}

fn label(tab: BrowserTab) -> List<Text> { tab.texts(css(".guide .tag, .guide h2")) }

test "an example that she has changed goes by her entry's name, and isn't called an example" {
  set_time_limit(120s)
  tab = open_tab("/")
  tab.resize(1400, 900)
  tab.set_frame_rate(2)
  for name in ["Brass lead", "Brass lead 2"] {
    open_example(tab, "Brass lead")
    expect label(tab) == ["Example", "Brass lead"]
    tab.type("Filter Cutoff", "60")
    expect label(tab) == ["Your patch", name]
  }

  rename_entry(tab, "Brass lead 2", "Horns")
  expect label(tab) == ["Your patch", "Horns"]
  tab.reload()
  expect label(tab) == ["Your patch", "Horns"]
  delete_entry(tab, "Horns")
  expect label(tab) == ["Your patch", "Horns"]
}
