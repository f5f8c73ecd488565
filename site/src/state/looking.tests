import test_tabs { BrowserTab, css, open_tab }
import ../views/helpers { NoAudio, connect, has_cord, looked_at, open_example }
import ./player { Audio }

with test_tabs, Audio = NoAudio {}

const tone_cord = "Oscillator out to Speaker in"

fn looking_at_tone() -> BrowserTab {
  tab = open_tab("/")
  tab.set_frame_rate(2)
  tab.press_in(tone_cord, "enter")
  expect looked_at(tab) == tone_cord
  tab
}

test "Tab and Enter open a cord, and the button or Escape closes it" {
  tab = open_tab("/")
  tab.focus("Oscillator out")
  for name in ["tab", "tab", "enter"] { tab.press(name) }
  expect looked_at(tab) == tone_cord and tab.attribute(css(".chosen"), "aria-label") == tone_cord
  if each(true, false) { tab.press("escape") } else { tab.click("Close this look") }
  expect looked_at(tab) is none and tab.count(css(".chosen")) == 0
}

test "it stays open through other changes, and stays closed when Undo brings its cord back" {
  tab = looking_at_tone()
  tab.click("Add Noise")
  connect(tab, "Noise out", "Oscillator wobble in")
  tab.click("Undo")
  expect looked_at(tab) == tone_cord
  match each("remove", "unplug", "replace") {
    "remove" => tab.click("Remove Oscillator")
    "unplug" => tab.press_in("Speaker in", "delete")
    else => connect(tab, "Noise out", "Speaker in")
  }

  expect looked_at(tab) is none
  tab.click("Undo")
  expect has_cord(tab, tone_cord) and looked_at(tab) is none
}

test "it closes when another patch opens, though that has the same cord" {
  tab = looking_at_tone()
  tab.type("Speaker Volume", "10")
  open_example(tab, "Start over with one tone")
  expect looked_at(tab) is none
  tab.press_in(tone_cord, "enter")
  tab.click("Undo")
  expect has_cord(tab, tone_cord) and looked_at(tab) is none
  tab.click("Redo")
  expect looked_at(tab) is none
}

test "with a plug in her hand, Escape only puts it back, and Enter chooses no cord" {
  tab = looking_at_tone()
  tab.click(each("Speaker in", "Keyboard gate out"))
  tab.press_in("Keyboard pitch out to Oscillator pitch in", "enter")
  expect looked_at(tab) == tone_cord
  tab.press("escape")
  expect tab.count(css(".loose")) == 0 and looked_at(tab) == tone_cord
}

test "Escape that closes a menu or a dialog leaves the panel open" {
  tab = looking_at_tone()
  tab.click(each("Examples", "Help", "My patches"))
  tab.press("escape")
  expect looked_at(tab) == tone_cord
  tab.press("escape")
  expect looked_at(tab) is none
}
