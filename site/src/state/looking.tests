import test_tabs { BrowserTab, css, open_tab, wait }
import ../patch/examples { Example, one_tone }
import ../views/helpers {
  NoAudio, connect, has_cord, listed, looked_at, open_example, output_peak, pitch_cord, shown_patch,
  tone_cord,
}
import ./player { Audio }

with test_tabs, Audio = NoAudio {}

fn looking_at_tone() -> BrowserTab {
  tab = open_tab("/")
  tab.set_frame_rate(2)
  tab.press_in(tone_cord, "enter")
  expect looked_at(tab) == tone_cord
  tab
}

test "Tab and Enter open a cord, and the button or Escape closes it" {
  tab = open_tab("/")
  tab.focus("Oscillator out")
  for name in ["tab", "tab", "enter"] { tab.press(name) }
  expect looked_at(tab) == tone_cord and tab.attribute(css(".chosen"), "aria-label") == tone_cord
  if each(true, false) { tab.press("escape") } else { tab.click("Close this look") }
  expect looked_at(tab) is none and tab.count(css(".chosen")) == 0
}

test "it stays open through other changes, and stays closed when Undo brings its cord back" {
  tab = looking_at_tone()
  tab.click("Add Noise")
  connect(tab, "Noise out", "Oscillator wobble in")
  tab.click("Undo")
  expect looked_at(tab) == tone_cord
  match each("remove", "unplug", "replace") {
    "remove" => tab.click("Remove Oscillator")
    "unplug" => tab.press_in("Speaker in", "delete")
    else => connect(tab, "Noise out", "Speaker in")
  }

  expect looked_at(tab) is none
  tab.click("Undo")
  expect has_cord(tab, tone_cord) and looked_at(tab) is none
}

test "it closes when another patch opens, though that has the same cord" {
  tab = looking_at_tone()
  tab.type("Speaker Volume", "10")
  open_example(tab, "Start over with one tone")
  expect looked_at(tab) is none
  tab.press_in(tone_cord, "enter")
  tab.click("Undo")
  expect has_cord(tab, tone_cord) and looked_at(tab) is none
  tab.click("Redo")
  expect looked_at(tab) is none
}

test "with a plug in her hand, Escape only puts it back, and Enter chooses no cord" {
  tab = looking_at_tone()
  tab.click(each("Speaker in", "Keyboard gate out"))
  tab.press_in(pitch_cord, "enter")
  expect looked_at(tab) == tone_cord
  tab.press("escape")
  expect tab.count(css(".loose")) == 0 and looked_at(tab) == tone_cord
}

test "Escape that closes a menu or a dialog leaves the panel open" {
  tab = looking_at_tone()
  tab.click(each("Examples", "Help", "My patches"))
  tab.press("escape")
  expect looked_at(tab) == tone_cord
  tab.press("escape")
  expect looked_at(tab) is none
}

// With no audio, the status ends by saying so.
fn status(tab: BrowserTab) -> Text {
  tab.texts(css(".verdict p")).join(" | ").replace("This browser can't play the sound.", "").trim()
}

test "she can walk along a silent chain by ear, and it's then judged by its own sound" {
  set_time_limit(120s)
  tab = open_tab("/")
  tab.set_frame_rate(10)
  tab.click("Add Amplifier")
  connect(tab, "Oscillator out", "Amplifier in")
  connect(tab, "Amplifier out", "Speaker in")
  wait(1.3s)
  shut = "A signal reaches Amplifier, but nothing opens it."
  expect tab.is_visible(shut) and tab.count(css(".dead")) == 1
  tab.press_in("Oscillator out to Amplifier in", "enter")
  tab.click("Listen here")
  wait(600ms)
  expect status(tab) == "Listening to Oscillator out, not the whole patch |"
  expect output_peak(tab).is_near(0.2, 0.01) and tab.count(css(".dead, .blamed, .trail")) == 0
  tab.press_in("Amplifier out to Speaker in", "enter")
  wait(300ms)
  expect status(tab) == "Listening to Amplifier out, not the whole patch | This cord has no tone."
  expect output_peak(tab) == 0.0
  tab.press_in("Oscillator out to Amplifier in", "enter")
  wait(300ms)
  always(
    () => tab.count(css(".sounding")) == 0,
    () => {
      if each(true, false) { tab.press("escape") } else { tab.click("Listen here") }
      wait(500ms)
    },
  )

  expect tab.is_visible(shut) and tab.count(css(".dead")) == 1 and output_peak(tab) == 0.0
}

test "the status adds that a slow wave has no tone, and that the Volume is at zero" {
  set_time_limit(120s)
  tab = looking_at_tone()
  tab.set_frame_rate(10)
  tab.click("Listen here")
  tab.type("Speaker Volume", "0")
  tab.click("Add Slow wave")
  connect(tab, "Slow wave out", "Oscillator wobble in")
  always(() => not status(tab).contains("no tone"), () => wait(700ms))
  expect status(tab) == "Listening to Oscillator out, not the whole patch | The Volume is at zero."
  tab.press_in("Slow wave out to Oscillator wobble in", "enter")
  expect status(tab).ends_with("| This cord has no tone. The Volume is at zero.")
}

test "listening ends when its cord is gone, and the next look doesn't bring it back" {
  tab = looking_at_tone()
  tab.click("Listen here")
  expect status(tab).starts_with("Listening to")
  tab.press_in("Speaker in", "delete")
  tab.click("Undo")
  tab.press_in(tone_cord, "enter")
  expect not status(tab).starts_with("Listening to")
  expect tab.attribute("Listen here", "aria-pressed") == "false"
}

test "looking at, freezing and listening to every cord changes nothing and saves nothing" {
  set_time_limit(120s)
  tab = open_tab("/")
  tab.set_frame_rate(4)
  open_example(tab, "Feedback beast")
  turns = tab.texts(css(".turn"))
  for at in 1..=6 {
    tab.press_in(css(".cord:nth-of-type({at})"), "enter")
    wait(300ms)
    tab.click("Freeze")
    if at == 1 { tab.click("Listen here") }
    wait(300ms)
    expect status(tab).starts_with("Listening to") and tab.texts(css(".turn")) == turns
    expect has_cord(tab, "Oscillator 2 out to Amplifier in, one sample late")
    expect tab.count(css(".delay")) == 1
  }

  expect looked_at(tab) == "Oscillator 2 out to Amplifier in"
  expect shown_patch(tab) == Example.beast.patch() and listed(tab) == []
  for button in ["Close this look", "Undo"] { tab.click(button) }
  expect shown_patch(tab) == one_tone()
    and tab.is_disabled("Undo")
    and tab.stored_keys(:local) == []
}
