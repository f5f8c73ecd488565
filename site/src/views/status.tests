import test_tabs { BrowserTab, css, open_tab, wait }
import ../state/player { Audio }
import ./helpers { NoAudio, connect }

with test_tabs, Audio = NoAudio {}

fn verdict(tab: BrowserTab) -> List<Text> {
  tab.set_frame_rate(10)
  wait(1.3s)
  tab.texts(css(".verdict p"))
}

test "a newcomer who follows each explanation gets her sound back" {
  set_time_limit(120s)
  tab = open_tab("/")
  expect verdict(tab) == ["Turn the sound on, or play a key, to hear it."]
  tab.click("Add Amplifier")
  connect(tab, "Amplifier out", "Speaker in")
  expect verdict(tab)[..2] == ["Speaker ← Amplifier", "Amplifier has nothing in its “in”."]
  connect(tab, "Oscillator out", "Amplifier in")
  expect verdict(tab)[2] == "Plug an Envelope into its “level”, or turn up Open."
  tab.click("Add Envelope")
  connect(tab, "Envelope out", "Amplifier level in")
  expect verdict(tab)[1] == "Envelope has nothing in its “gate”, so it never starts."
  expect tab.texts(css(".module.blamed h2")) == ["Envelope"]
  expect tab.attribute(css(".jack.blamed"), "aria-label") == "Envelope gate in"
  expect tab.count(css(".cord.dead")) == 2 and tab.count(css(".dead.kind-oscillator")) == 0
  connect(tab, "Keyboard gate out", "Envelope gate in")
  expect verdict(tab) == [
    "Speaker ← Amplifier ← Envelope ← Keyboard",
    "Keyboard is waiting for a note.",
    "Play a key, or press Hold.",
  ]
  expect tab.count(css(".blamed, .dead")) == 0
  tab.key_down("a")
  expect verdict(tab) == ["This browser can't play the sound, but the cords still show it."]
}

test "an amplifier that's wired to open itself is explained, and the remedy works" {
  set_time_limit(120s)
  tab = open_tab("/")
  tab.click("Add Amplifier")
  connect(tab, "Oscillator out", "Amplifier in")
  connect(tab, "Amplifier out", "Amplifier level in")
  connect(tab, "Amplifier out", "Speaker in")
  expect verdict(tab) == [
    "Speaker ← Amplifier",
    "A signal reaches Amplifier, but nothing opens it. Its “level” comes from a loop that nothing sets going.",
    "Turn up Open, or take its “level” from outside the loop.",
  ]
  expect tab.attribute(css(".jack.blamed"), "aria-label") == "Amplifier level in"
  tab.type("Amplifier Open", "30")
  expect verdict(tab)[0] == "Turn the sound on, or play a key, to hear it."
}

test "a fading note blames nothing on its way to silence" {
  set_time_limit(120s)
  tab = open_tab("/")
  for name in ["Amplifier", "Envelope"] { tab.click("Add {name}") }
  connect(tab, "Keyboard gate out", "Envelope gate in")
  connect(tab, "Envelope out", "Amplifier level in")
  connect(tab, "Oscillator out", "Amplifier in")
  connect(tab, "Amplifier out", "Speaker in")
  tab.press("a")
  always(() => tab.count(css(".blamed")) == 0, () => wait(2s))
  expect tab.is_visible("Keyboard is waiting for a note.")
}

test "the volume is blamed at zero, and said to be limited at full" {
  tab = open_tab("/")
  tab.type("Speaker Volume", "0")
  expect verdict(tab) == ["Speaker", "Speaker has its Volume knob at 0%.", "Turn it up."]
  expect tab.texts(css(".dial.blamed .name")) == ["Volume"]
  tab.type("Speaker Volume", "100")
  expect verdict(tab)[1] == "Its peaks are being held under the volume limit."
}

test "the page says so when the keys can't affect the sound" {
  tab = open_tab("/")
  tab.press_in("Oscillator pitch in", "delete")
  expect verdict(tab)[1] == "No Keyboard is plugged in, so the keys won't change it."
}

test "a square slow wave in the speaker is no tone, and she's told of its clicks" {
  tab = open_tab("/")
  tab.click("Add Slow wave")
  tab.click("Slow wave square")
  connect(tab, "Slow wave out", "Speaker in")
  said = verdict(tab)
  expect tab.texts(css(".verdict h2")) == ["No tone"]
  expect said == [
    "Speaker ← Slow wave",
    "Slow wave moves too slowly to be heard as a tone.",
    "Use it to control another module, and take the sound from an Oscillator.",
    "You may hear clicks.",
  ]
}
