import test_tabs { BrowserTab, css, open_tab, wait }
import ../patch/helpers as patches
import ../patch/kinds { Kind, outputs_of }
import ../patch/knobs { steps }
import ../patch/patch { Patch }
import ../state/player { Audio }
import ./helpers { NoAudio, address_of, connect, open_example, output_peak }

with test_tabs, Audio = NoAudio {}

// Waits until the meters have forgotten the patch as it was.
fn settle(tab: BrowserTab) {
  tab.set_frame_rate(10)
  wait(1.3s)
}

fn settled_verdict(tab: BrowserTab) -> List<Text> {
  settle(tab)
  tab.texts(css(".verdict p"))
}

fn is_playing(tab: BrowserTab) -> Bool { tab.count(css(".verdict.sounding")) == 1 }

test "a newcomer who follows each explanation gets her sound back" {
  set_time_limit(120s)
  tab = open_tab("/")
  expect settled_verdict(tab) == ["Turn the sound on, or play a key, to hear it."]
  expect is_playing(tab)
  tab.click("Add Amplifier")
  connect(tab, "Amplifier out", "Speaker in")
  expect settled_verdict(tab)[..2] == ["Speaker ← Amplifier", "Amplifier has nothing in its “in”."]
  connect(tab, "Oscillator out", "Amplifier in")
  expect settled_verdict(tab)[2] == "Plug an Envelope into its “level”, or turn up Open."
  tab.click("Add Envelope")
  connect(tab, "Envelope out", "Amplifier level in")
  expect settled_verdict(tab)[1] == "Envelope has nothing in its “gate”, so it never starts."
  expect tab.texts(css(".module.blamed h2")) == ["Envelope"]
  expect tab.attribute(css(".jack.blamed"), "aria-label") == "Envelope gate in"
  expect tab.count(css(".cord.dead")) == 2 and tab.count(css(".dead.kind-oscillator")) == 0
  connect(tab, "Keyboard gate out", "Envelope gate in")
  expect settled_verdict(tab) == [
    "Speaker ← Amplifier ← Envelope ← Keyboard",
    "Keyboard is waiting for a note.",
    "Play a key, or press Hold.",
  ]
  expect tab.count(css(".blamed, .dead")) == 0
  tab.key_down("a")
  expect settled_verdict(tab) == ["This browser can't play the sound, but the cords still show it."]
}

test "an amplifier that's wired to open itself is explained, and the remedy works" {
  set_time_limit(120s)
  tab = open_tab("/")
  tab.click("Add Amplifier")
  connect(tab, "Oscillator out", "Amplifier in")
  connect(tab, "Amplifier out", "Amplifier level in")
  connect(tab, "Amplifier out", "Speaker in")
  expect settled_verdict(tab) == [
    "Speaker ← Amplifier",
    "A signal reaches Amplifier, but nothing opens it. Its “level” comes from a loop that nothing sets going.",
    "Turn up Open, or take its “level” from outside the loop.",
  ]
  expect tab.attribute(css(".jack.blamed"), "aria-label") == "Amplifier level in"
  tab.type("Amplifier Open", "30")
  expect settled_verdict(tab)[0] == "Turn the sound on, or play a key, to hear it."
}

test "a fading note blames nothing on its way to silence" {
  set_time_limit(120s)
  tab = open_tab("/")
  for name in ["Amplifier", "Envelope"] { tab.click("Add {name}") }
  connect(tab, "Keyboard gate out", "Envelope gate in")
  connect(tab, "Envelope out", "Amplifier level in")
  connect(tab, "Oscillator out", "Amplifier in")
  connect(tab, "Amplifier out", "Speaker in")
  tab.press("a")
  always(() => tab.count(css(".blamed")) == 0, () => wait(2s))
  expect tab.is_visible("Keyboard is waiting for a note.")
}

test "the volume is blamed at zero, and said to be limited at full" {
  tab = open_tab("/")
  tab.type("Speaker Volume", "0")
  expect settled_verdict(tab) == ["Speaker", "Speaker has its Volume knob at 0%.", "Turn it up."]
  expect tab.texts(css(".verdict h2")) == ["Silent"]
  expect tab.texts(css(".dial.blamed .name")) == ["Volume"]
  tab.type("Speaker Volume", "100")
  expect settled_verdict(tab)[1] == "Its peaks are being held under the volume limit."
}

test "the page says so when the keys can't affect the sound" {
  tab = open_tab("/")
  tab.press_in("Oscillator pitch in", "delete")
  expect settled_verdict(tab)[1] == "No Keyboard is plugged in, so the keys won't change it."
}

test "a square slow wave in the speaker is no tone, and she's told of its clicks" {
  tab = open_tab("/")
  tab.click("Add Slow wave")
  tab.click("Slow wave square")
  connect(tab, "Slow wave out", "Speaker in")
  said = settled_verdict(tab)
  expect tab.texts(css(".verdict h2")) == ["No tone"]
  expect said == [
    "Speaker ← Slow wave",
    "Slow wave moves too slowly to be heard as a tone.",
    "Use it to control another module, and take the sound from an Oscillator. You may hear clicks.",
  ]

  for width in [390, 900, 1100, 1280] {
    tab.resize(width, 800)
    (box, words) = (tab.bounding_box(css(".verdict")), tab.bounding_box(css(".remedy")))
    expect words.y + words.height <= box.y + box.height
  }
}

test "a sound that's sent through an Envelope isn't playing, and the Envelope is marked" {
  set_time_limit(120s)
  tab = open_tab("/")
  tab.set_frame_rate(10)
  tab.click("Add Envelope")
  connect(tab, "Oscillator out", "Envelope gate in")
  connect(tab, "Envelope out", "Speaker in")
  tab.key_down("a")
  wait(1.5s)
  expect settled_verdict(tab).join(" ").contains("Use it to control another module")
  expect tab.texts(css(".module.blamed h2")) == ["Envelope"]
}

test "the first tone is still playing with the Volume at 5%" {
  tab = open_tab("/")
  tab.type("Speaker Volume", "5")
  expect settled_verdict(tab) == ["Turn the sound on, or play a key, to hear it."]
}

test "the first tone is playing with the Volume at 2%, and silent at 1%" {
  set_time_limit(120s)
  tab = open_tab("/")
  tab.type("Speaker Volume", "2")
  settle(tab)
  expect is_playing(tab) and output_peak(tab).is_near(0.01, 0.002)
  tab.type("Speaker Volume", "1")
  expect settled_verdict(tab)[1] == "Speaker has its Volume knob at 1%."
  expect tab.texts(css(".verdict h2")) == ["Silent"]
}

test "a Folder that feeds itself is marked once its wave is too high to hear" {
  set_time_limit(120s)
  tab = open_tab("/")
  tab.set_frame_rate(10)
  tab.click("Add Folder")
  connect(tab, "Oscillator out", "Folder in")
  connect(tab, "Folder out", "Speaker in")
  tab.press("a")
  wait(300ms)
  connect(tab, "Folder out", "Folder in")
  settle(tab)
  expect is_playing(tab)
  tab.type("Folder Fold", each("17", "15"))
  wait(1s)
  expect settled_verdict(tab).join(" ").contains("too high to hear")
  expect tab.texts(css(".module.blamed h2")) == ["Folder"]
  expect tab.texts(css(".verdict h2")) == ["Silent"]
}

test "a wave that's too high is traced through an Amplifier, even with the Volume at zero" {
  set_time_limit(120s)
  tab = open_tab("/")
  tab.set_frame_rate(10)
  for name in ["Folder", "Amplifier"] { tab.click("Add {name}") }
  tab.type("Amplifier Open", "100")
  connect(tab, "Oscillator out", "Folder in")
  connect(tab, "Folder out", "Amplifier in")
  connect(tab, "Amplifier out", "Speaker in")
  wait(1s)
  connect(tab, "Folder out", "Folder in")
  wait(1s)
  tab.type("Folder Fold", "17")
  wait(1s)
  too_high: List<Text> = [
    "Speaker ← Amplifier ← Folder ← Folder",
    "Folder is making a wave that's too high to hear.",
  ]
  expect settled_verdict(tab)[..2] == too_high and tab.texts(css(".module.blamed h2")) == ["Folder"]
  tab.press_in("Folder out to Amplifier in", "enter")
  tab.click("Listen here")
  expect settled_verdict(tab)[1].starts_with("This cord has no tone.")
  tab.click("Close this look")
  tab.type("Speaker Volume", "0")
  expect settled_verdict(tab)[..2] == too_high and tab.texts(css(".module.blamed h2")) == ["Folder"]
}

test "noise is still playing, and so is the Oscillator's top pitch" {
  set_time_limit(120s)
  tab = open_tab("/")
  tab.type("Oscillator Tune", "72")
  tab.click("Octave up")
  tab.press_in("C7", "enter")
  wait(1s)
  settle(tab)
  expect is_playing(tab)
  tab.click("Add Noise")
  connect(tab, "Noise out", "Speaker in")
  settle(tab)
  expect is_playing(tab)
}

test "with the Keyboard's pitch in an Envelope's gate, she's told to use its gate" {
  set_time_limit(120s)
  tab = open_tab("/")
  tab.set_frame_rate(4)
  open_example(tab, "Brass lead")
  connect(tab, "Keyboard pitch out", "Envelope gate in")
  tab.key_down("a")
  wait(3s)
  said = settled_verdict(tab).join(" ")
  expect said.contains("Use its “gate”") and not said.contains("Wait") and not said.contains("rise")
  expect tab.texts(css(".module.blamed h2")) == ["Keyboard"]
  tab.key_up("a")
  tab.key_down("k")
  settle(tab)
  expect is_playing(tab)
}

test "a Sequencer's low pitch in an Envelope's gate is blamed, and its gate plays" {
  set_time_limit(120s)
  tab = open_tab("/")
  tab.set_frame_rate(4)
  open_example(tab, "Brass lead")
  tab.click("Add Sequencer")
  for step in steps { tab.press_in("Sequencer {step.label}", "home") }
  connect(tab, "Sequencer pitch out", "Envelope gate in")
  wait(1.5s)
  expect settled_verdict(tab)[..2] == [
    "Speaker ← Amplifier ← Envelope ← Sequencer",
    "Sequencer is sending its “pitch”, which only says how high a note is.",
  ]
  expect tab.texts(css(".module.blamed h2")) == ["Sequencer"]
  connect(tab, "Sequencer gate out", "Envelope gate in")
  settle(tab)
  expect is_playing(tab)
}

// Each kind of output, alone in the speaker. The Oscillator is tuned too low to hear, and the Noise
// meets a Volume of zero.
fn lone_sources() -> List<Patch> {
  var all = List<Patch>()
  for kind in Kind.all {
    for output in outputs_of(kind) {
      var patch = Patch()
      id = patches.add(edit patch, kind)
      patch.plug(patches.cord(id, speaker_id, output: output))
      if kind == :oscillator {
        keys = patches.add(edit patch, :sequencer)
        patch.plug(patches.cord(keys, id, input: :pitch, output: :pitch))
        patches.turn(edit patch, id, :tune, -36.0)
        for step in steps { patches.turn(edit patch, keys, step, -12.0) }
      }

      if kind == :noise { patches.turn(edit patch, speaker_id, :volume, 0.0) }
      all.push(patch)
    }
  }

  all
}

test "whatever is too slow or too low to hear is no tone and may click, and all else is silent" {
  set_time_limit(180s)
  tab = open_tab("/")
  var wrong = List<Text>(), said = ""
  for patch in lone_sources() {
    tab.visit(address_of(patch))
    words = settled_verdict(tab).join(" ")
    may_click = words.contains("moves too slowly") or words.contains("too low to hear")
    heading = if may_click { "No tone" } else { "Silent" }
    if tab.texts(css(".verdict h2")) != [heading] or words.contains("clicks") != may_click {
      wrong.push(tab.texts(css(".problem")).join(""))
    }

    said += words
  }

  expect wrong == []
  expect ["too slowly", "too low to hear", "at 0%", "nothing in"].all(it => said.contains(it))
}
