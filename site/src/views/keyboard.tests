import test_tabs { BrowserTab, css, open_tab, wait }
import ../board/piano { note_name, piano_keys }
import ../state/player { Audio }
import ./helpers { NoAudio, connect, drawn_wave, has_cord, tone_cord, touch_screen, wavelength }

with test_tabs, Audio = NoAudio {}

fn lit_key(tab: BrowserTab) -> Text? {
  lit = css(".key[aria-pressed=true]")
  if tab.count(lit) == 0 { none } else { tab.attribute(lit, "aria-label") }
}

fn tone_frequency(tab: BrowserTab) -> F64 {
  wait(200ms)
  6000.0 / wavelength(drawn_wave(tab, tone_cord))
}

test "typing plays the note, in the octave that's chosen" {
  tab = open_tab("/")
  tab.key_down("h")
  expect lit_key(tab) == "A4" and tone_frequency(tab).is_near(440.0, 5.0)
  tab.press("z")
  tab.key_up("h")
  expect lit_key(tab) is none
  tab.key_down("h")
  expect lit_key(tab) == "A3" and tone_frequency(tab).is_near(220.0, 3.0)
}

test "letting go of the newest key goes back to the one before" {
  tab = open_tab("/")
  tab.key_down("s")
  tab.key_down("t")
  expect lit_key(tab) == "F♯4"
  tab.key_repeat("s")
  expect lit_key(tab) == "F♯4"
  tab.key_up("t")
  expect lit_key(tab) == "D4"
}

test "the pointer slides over white and black keys, and may be let go anywhere" {
  tab = open_tab("/")
  tab.point_at("E4", 20, 100)
  tab.pointer_down()
  expect lit_key(tab) == "E4"
  tab.point_at("G♯5", 5, 20)
  expect lit_key(tab) == "G♯5"
  tab.point_at(css("h1"), 5, 5)
  tab.pointer_up()
  expect lit_key(tab) is none
}

test "Hold keeps a note down while a cord is plugged in" {
  tab = open_tab("/")
  tab.click("Hold")
  tab.press("g")
  connect(tab, "Keyboard gate out", "Oscillator wobble in")
  expect lit_key(tab) == "G4"
  tab.press("c")
  expect lit_key(tab) is none
}

test "one finger holds a note while another drags a cord" {
  tab = touch_screen(width: 1280, height: 800)
  tab.finger_down("E4", 20, 100)
  tab.finger_down("Keyboard gate out", 15, 15, finger: 2)
  tab.finger_move("Oscillator wobble in", 15, 15, finger: 2)
  tab.finger_up(finger: 2)
  expect has_cord(tab, "Keyboard gate out to Oscillator wobble in") and lit_key(tab) == "E4"
  tab.finger_up()
  expect lit_key(tab) is none
}

test "leaving the page lets go of the keys" {
  tab = open_tab("/")
  tab.key_down("a")
  tab.hide()
  tab.show()
  expect lit_key(tab) is none
}

test "the octave buttons move the piano, as far as its top" {
  tab = open_tab("/")
  tab.click("Octave up")
  expect tab.texts(css(".octave span")) == ["C5"] and tab.is_disabled("Octave up")
  tab.click("Octave down")
  expect tab.texts(css(".octave span")) == ["C4"]
}

test "without a pointer, she can play the notes above the last letter" {
  tab = open_tab("/")
  tab.press_in("Octave up", "tab")
  tab.press("enter")
  expect lit_key(tab) == "E5"
}

test "every key of the piano is played by its letter, or else by Tab and Enter" {
  set_time_limit(120s)
  tab = open_tab("/")
  tab.set_frame_rate(2)
  tab.click("Hold")
  tab.focus("Octave up")
  var unplayed = List<Text>()
  for shape in piano_keys {
    if shape.letter.is_empty() {
      tab.press("tab")
      tab.press("enter")
    } else {
      tab.press(shape.letter.lower_ascii())
    }

    if lit_key(tab) != note_name(shape.number) { unplayed.push(note_name(shape.number)) }
    wait(400ms)
  }

  expect unplayed == []
}
