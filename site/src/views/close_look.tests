import test_tabs { BrowserTab, css, open_tab, wait }
import ../state/player { Audio }
import ./helpers {
  NoAudio, click_at, connect, has_cord, knob_values, looked_at, middle_of, open_example, pitch_cord,
  points_of, tap_at, tone_cord, touch_screen, wave_in_window,
}

with test_tabs, Audio = NoAudio {}

const filter_cord = "Filter out to Speaker in"

fn start() -> BrowserTab {
  tab = open_tab("/")
  tab.set_frame_rate(10)
  tab
}

fn look_at(tab: BrowserTab, cord: Str) {
  tab.press_in(cord, "enter")
  wait(400ms)
}

fn motion(tab: BrowserTab) -> Text { tab.texts(css(".close-look .motion")).join("") }

fn bars(tab: BrowserTab, line: Str) -> Text { tab.texts(css(".bars span.{line}")).join(" ") }

// The values that a line is drawn at, going by the top of the labelled scale.
fn drawn(tab: BrowserTab, line: Str) -> List<F64> {
  top = tab.texts(css(".levels span"))[0].to_float() else panic("not a number")
  points_of(tab, ".picture .{line}").map(point => -point.1 / 920.0 * top)
}

// Both the numbers and the picture reach this far each way.
fn reaches(tab: BrowserTab, peak: F64) -> Bool {
  words = tab.texts(css(".close-look .range"))[0].replace(",", "").words().list()
  values = drawn(tab, "signal")
  [words[1].to_float(), values.min()].all(it => it is some(low) and low.is_near(-peak, 0.025))
    and [words[3].to_float(), values.max()].all(
      it => it is some(high) and high.is_near(peak, 0.025)
    )
}

test "the first patch's cords show an A's triangle, and the Keyboard's steady level" {
  set_time_limit(120s)
  tab = start()
  tab.key_down("h")
  wait(200ms)
  click_at(tab, middle_of(tab, tone_cord))
  wait(300ms)
  expect looked_at(tab) == tone_cord and motion(tab) == "440 Hz, A4, 0 cents" and reaches(tab, 1.0)
  expect bars(tab, "signal") == "0.81 0.00 0.09 0.00 0.03 0.00 0.02 0.00"
  expect tab.texts(css(".bars b")).join("") == "12345678" and tab.count(css(".before")) == 0
  expect tab.texts(css(".picture span")) == ["Size", "1", "0", "-1", "0", "Time →", "6.8 ms"]
  tab.type("Oscillator Fine", "70")
  wait(400ms)
  expect motion(tab) == "445 Hz, A4, +20 cents"
  tab.key_down("k")
  look_at(tab, pitch_cord)
  wait(300ms)
  expect motion(tab) == "Steady at 0.50, +12 semitones" and bars(tab, "signal") == ""

  // The A came before the C, so it's on the left.
  levels = drawn(tab, "signal")
  expect levels[levels.size - 80].is_near(0.375, 0.01) and levels.last() == 0.5
}

fn filtered_square() -> BrowserTab {
  tab = start()
  for button in ["Oscillator square", "Add Filter"] { tab.click(button) }
  connect(tab, "Oscillator out", "Filter in")
  connect(tab, "Filter out", "Speaker in")
  tab.key_down("h")
  look_at(tab, filter_cord)
  tab
}

test "a Filter's cord is drawn whole, with what goes into the Filter behind it" {
  set_time_limit(120s)
  tab = filtered_square()
  expect motion(tab) == "440 Hz, A4, 0 cents" and reaches(tab, 1.32)
  expect tab.texts(css(".levels span")) == ["1.5", "1", "0", "-1", "-1.5"]
  expect bars(tab, "signal") == "1.43 0.00 0.18 0.00 0.04 0.00 0.01 0.00"
  expect bars(tab, "before") == "1.27 0.00 0.42 0.00 0.25 0.00 0.18 0.00"
  expect (drawn(tab, "before").max() else 0.0).is_near(1.0, 0.01)
  expect tab.texts(css(".legend span")) == ["Before Filter", "After"]
  heights = tab.bounding_boxes(css(".bars li:nth-child(1) .well div")).map(box => box.height)
  expect (heights[1] / heights[0]).is_near(1.43 / 1.27, 0.02)
  tab.press_in("Filter in", "delete")
  wait(200ms)
  expect looked_at(tab) == filter_cord and tab.count(css(".before")) == 0
}

test "a bypassed Filter's cord is what goes into it, and its knobs count once it's back in" {
  set_time_limit(120s)
  tab = filtered_square()
  expect reaches(tab, 1.32)
  tab.click("Filter Bypass")
  for band in ["low", "middle", "high", "low"] {
    wait(300ms)
    expect looked_at(tab) == filter_cord and tab.is_visible("Bypassed")
    expect motion(tab) == "440 Hz, A4, 0 cents" and reaches(tab, 1.0)
    expect bars(tab, "signal") == "1.27 0.00 0.42 0.00 0.25 0.00 0.18 0.00"
    expect bars(tab, "before") == bars(tab, "signal")
    tab.type("Filter Cutoff", "0")
    tab.click("Filter {band}")
  }

  tab.click("Filter Bypass")
  wait(1s)
  expect not tab.is_visible("Bypassed") and knob_values(tab, "Filter")[0] == "20 Hz"
  expect reaches(tab, 0.0)
}

test "an Echo that's switched back in has the repeats of what it got while bypassed" {
  set_time_limit(120s)
  tab = start()
  tab.click("Add Echo")
  connect(tab, "Oscillator out", "Echo in")
  connect(tab, "Echo out", "Speaker in")
  for (knob, notch) in [("Time", 100), ("Repeats", 0), ("Blend", 100)] {
    tab.type("Echo {knob}", "{notch}")
  }

  tab.click("Echo Bypass")
  look_at(tab, "Echo out to Speaker in")
  for is_back_in in [false, true] {
    tab.key_down("a")
    wait(2s)
    tab.key_up("a")
    tab.press("k")
    if is_back_in {
      tab.click("Echo Bypass")
      for _ in 0..3 {
        wait(300ms)
        expect motion(tab) == "262 Hz, C4, 0 cents"
      }
    }

    wait(if is_back_in { 400ms } else { 200ms })
    expect motion(tab) == "523 Hz, C5, 0 cents"
  }
}

fn shown(tab: BrowserTab) -> (List<Text>, List<F64>, List<F64>) {
  (tab.texts(css(".close-look")), drawn(tab, "signal"), drawn(tab, "before"))
}

test "Freeze holds all that's shown while the sound goes on, until it's let go" {
  set_time_limit(120s)
  tab = filtered_square()
  tab.click("Freeze")
  (frozen, heard) = (shown(tab), points_of(tab, ".screen polyline"))
  tab.key_down("k")
  wait(400ms)
  expect shown(tab) == frozen and motion(tab) == "440 Hz, A4, 0 cents"
  expect points_of(tab, ".screen polyline") != heard
  tab.click("Freeze")
  wait(200ms)
  expect motion(tab) == "523 Hz, C5, 0 cents"
  tab.click("Freeze")
  tab.key_down("a")
  look_at(tab, "Oscillator out to Filter in")
  expect motion(tab) == "262 Hz, C4, 0 cents" and tab.attribute("Freeze", "aria-pressed") == "false"
  look_at(tab, filter_cord)
  tab.click("Remove Filter")
  expect looked_at(tab) is none
  tab.click("Undo")
  expect has_cord(tab, filter_cord) and looked_at(tab) is none
}

test "noise has no steady pitch, and a slow wave scrolls to the left" {
  set_time_limit(120s)
  tab = start()
  for name in ["Noise", "Slow wave"] { tab.click("Add {name}") }
  connect(tab, "Noise out", "Speaker in")
  look_at(tab, "Noise out to Speaker in")
  expect motion(tab) == "No steady pitch" and bars(tab, "signal") == ""
  connect(tab, "Slow wave out", "Speaker in")
  look_at(tab, "Slow wave out to Speaker in")
  expect motion(tab) == "Moving slowly" and reaches(tab, 1.0) and bars(tab, "signal") == ""
  expect tab.texts(css(".times span")) == ["3 s ago", "Time →", "now"]
  earlier = points_of(tab, ".picture .signal")
  wait(300ms)
  later = points_of(tab, ".picture .signal")
  expect (earlier[10].0 - later[10].0).is_near(1000.0, 40.0) and earlier[10].1 == later[10].1
}

fn tap_cord(tab: BrowserTab, cord: Str, finger: Int = 1) {
  tap_at(tab, middle_of(tab, cord), finger: finger)
  wait(300ms)
}

fn is_in_window(tab: BrowserTab, target: Str, width: Int, height: Int) -> Bool {
  box = tab.bounding_box(target)
  0.0 <= box.x <= F64(width) - box.width and 0.0 <= box.y <= F64(height) - box.height + 0.5
}

test "on a phone, a tap on a cord and then on a key shows its pitch, with no scrolling" {
  set_time_limit(120s)
  tab = touch_screen(frame_rate: 10)
  tap_cord(tab, tone_cord)
  for (note, words) in [("A4", "440 Hz, A4, 0 cents"), ("C5", "523 Hz, C5, 0 cents")] {
    tab.tap(note)
    wait(300ms)
    expect motion(tab) == words
  }

  for part in [
    css(".playground > header"),
    css(".picture"),
    css(".motion"),
    "Listen here",
    css(".keys"),
  ] {
    expect is_in_window(tab, part, 390, 844)
  }

  expect tab.is_disabled("Undo") and tab.count(css(".close-look [aria-pressed='true']")) == 0
  tab.tap("Listen here")
  expect tab.attribute("Listen here", "aria-pressed") == "true"
}

test "while one finger holds a key, another can choose a cord and freeze it" {
  set_time_limit(120s)
  tab = touch_screen(frame_rate: 10)
  tab.finger_down("A4", 10, 80)
  tap_cord(tab, tone_cord, finger: 2)
  tab.finger_down("Freeze", 10, 10, finger: 2)
  tab.finger_up(finger: 2)
  tab.finger_up()
  tab.tap("C5")
  wait(300ms)
  expect motion(tab) == "440 Hz, A4, 0 cents"
}

test "the whole panel and the piano are in view together, at any size of window" {
  set_time_limit(180s)
  (width, height) = each((320, 560), (390, 664), (667, 375), (844, 390), (900, 700))
  tab = touch_screen(width: width, height: height, frame_rate: 10)
  open_example(tab, "Brass lead")
  tab.key_down("h")
  look_at(tab, "Filter out to Amplifier in")
  parts = ["header", ".numbers", ".buttons", ".picture", ".bars", ".close"].map(
    it => css(".close-look {it}")
  )
  for part in parts + [css(".keys"), css(".legend")] {
    expect is_in_window(tab, part, width, height)
  }

  boxes = parts.map(part => tab.bounding_box(part))
  expect boxes.all(box => boxes.count(other => other.overlaps(box)) == 1)
  expect tab.bounding_box(css(".picture svg")).height > 80.0
  expect not tab.overflows_horizontally(css("html"))
}

test "a tap opens a cord that the panel will cover, presses nothing in it, and leaves it in view" {
  set_time_limit(120s)
  tab = touch_screen(frame_rate: 10)
  tap_cord(tab, tone_cord)
  button = tab.bounding_box("Freeze")
  tab.tap("Close this look")
  wait(300ms)

  // She pans until the top of the cord is where Freeze will be.
  cord = tab.bounding_box(css(".cord[aria-label='{tone_cord}']"))
  (x, y) =
    wave_in_window(tab, tone_cord).first_where(it => it.1 < cord.y + 45.0) else panic("no cord")
  (to_x, to_y) = (button.x + 30.0, button.y + 20.0)
  tab.finger_down(css("#rack"), 300, 250)
  for part in [0.5, 1.0] {
    tab.finger_move(css("#rack"), 300.0 + part * (to_x - x), 250.0 + part * (to_y - y))
  }

  tab.finger_up()
  tap_at(tab, (to_x, to_y))
  wait(300ms)
  expect looked_at(tab) == tone_cord and tab.attribute("Freeze", "aria-pressed") == "false"
  expect tab.bounding_box(css("#rack")).overlaps(tab.bounding_box("Speaker in"))
}
