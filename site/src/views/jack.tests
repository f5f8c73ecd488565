import test_tabs { BrowserTab, css, open_tab, wait }
import ./helpers { connect, cord_count, has_cord, pitch_cord, points_of, tone_cord, touch_screen }

with test_tabs

fn pull_out_tone_cord(tab: BrowserTab) {
  tab.point_at("Speaker in", 15, 15)
  tab.pointer_down()
  tab.point_at(css(".bench"), 30, 10)
}

test "a cord is dragged from either end, and replaces the one that was in its input" {
  tab = open_tab("/")
  tab.drag("Keyboard gate out", "Speaker in")
  tab.drag("Oscillator wobble in", "Keyboard gate out")
  expect has_cord(tab, "Keyboard gate out to Speaker in") and not has_cord(tab, tone_cord)
  expect has_cord(tab, "Keyboard gate out to Oscillator wobble in")
  expect cord_count(tab) == 3 and tab.count(css(".loose")) == 0
}

test "a cord that closes a loop is marked" {
  tab = open_tab("/")
  expect tab.count(css(".delay")) == 0
  connect(tab, "Oscillator out", "Oscillator wobble in")
  expect has_cord(tab, "Oscillator out to Oscillator wobble in, one sample late")
  expect tab.texts(css(".delay")) == ["1 sample late"]
}

test "two outputs can't be joined" {
  tab = open_tab("/")
  tab.drag("Keyboard gate out", "Oscillator out")
  connect(tab, "Keyboard gate out", "Oscillator out")
  tab.click("Oscillator out")
  expect tab.count(css(".loose")) == 0 and tab.is_disabled("Undo")
}

test "a pulled plug stops the sound at once, and dropping it removes the cord" {
  tab = open_tab("/")
  wait(200ms)
  expect points_of(tab, ".screen polyline").any(point => point.1 > 5.0)
  pull_out_tone_cord(tab)
  wait(400ms)
  expect tab.count(css(".loose .waveform")) == 1
  expect points_of(tab, ".screen polyline").all(point => point.1 == 0.0)
  tab.pointer_up()
  expect cord_count(tab) == 1 and tab.count(css(".loose")) == 0
  tab.click("Undo")
  expect has_cord(tab, tone_cord)
}

test "a pulled plug that's put back, or let go by Escape, changes nothing" {
  tab = open_tab("/")
  pull_out_tone_cord(tab)
  if each(true, false) { tab.press("escape") } else { tab.point_at("Speaker in", 0, 0) }
  tab.pointer_up()
  expect has_cord(tab, tone_cord) and tab.is_disabled("Undo") and tab.count(css(".loose")) == 0
}

test "moving a plug to another input is one step" {
  tab = open_tab("/")
  tab.drag("Oscillator pitch in", "Oscillator wobble in")
  expect has_cord(tab, "Keyboard pitch out to Oscillator wobble in") and cord_count(tab) == 2
  tab.click("Undo")
  expect has_cord(tab, pitch_cord) and tab.is_disabled("Undo")
}

test "a touch that the browser interrupts leaves the cord where it was" {
  tab = touch_screen(width: 1280, height: 800)
  tab.finger_down("Speaker in", 15, 15)
  tab.finger_move(css(".bench"), 30, 10)
  expect not has_cord(tab, tone_cord)
  tab.cancel_touch()
  expect has_cord(tab, tone_cord)
}

test "cords are plugged in and pulled out without a pointer" {
  tab = open_tab("/")
  tab.press_in("Speaker in", "delete")
  expect not has_cord(tab, tone_cord)
  tab.press_in("Oscillator out", "enter")
  tab.press_in("Speaker in", "enter")
  expect has_cord(tab, tone_cord)
}

test "Undo lets go of a cord that has been picked up" {
  tab = open_tab("/")
  connect(tab, "Keyboard gate out", "Speaker in")
  tab.click("Speaker in")
  tab.click("Undo")
  expect has_cord(tab, tone_cord) and tab.count(css(".loose")) == 0
}

test "a plug that's put back into a loop doesn't take the loop's mark" {
  tab = open_tab("/")
  tab.click("Add Filter")
  connect(tab, "Oscillator out", "Filter in")
  connect(tab, "Filter out", "Oscillator wobble in")
  connect(tab, "Filter in", "Filter in")
  expect has_cord(tab, "Oscillator out to Filter in")
}

test "a plug that's picked up by a click is dropped by a click on the background" {
  tab = open_tab("/")
  tab.click("Speaker in")
  tab.point_at(css(".bench"), 30, 10)
  tab.pointer_down()
  tab.pointer_up()
  expect cord_count(tab) == 1 and tab.count(css(".loose")) == 0
}

test "a cord that's being dragged goes in, though another finger brushes a jack" {
  tab = touch_screen(width: 1280, height: 800)
  tab.finger_down("Keyboard gate out", 15, 15)
  tab.finger_move("Oscillator wobble in", 15, 15)
  tab.finger_down("Speaker in", 15, 15, finger: 2)
  tab.finger_up()
  tab.finger_up(finger: 2)
  expect has_cord(tab, "Keyboard gate out to Oscillator wobble in") and has_cord(tab, tone_cord)
}

test "a drag from a full input to an output plugs that in, as one step" {
  tab = open_tab("/")
  tab.click("Add Noise")
  tab.drag("Speaker in", "Noise out")
  expect has_cord(tab, "Noise out to Speaker in") and cord_count(tab) == 2
  expect has_cord(tab, pitch_cord)
  tab.click("Undo")
  expect has_cord(tab, tone_cord) and cord_count(tab) == 2
  tab.drag("Speaker in", "Oscillator out")
  expect has_cord(tab, tone_cord) and cord_count(tab) == 2 and tab.is_enabled("Redo")
}

type Gesture = drag | click | enter

const inputs: List<Text> = ["Oscillator pitch in", "Oscillator wobble in", "Speaker in"]
const outputs: List<Text> = ["Keyboard pitch out", "Keyboard gate out", "Oscillator out"]

// For each input, the outputs that have a cord to it.
fn sources(tab: BrowserTab) -> List<List<Text>> {
  inputs.map(to => outputs.filter(from => tab.count(css("[aria-label^='{from} to {to}']")) > 0))
}

// Gives whether the second jack showed as a target on the way.
fn join(tab: BrowserTab, gesture: Gesture, start: Str, end: Str) -> Bool {
  match gesture {
    :drag => {
      tab.point_at(start, 15, 15)
      tab.pointer_down()
      tab.point_at(end, 15, 15)
    }
    :click => tab.click(start)
    :enter => tab.press_in(start, "enter")
  }

  is_target = tab.count(css(".inviting[aria-label='{end}']")) == 1
  match gesture {
    :drag => tab.pointer_up()
    :click => tab.click(end)
    :enter => tab.press_in(end, "enter")
  }

  is_target
}

test "any input and output are joined in one step, from either end and by any gesture" {
  set_time_limit(180s)
  tab = open_tab("/")
  tab.set_frame_rate(2)
  gesture = each(Gesture.drag, Gesture.click, Gesture.enter)
  before = sources(tab)
  var wrong = List<(Text, Text)>()
  for at, input in inputs {
    for output in outputs {
      var expected = copy before
      expected[at] = [output]
      for (start, end) in [(input, output), (output, input)] {
        is_joined = join(tab, gesture, start, end)
          and sources(tab) == expected
          and tab.count(css(".loose")) == 0
          and tab.is_enabled("Undo") == (expected != before)

        tab.press("escape")
        tab.press("ctrl+z")
        if not is_joined or sources(tab) != before { wrong.push((start, end)) }
      }
    }
  }

  expect wrong == []
}

test "a plug that's put on the output that it came from doesn't take the loop's mark" {
  tab = open_tab("/")
  tab.click("Add Filter")
  connect(tab, "Oscillator out", "Filter in")
  connect(tab, "Filter out", "Oscillator wobble in")
  tab.drag("Filter in", "Oscillator out")
  expect has_cord(tab, "Oscillator out to Filter in")
}
