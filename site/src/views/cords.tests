import test_tabs { BoundingBox, css, open_blank_tab, open_tab, wait }
import ./helpers { drawn_wave, pitch_cord, points_of, tone_cord, wave_in_window, wavelength }

with test_tabs

test "a cord shows its own signal, and follows it as it changes" {
  tab = open_tab("/")
  wait(300ms)
  expect wavelength(drawn_wave(tab, tone_cord)).is_near(6000.0 / 261.6, 0.3)
  pitch_wave = drawn_wave(tab, pitch_cord)
  tab.type("Oscillator Tune", "48")
  wait(300ms)
  expect wavelength(drawn_wave(tab, tone_cord)).is_near(6000.0 / 523.3, 0.3)
  expect drawn_wave(tab, pitch_cord) == pitch_wave
}

test "a cord's plugs are in its jacks" {
  tab = open_tab("/")
  plugs = tab.bounding_boxes(css(".cord[aria-label='{tone_cord}'] .plug"))
  for at, name in ["Oscillator out", "Speaker in"] {
    (plug, jack) = (plugs[at], tab.bounding_box(name))
    expect (plug.x + plug.width / 2.0).is_near(jack.x + jack.width / 2.0, 0.5)
    expect (plug.y + plug.height / 2.0).is_near(jack.y + jack.height / 2.0, 0.5)
  }
}

test "at 40% volume, the speaker's screen shows the tone 40% of the way to the limit" {
  tab = open_tab("/")
  wait(300ms)
  peak = points_of(tab, ".screen polyline").map(point => point.1).max() else 0.0
  expect peak.is_near(0.4 * 24.0, 0.3)
}

test "no cord of the first patch crosses a module's name, on a phone or a desk" {
  set_time_limit(120s)
  tab = open_blank_tab()
  (width, height) = each((390, 844), (1400, 900))
  tab.resize(width, height)
  tab.visit("/")
  tab.set_frame_rate(10)
  tab.press(each("a", "p"))
  wait(300ms)
  names = tab.bounding_boxes(css(".module h2"))
  for cord in [pitch_cord, tone_cord] {
    for (x, y) in wave_in_window(tab, cord) {
      sleeve = BoundingBox { x: x - 4.0, y: y - 4.0, width: 8.0, height: 8.0 }
      expect not names.any(name => name.overlaps(sleeve))
    }
  }
}

test "the modules are numbered in the order that they run, away from their names" {
  tab = open_tab("/")
  expect tab.texts(css(".module .turn")) == ["runs 3rd", "runs 1st", "runs 2nd"]
  expect tab.texts(css(".module header")) == ["Speaker", "Keyboard", "Oscillator"]
}
