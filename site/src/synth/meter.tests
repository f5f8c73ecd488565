import math { tau }
import ./helpers { feed, reading_of, sine }
import ./probe { Probe }

test "a large signal is silent if it's steady or slow, and a tiny one whatever its speed" {
  expect reading_of(1.0, _ => 0.7).levels == Levels { latest: 0.7, high: 0.7, loudness: 0.0 }
  expect reading_of(1.0, time => sine(18.0, time)).levels.loudness == 0.0
  expect reading_of(1.0, time => (time * 16.0).floor_mod(1.0)).levels.loudness == 0.0
  expect reading_of(1.0, time => 0.0001 * sine(440.0, time)).levels.loudness == 0.0
}

test "a low tone is heard, and so is a quiet one on top of a steady level" {
  expect reading_of(1.0, time => sine(22.0, time)).levels.loudness.is_near(2.0, 0.001)
  expect reading_of(1.0, time => 3.0 + 0.01 * sine(440.0, time)).levels.loudness
    .is_near(0.02, 0.001)
}

test "a ripple doesn't hide the tone that it rides on, or make a slow wave a sound" {
  (size, ripple) = each((0.02, 0.001), (0.5, 0.02))
  tone = reading_of(1.0, time => size * sine(30.0, time) + ripple * sine(4000.0, time))
  expect tone.levels.loudness.is_near(2.0 * (size + ripple), ripple / 10.0)
  slow = reading_of(1.0, time => size * sine(4.0, time) + ripple * sine(4000.0, time))
  expect 1.999 * ripple <= slow.levels.loudness < 2.2 * ripple
}

test "a sound is remembered for about a second" {
  var probe = Probe()
  _ = feed(edit probe, 0.4, time => sine(200.0, time))
  expect feed(edit probe, 0.7, _ => 0.0).levels.loudness > 1.9
  expect feed(edit probe, 0.3, _ => 0.0).levels == Levels {}
}

// A size of 0.4 is the most that the Speaker plays without bending it.
test "no wave from 20,000 Hz up counts as sound, whatever it rides on" (at: u16, is_steady: Bool) {
  frequency = 24_000.0 - F64(at % 4001)
  reading = reading_of(0.2, time => {
    0.4 * (tau * frequency * time).cos() + if is_steady { 0.1 } else { 0.1 * sine(8.0, time) }
  })

  expect reading.is_sound and reading.levels.loudness < 0.015
}

test "a tone up to 12,000 Hz counts in full, and one that's too high doesn't hide it" {
  frequency = 30.0 * (400.0).pow(F64(each(0..101)) / 100.0)
  for hidden_by in [0.0, 0.3] {
    reading = reading_of(0.2, time => {
      0.01 * sine(frequency, time) + hidden_by * (tau * 24_000.0 * time).cos()
    })

    expect reading.levels.loudness >= 0.018
  }
}

// Such a ripple shows only where the slow wave levels off, so its peaks are a whole rise apart.
test "a slow wave's rise isn't counted with a ripple that's too high or too faint to hear" {
  (frequency, size) = each((22_175.0, 0.4), (4000.0, 0.0005), (260.0, 0.002))
  for speed in [8.0, 12.0, 16.0] {
    reading =
      reading_of(0.3, time => size * (tau * frequency * time).cos() + 0.1 * sine(speed, time))
    expect reading.levels.loudness < 0.015
  }
}
