test "every notch of every knob can be reached and read back" {
  for knob in Knob.all {
    expect knob.low <= knob.usual <= knob.high
    for notch in 0..=knob.last_notch() {
      expect knob.notch_of(knob.value_at(F64(notch) / F64(knob.last_notch()))) == notch
    }
  }
}

test "a knob stops at its ends" {
  expect Knob.tune.value_at(-3.0) == -36.0
  expect Knob.cutoff.value_at(7.0) == 16000.0
}

test "half way round is the middle of a plain knob, and the middle ratio of a time" {
  expect Knob.tempo.value_at(0.5) == 140.0
  expect Knob.decay.value_at(0.5).is_near(0.2, 1e-9)
}

test "values are written with their units" {
  expect Knob.tune.describe(7.0) == "+7 st"
  expect Knob.fine.describe(-12.0) == "-12 ct"
  expect Knob.cutoff.describe(2400.0) == "2.4 kHz"
  expect Knob.cutoff.describe(799.6) == "800 Hz"
  expect Knob.speed.describe(0.25) == "0.25 Hz"
  expect Knob.attack.describe(0.02) == "20 ms"
  expect Knob.release.describe(1.5) == "1.5 s"
}
