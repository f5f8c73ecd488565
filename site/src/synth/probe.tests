import ./helpers { reading_of, sine }

test "a tone's picture is the tone, and stands still whenever it's taken" {
  reading = reading_of(each(0.2, 0.2013, 0.3071), time => 0.5 * sine(200.0, time))
  expect reading.is_sound and reading.levels.loudness.is_near(1.0, 0.001)
  for at, height in reading.trace {
    expect height.is_near(0.5 * sine(200.0, F64(at) / 6000.0), 0.025)
  }
}

test "a very high tone is magnified" {
  reading = reading_of(0.2, time => sine(3000.0, time))
  expect reading.trace[..8].count(height => height > 0.01) is 3 | 4
  expect reading.trace[1].is_near(reading.trace[9], 1e-6)
    and reading.trace[1].is_near(-reading.trace[5], 1e-6)
}

test "a slow signal's trace has the newest value first" {
  reading = reading_of(1.0, time => time)
  expect not reading.is_sound
  expect reading.trace[0].is_near(1.0, 0.01) and reading.trace[80].is_near(0.5, 0.01)
}
