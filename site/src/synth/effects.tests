// How much of a sine gets through a filter whose cutoff is 0.01.
fn passed(band: Band, frequency: F64, resonance: F64 = 0.0) -> F64 {
  var filter = Filter(), peak = 0.0
  for at in 0..8000 {
    output = filter.next((2.0 * pi * frequency * F64(at)).sin(), band, 0.01, resonance)
    if at > 4000 { peak = max(peak, output) }
  }

  peak.round_to(1)
}

test "a filter keeps its own band" {
  expect [0.001, 0.01, 0.1].map(it => passed(:low, it)) == [1.0, 0.5, 0.0]
  expect [0.001, 0.01, 0.1].map(it => passed(:middle, it)) == [0.1, 0.5, 0.1]
  expect [0.001, 0.01, 0.1].map(it => passed(:high, it)) == [0.0, 0.5, 1.0]
  expect passed(:low, 0.01, resonance: 1.0) == 16.7
}

test "an echo repeats a click, more quietly each time" {
  var echo = Echo(3.0)
  heard = List.filled_by(10, at => echo.next(if at == 0 { 1.0 } else { 0.0 }, 3.0, 0.5))
  expect heard == [0.0, 0.0, 0.0, 1.0, 0.0, 0.0, 0.5, 0.0, 0.0, 0.25]
}

test "a folder turns a peak back on itself, and leaves silence alone" {
  expect fold(1.0, 0.2) < fold(0.5, 0.2)
  expect fold(0.0, 1.0) == 0.0
}
