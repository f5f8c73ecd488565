// The wave's height at an eighth of a cycle, then three, five and seven eighths.
fn outline(shape: Shape) -> List<F64> {
  var wave = Wave(0), heights = List<F64>()
  for sample in 1..=64 {
    height = wave.next(shape, 1.0 / 64.0)
    if sample % 16 == 8 { heights.push(height.round_to(2)) }
  }

  heights
}

expect outline(:sine) == [0.71, 0.71, -0.71, -0.71]
expect outline(:triangle) == [-0.5, 0.5, 0.5, -0.5]
expect outline(:saw) == [-0.75, -0.25, 0.25, 0.75]
expect outline(:square) == [1.0, 1.0, -1.0, -1.0]

test "noise fills its range evenly" {
  var noise = Noise(each(0, 23))
  samples = List.filled_by(10_000, _ => noise.next())
  expect samples.all(it => it.abs() <= 1.0)
  expect 2300 < samples.count(it => it > 0.5) < 2700
  expect 2300 < samples.count(it => it < -0.5) < 2700
}
