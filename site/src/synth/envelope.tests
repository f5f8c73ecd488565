const contour = Contour { attack: 128.0, decay: 1000.0, sustain: 0.25, release: 3000.0 }

fn level_after(edit envelope: Envelope, gate: F64, samples: Int) -> F64 {
  for _ in 0..samples { _ = envelope.next(gate, contour) }
  envelope.level
}

test "an envelope rises, settles while the gate is high, and then fades to nothing" {
  var envelope = Envelope()
  expect level_after(edit envelope, 0.0, 10) == 0.0
  expect level_after(edit envelope, 1.0, 64) == 0.5
  expect level_after(edit envelope, 1.0, 64) == 1.0
  expect 0.255 < level_after(edit envelope, 1.0, 1000) < 0.26
  expect level_after(edit envelope, 1.0, 5000) == 0.25
  expect 0.002 < level_after(edit envelope, 0.0, 3000) < 0.003
  expect level_after(edit envelope, 0.0, 3000) == 0.0
}
