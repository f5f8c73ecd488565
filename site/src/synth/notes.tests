test "a tap that's over before the synthesizer looks still plays a note" {
  var keys = Keys(Playing {})
  tap = Playing { note: 12, is_down: false, strikes: 1 }
  gates = List.filled_by(100, _ => keys.next(tap, 0.001, 1000.0))
  expect gates.count(it => it == 1.0) == 29 and gates[99] == 0.0
  expect keys.pitch == 0.5
}

test "a second key dips the gate, and the pitch glides to it" {
  var keys = Keys(Playing { is_down: true })
  second = Playing { note: 24, is_down: true, strikes: 1 }
  expect List.filled_by(3, _ => keys.next(second, 0.1, 1000.0)) == [0.0, 1.0, 1.0]
  expect 0.1 < keys.pitch < 0.2
}

test "a sequencer at 120 beats a minute goes round its eight steps in two seconds" {
  var sequencer = Sequencer(), steps = List<Int>(), gates = List<F64>()
  for _ in 0..32 {
    gates.push(sequencer.next(120.0, 0.75, 16.0))
    steps.push(sequencer.step)
  }

  expect gates[3..11] == [1.0, 1.0, 1.0, 0.0, 1.0, 1.0, 1.0, 0.0]
  expect steps[3] == 1 and steps[30] == 7 and steps[31] == 0
}
