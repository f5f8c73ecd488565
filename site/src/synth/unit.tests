import ../patch/kinds { Input, Output }
import ../patch/knobs { Knob }
import ../patch/patch { Place }
import ./panel { Wire, slot_count }

// Runs one module for a second, with a steady `level` in one of its inputs.
fn run_with(
  kind: Kind,
  knobs: [(Knob, F64)],
  input: Input,
  level: F64,
  output: Output = :out,
) -> List<F64> {
  module = Module { kind, number: 1, place: Place { x: 0, y: 0 }, turned: Map.of(knobs, it => it) }
  var unit = Unit(1, module, Playing {}), signals = List.filled(slot_count, 0.0)
  unit.panel.follow(module, [Wire { input, slot: 0 }])
  signals[0] = level
  List.filled_by(48_000, _ => {
    unit.run(edit signals, Playing {})
    signals[slot_of(Outlet { module: 1, output })]
  })
}

fn cycles(samples: [F64]) -> Int {
  var count = 0
  for at in 1..samples.size {
    if samples[at - 1] > 0.0 and samples[at] <= 0.0 { count += 1 }
  }

  count
}

test "Wobble bends a tone by three octaves at full, and nine semitones at half" {
  expect cycles(run_with(:oscillator, [(:wobble, 100.0)], :wobble, 1.0)) == 2093
  expect cycles(run_with(:oscillator, [(:wobble, 50.0)], :wobble, 1.0)) == 440
  expect cycles(run_with(:oscillator, [(:wobble, 0.0), (:fine, 50.0)], :wobble, 1.0)) == 269
}

test "a signal hurries or slows a slow wave" {
  expect cycles(run_with(:slow_wave, [], :speed, 0.5)) == 8
  expect cycles(run_with(:slow_wave, [], :speed, -0.5)) == 2
}

test "an echo blends the direct sound with one that's late by its Time" {
  heard = run_with(:echo, [(:time, 0.25), (:repeats, 50.0), (:blend, 25.0)], :sound, 1.0)
  expect [heard[11_999], heard[12_000], heard[24_000]] == [0.75, 1.0, 1.125]
}

test "a sequencer adds each step to the pitch that it's given" {
  pitches = run_with(:sequencer, [], :pitch, 0.5, output: :pitch)
  expect [6000, 18_000, 42_000].map(at => pitches[at] * 24.0) == [12.0, 15.0, 24.0]
}

test "an envelope's knobs are in seconds" {
  levels = run_with(:envelope, [(:attack, 0.5), (:decay, 0.1), (:sustain, 25.0)], :gate, 1.0)
  expect levels[12_000].is_near(0.5, 0.001) and levels[36_000] == 0.25
}

test "Sweep moves a filter's cutoff by up to six octaves" {
  module = Module {
    kind: :filter,
    number: 1,
    place: Place { x: 0, y: 0 },
    turned: Map.of([Knob.sweep], it => (it, 50.0)),
  }

  var swept = Panel(module)
  swept.follow(module, [Wire { input: :sweep, slot: 0 }])
  swept.receive([-1.0])
  expect cutoff(swept) == 100.0
}
