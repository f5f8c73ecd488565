fn level(from: F64, to: F64) -> Curve {
  third = (to - from) / 3.0
  Curve {
    start: Point { x: from, y: 100.0 },
    leaving: Point { x: from + third, y: 100.0 },
    arriving: Point { x: to - third, y: 100.0 },
    end: Point { x: to, y: 100.0 },
  }
}

test "a signal is drawn across the cord, with high above and low below" {
  trace = [0.0, 1.0, -0.5, 4.0]
  expect waveform(level(0.0, 300.0).ribs(400)[100..104], trace)
    == "1500,1000 1515,840 1530,1080 1545,720 "
  expect waveform(level(300.0, 0.0).ribs(400)[100..102], trace) == "1500,1000 1485,840 "
}

test "a waveform runs from jack to jack, wherever they are" (x: i16, y: i16) {
  (start, end) = (Point { x: 0.0, y: 0.0 }, Point { x: F64(x), y: F64(y) })
  ribs = Curve.hanging(start, end).ribs(400)
  expect 2 <= ribs.size <= 400
  expect waveform(ribs[..1], [1.0]) == "0,0 "
  expect ribs[ribs.size - 1].rest.distance_to(end) < 3.0
}
