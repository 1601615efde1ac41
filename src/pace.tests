// It flies ten metres a second.
fn pace_on(lengths: [Int], chargers: [Int], range: Int = 10_000) -> Pace {
  Pace(Frozen.of(Fence(lengths, chargers)), Model { speed_kmh: 36, range, recharge_seconds: 0 })
}

test "each leg of a flight is rounded up to a second" {
  pace = pace_on([11, 11, 11, 11], [0])
  expect pace.seconds(0, 44) == 8 and pace.seconds(34, 1) == 6 and pace.seconds(12, 21) == 1
  expect pace.seconds(11, 11) == 0
}

test "reach stops at a trip that's longer than the day, or than the battery" {
  lengths = List.filled(10, 100)
  pace = pace_on(lengths, [100, 300, 700])
  expect pace.reach(300, 19) == Span { from: 300, to: 300 }
  expect pace.reach(300, 39) == Span { from: 0, to: 400 }
  expect pace.reach(300, 40) == Span { from: 0, to: 900 }
  expect pace_on(lengths, [100, 300, 700], 200).reach(300, 40) == Span { from: 0, to: 400 }
}

test "a trip that only its rounded legs make too long is out of reach" {
  expect pace_on([11, 11], [0]).reach(0, 7).to == 11
}
