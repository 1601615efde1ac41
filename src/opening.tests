import ./flight { Model }

// Returns a digit for the holder of each of six 1 km sections. A drone is its base and its limit.
fn opening(drones: [(Int, Int?)]) -> Text {
  fence = Fence(List.filled(6, 1000), drones.map(drone => drone.0))
  model = Model { speed_kmh: 60, range: 60_000, recharge_seconds: 0 }
  profiles = drones.map(((base, limit)) => Profile { model, base, max_stretch: limit })
  reaches = List.filled(drones.size, Span { from: 0, to: fence.length() })
  holders(fence, profiles, reaches).map(holder => "{holder}").join("")
}

test "a tie goes to the first drone, and then to the section nearer the start" {
  expect opening([(3000, 1000), (3000, none)]) == "110111"
  expect opening([(3000, none), (3000, 1000)]) == "000000"
}

test "a section that fits nobody's limit is still somebody's" {
  expect opening([(0, 1)]) == "000000"
  expect opening([(0, 2000), (0, 2000)]) == "001111"
  expect opening([(6000, 2000), (6000, 2000)]) == "111100"
  expect opening([(0, 2000), (6000, 2500)]) == "000111"
}

test "drones whose limits fit no section share the fence by their bases" {
  expect opening([(6000, 1), (3000, 1), (0, 1)]) == "211100"
}
