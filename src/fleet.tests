import ./briefing { Profile }
import ./fence { Fence }
import ./flight { Model }

// Drones of these speeds share a base on a fence of six sections, and the first starts with all.
fn fleet_of(speeds: [Int]) -> Fleet {
  fence = Fence(List.filled(6, 1000), [0, 6000])
  profiles = speeds.map(speed_kmh => {
    Profile(fence, "", Model { speed_kmh, range: 12_000, recharge_seconds: 0 }, 0)
  })

  Fleet(Frozen.of(Briefing(fence, profiles, 2)))
}

fn Fleet.holder_counts(self) -> List<Int> {
  List.filled_by(
    @section_count,
    section => Int(@drones.count(drone => drone.ledger.holds(section))),
  )
}

test "an exchange that's cut off before its last message leaves an overlap" {
  var fleet = fleet_of([60, 60])
  fleet.deliver_beacon(0, 1, 0, [0])
  fleet.deliver(0, 0, [0])
  fleet.deliver(0, 0, [])
  expect fleet.holder_counts() == [1, 1, 1, 2, 2, 2]

  fleet.deliver_beacon(1, 0, 600, [0])
  while not fleet.in_air.is_empty() { fleet.deliver(0, 600, [0]) }
  expect fleet.holder_counts() == [1, 1, 1, 1, 1, 1]
  expect fleet.drones[0].ledger.sections_of(0) == [0, 1, 2]
}

type Id = Int where 0 <= it <= 2
type Copies = Int where 0 <= it <= 2
type Move = beacon(Id, Id, Copies) | deliver(u8, Copies) | lose(u8)

test "three drones that all talk at once leave no section unassigned" (moves: List<Move>) {
  var fleet = fleet_of([30, 60, 90])
  for turn, move in moves {
    now = turn * 300
    waiting = fleet.in_air.size
    match move {
      :beacon(from, to, copies) => if from != to {
        fleet.deliver_beacon(from, to, now, List.filled(copies, 0))
      }
      :deliver(pick, copies) => if waiting > 0 {
        fleet.deliver(Int(pick) % waiting, now, List.filled(copies, 0))
      }
      :lose(pick) => if waiting > 0 { fleet.lose(Int(pick) % waiting) }
    }

    expect not fleet.holder_counts().has(0)
  }
}
