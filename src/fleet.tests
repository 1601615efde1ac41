import ./briefing { Profile }
import ./exchanges { exchange, exchange_checking }
import ./fence { Fence }
import ./flight { Model }

// Drones of these speeds share a base on a fence of six sections, and the first starts with all.
fn fleet_of(speeds: [Int]) -> Fleet {
  fence = Fence(List.filled(6, 1000), [0, 6000])
  profiles = speeds.map(speed_kmh => {
    Profile { model: Model { speed_kmh, range: 12_000, recharge_seconds: 0 }, base: 0 }
  })

  Fleet(Frozen.of(Briefing(fence, profiles, 2)))
}

fn Fleet.holder_counts(self) -> List<Int> {
  List.filled_by(
    @section_count,
    section => Int(@drones.count(drone => drone.ledger.holds(section))),
  )
}

test "an exchange that's cut off before its last message leaves an overlap" {
  var fleet = fleet_of([60, 60])
  fleet.deliver_beacon(0, 1, 0, [0])
  fleet.deliver(0, 0, [0])
  fleet.deliver(0, 0, [])
  expect fleet.holder_counts() == [1, 1, 1, 2, 2, 2]

  exchange(edit fleet, starter: 0, peer: 1, now: 600)
  expect fleet.holder_counts() == [1, 1, 1, 1, 1, 1]
  expect fleet.drones[0].ledger.sections_of(0) == [0, 1, 2]
}

type Id = Int where 0 <= it <= 2
type Copies = Int where 0 <= it <= 2
type Move = beacon(Id, Id, Copies) | deliver(u8, Copies) | lose(u8)

fn Fleet.play(edit self, move: Move, now: Int) {
  waiting = @in_air.size
  match move {
    :beacon(from, to, copies) => if from != to {
      @deliver_beacon(from, to, now, List.filled(copies, 0))
    }
    :deliver(pick, copies) => if waiting > 0 {
      @deliver(Int(pick) % waiting, now, List.filled(copies, 0))
    }
    :lose(pick) => if waiting > 0 { @lose(Int(pick) % waiting) }
  }
}

test "three drones that all talk at once leave no section unassigned" (moves: List<Move>) {
  var fleet = fleet_of([30, 60, 90])
  for turn, move in moves {
    fleet.play(move, turn * 300)
    expect not fleet.holder_counts().has(0)
  }
}

type Km = Int where 1 <= it <= 6
type Speed = Int where 30 <= it <= 120

data Worn { base_km: Km, limit_km: Km, speed_kmh: Speed = 60 }

fn worn_fleet(drones: [Worn]) -> Fleet {
  fence = Fence(List.filled(6, 1000), drones.map(drone => drone.base_km * 1000))
  profiles = drones.map(drone => {
    model = Model { speed_kmh: drone.speed_kmh, range: 12_000, recharge_seconds: 0 }
    Profile { model, base: drone.base_km * 1000, max_stretch: drone.limit_km * 1000 }
  })

  Fleet(Frozen.of(Briefing(fence, profiles, 2)))
}

fn Fleet.stretch_km(self, id: Int) -> Int {
  stretch = @drones[id].patrol.assignment.stretch
  (stretch.to - stretch.from) / 1000
}

test "a drone at its limit lets go before it takes, whichever drone starts the exchange" {
  var fleet = worn_fleet([Worn { base_km: 3, limit_km: 2 }, Worn { base_km: 6, limit_km: 6 }])
  expect fleet.drones[0].ledger.sections_of(0) == [2, 3]

  starter = each(0, 1)
  _ = exchange_checking(edit fleet, starter, peer: 1 - starter, now: 0, check: partway => {
    expect partway.stretch_km(0) <= 2
  })

  expect fleet.drones[0].ledger.sections_of(0) == [0, 1]
  expect fleet.holder_counts() == [1, 1, 1, 1, 1, 1]
}

test "three drones that all talk at once go no further past their limits, and fall quiet" (
  drones: [Worn; 3],
  moves: List<Move>,
) {
  var fleet = worn_fleet(drones)
  clear_air = List.filled(100 + 10 * moves.size, Move.deliver(0, 1))
  for turn, move in moves + clear_air {
    allowed = List.filled_by(3, id => max(fleet.stretch_km(id), drones[id].limit_km))
    fleet.play(move, turn * 300)
    for id, km in allowed { expect fleet.stretch_km(id) <= km }
  }

  expect fleet.in_air.is_empty()
}
