import random { Rng }
import ./fence { Fence }
import ./flight { Model }

const section_count = 12

// Three drones that can each reach the whole fence, and that never give up on each other.
fn draw_briefing(edit rng: Rng) -> Frozen<Briefing> {
  lengths = List.filled_by(section_count, _ => rng.between(1000, 8000))
  spacing = rng.between(5000, 30_000)
  fence = Fence(lengths, List.filled_by(lengths.sum() / spacing + 1, n => n * spacing))
  last_charger = fence.chargers[fence.chargers.size - 1]
  least_range = max(spacing, 2 * (fence.length() - last_charger))
  profiles = List.filled_by(3, _ => {
    model = Model {
      speed_kmh: rng.between(30, 120),
      range: rng.between(least_range, 2 * least_range),
      recharge_seconds: rng.below(2) * rng.between(0, 7200),
    }

    Profile(fence, "", model, fence.chargers[rng.below(fence.chargers.size)])
  })

  Frozen.of(Briefing(fence, profiles, 1_000_000))
}

// Drone 1 holds the sections from `first` up to `last`, between drones 0 and 2.
fn ledger_with(first: Int, last: Int) -> Ledger {
  Ledger(1, List.filled_by(section_count, n => if n < first {
    0
  } else if n <= last {
    1
  } else {
    2
  }))
}

// Plays out each action that begins before `time`. Nobody else is ever heard.
fn Patrol.run_until(edit self, time: Int) {
  while @busy_until < time { _ = @decide(@busy_until) }
}

// Books a meeting, which the neighbor puts off by `delay`, and returns whether the drone is still
// waiting at the boundary when that meeting ends.
fn Patrol.keeps_meeting(edit self, peer: Int, now: Int, delay: Int) -> Bool {
  side = @meeting_side(peer) else panic("it's a neighbor")
  meeting = (@next_free_time(peer, now) else panic("it's a neighbor")) + delay
  @note_bargaining(now)
  @contacts[peer].settle([meeting], now)
  @run_until(meeting + meeting_seconds)
  @aircraft.position == @stretch.end(side) and @stay is not none
}

test "a drone keeps a meeting that it books, wherever it is when the boundary moves" (seed: u32) {
  var rng = random.new(seed)
  for _ in 0..20 {
    briefing = draw_briefing(edit rng)
    first = rng.between(1, section_count - 2)
    last = rng.between(first, section_count - 2)
    var patrol = Patrol(briefing, ledger_with(first, last), Roll(3))
    now = rng.between(1, [100, 10_000, 100_000][rng.below(3)])
    patrol.run_until(now)

    (peer, ledger) = if rng.below(2) == 0 {
      (0, ledger_with(rng.between(1, last), last))
    } else {
      (2, ledger_with(first, rng.between(first, section_count - 2)))
    }

    patrol.follow(briefing, ledger, Roll(3))
    expect patrol.keeps_meeting(peer, now, rng.below(2) * rng.between(0, 20_000))
  }
}

test "a drone that's early for a meeting isn't held up by a second wait at its other end" {
  // Its lap takes two minutes, so it has time for more after it breaks off a wait for drone 0.
  fence = Fence(List.filled(section_count, 1000), [0])
  model = Model { speed_kmh: 60, range: 1_000_000, recharge_seconds: 0 }
  briefing = Frozen.of(Briefing(fence, List.filled(3, Profile(fence, "", model, 0)), 1_000_000))
  var patrol = Patrol(briefing, ledger_with(5, 5), Roll(3))
  patrol.run_until(1)
  expect patrol.keeps_meeting(2, 1, delay: each(0..20) * 60)
}
