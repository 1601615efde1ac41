import random { Rng }
import ./briefing { Profile }
import ./fence { Fence }
import ./flight { Model }
import ./meeting { first_time_for }
import ./schedule { Period, Schedule, all_day }

const section_count = 12

// Drone 1 patrols between drones 0 and 2 until `now`. Then its boundary with `peer` moves, and they
// book a meeting, which the peer puts off by `delay`.
data Booking {
  daylight: Period = all_day,
  groundings: List<Period> = [],
  fence: Fence,
  drones: List<Profile>,
  before: (Int, Int),  // Its first and last sections.
  after: (Int, Int),
  peer: Int,
  now: Int,
  delay: Int = 0,
}

fn draw_booking(edit rng: Rng, has_stops: Bool) -> Booking {
  (daylight, groundings) = if has_stops { draw_stops(edit rng) } else { (all_day, List<Period>()) }
  lengths = List.filled_by(section_count, _ => rng.between(1000, 8000))
  spacing = rng.between(5000, 30_000)
  fence = Fence(lengths, List.filled_by(lengths.sum() / spacing + 1, n => n * spacing))
  drones = List.filled_by(3, _ => draw_drone(edit rng, fence, spacing))
  first = rng.between(1, section_count - 2)
  last = rng.between(first, section_count - 2)
  now = rng.between(1, [100, 10_000, 100_000][rng.below(3)])
  (peer, after) = if rng.below(2) == 0 {
    (0, (rng.between(1, last), last))
  } else {
    (2, (first, rng.between(first, section_count - 2)))
  }

  delay = rng.below(2) * rng.between(0, 20_000)
  Booking { daylight, groundings, fence, drones, before: (first, last), after, peer, now, delay }
}

// Returns a drone that can reach the whole fence, whose chargers are `spacing` apart.
fn draw_drone(edit rng: Rng, fence: Fence, spacing: Int) -> Profile {
  last_charger = fence.chargers[fence.chargers.size - 1]
  least_range = max(spacing, 2 * (fence.length() - last_charger))
  model = Model {
    speed_kmh: rng.between(30, 120),
    range: rng.between(least_range, 2 * least_range),
    recharge_seconds: rng.below(2) * rng.between(0, 7200),
  }

  Profile { model, base: fence.chargers[rng.below(fence.chargers.size)] }
}

// Returns daylight and groundings. No trip takes over two hours, so these days keep the whole fence
// within reach.
fn draw_stops(edit rng: Rng) -> (Period, List<Period>) {
  daylight = Period { from: 0, to: rng.between(7300, 86_400) }
  groundings = List.filled_by(rng.between(0, 20), _ => {
    from = rng.between(0, 130_000)
    Period { from, to: from + rng.between(0, [600, 20_000][rng.below(2)]) }
  })

  (if rng.below(4) == 0 { all_day } else { daylight }, groundings)
}

// Drone 1 holds the sections from `first` up to `last`, between drones 0 and 2.
fn ledger_with(first: Int, last: Int) -> Ledger {
  Ledger(1, List.filled_by(section_count, n => if n < first {
    0
  } else if n <= last {
    1
  } else {
    2
  }))
}

// Plays out each action that begins before `time`. Nobody else is ever heard.
fn Patrol.run_until(edit self, time: Int) {
  while @busy_until < time { _ = @decide(@busy_until) }
}

// Books a meeting, which the neighbor puts off by `delay`, and returns whether the drone is still
// waiting at the boundary when that meeting ends.
fn Patrol.keeps_meeting(edit self, peer: Int, now: Int, delay: Int) -> Bool {
  side = @assignment.meeting_side(peer) else panic("it's a neighbor")
  offer = @next_return(peer, now) else panic("it's a neighbor")
  meeting = first_time_for(offer, Forecast { ..offer, time: offer.time + delay }, now)
    else panic("the days have room for a meeting")
  @note_bargaining(now)
  @contacts[peer].settle([meeting], now)
  @run_until(meeting + meeting_seconds)
  @aircraft.position == @assignment.stretch.end(side) and @stay is not none
}

fn Booking.is_kept(self) -> Bool {
  schedule = Schedule(@daylight, @groundings)
  briefing = Frozen.of(Briefing(@fence, @drones, miss_limit: 1_000_000, schedule: schedule))
  var patrol = Patrol(briefing, ledger_with(@before.0, @before.1), Roll(3))
  patrol.run_until(@now)
  patrol.follow(briefing, ledger_with(@after.0, @after.1), Roll(3))
  patrol.keeps_meeting(@peer, @now, @delay)
}

fn check_meetings_are_kept(seed: Int) {
  var rng = random.new(seed)
  for round in 0..60 {
    expect draw_booking(edit rng, has_stops: round >= 20).is_kept()
  }
}

test "a drone keeps a meeting that it books, wherever it is when the boundary moves" (seed: u32) {
  check_meetings_are_kept(seed)
}

test "a meeting leaves time to charge for a drone that comes early and is caught by a stop" {
  check_meetings_are_kept(each(2, 15, 240, 256))
}

test "a drone leaves for a meeting even if a whole lap wouldn't fit before the next stop" {
  check_meetings_are_kept(3_155_654_711)
}

test "a drone doesn't linger after a bargain until a stop keeps it from the meeting" {
  check_meetings_are_kept(3_271_843_392)
}

test "a drone that's early for a meeting isn't held up by a second wait at its other end" {
  // Its lap takes two minutes, so it has time for more after it breaks off a wait for drone 0.
  fence = Fence(List.filled(section_count, 1000), [0])
  model = Model { speed_kmh: 60, range: 1_000_000, recharge_seconds: 0 }
  briefing = Frozen.of(Briefing(fence, List.filled(3, Profile { model, base: 0 }), 1_000_000))
  var patrol = Patrol(briefing, ledger_with(5, 5), Roll(3))
  patrol.run_until(1)
  expect patrol.keeps_meeting(2, 1, delay: each(0..20) * 60)
}

test "a drone that a stop has kept from a meeting doesn't count it as missed" {
  fence = Fence(List.filled(section_count, 1000), [0])
  model = Model { speed_kmh: 60, range: 1_000_000, recharge_seconds: 0 }
  is_grounded = each(false, true)
  schedule = Schedule(groundings: [Period { from: 0, to: if is_grounded { 5000 } else { 0 } }])
  briefing = Frozen.of(Briefing(fence, List.filled(3, Profile { model, base: 0 }), 2, schedule))
  var patrol = Patrol(briefing, ledger_with(0, 5), Roll(3))
  patrol.contacts[2].settle([400], 0)
  patrol.route = Route(patrol.assignment.stretch, :right, here: 0, now: 1)
  while patrol.contacts[2].meeting is not none { _ = patrol.decide(patrol.busy_until) }
  expect patrol.contacts[2].misses == if is_grounded { 0 } else { 1 }
}
