import random { Rng }
import ./briefing { Profile }
import ./fence { Fence }
import ./flight { Model }
import ./meeting { first_time_for }
import ./schedule { Period, Schedule, all_day }

const section_count = 12

// Drone 1 patrols between drones 0 and 2 until `now`. Then its boundary with `peer` moves, and they
// book a meeting, which the peer puts off by `delay`.
data Booking {
  daylight: Period = all_day,
  groundings: List<Period> = [],
  fence: Fence,
  drones: List<Profile>,
  before: (Int, Int),  // Its first and last sections.
  after: (Int, Int),
  peer: Int,
  now: Int,
  delay: Int = 0,
}

fn draw_booking(edit rng: Rng, has_stops: Bool) -> Booking {
  (daylight, groundings) = if has_stops { draw_stops(edit rng) } else { (all_day, List<Period>()) }
  lengths = List.filled_by(section_count, _ => rng.between(1000, 8000))
  spacing = rng.between(5000, 30_000)
  fence = Fence(lengths, List.filled_by(lengths.sum() / spacing + 1, n => n * spacing))
  drones = List.filled_by(3, _ => draw_drone(edit rng, fence, spacing))
  first = rng.between(1, section_count - 2)
  last = rng.between(first, section_count - 2)
  now = rng.between(1, [100, 10_000, 100_000][rng.below(3)])
  (peer, after) = if rng.below(2) == 0 {
    (0, (rng.between(1, last), last))
  } else {
    (2, (first, rng.between(first, section_count - 2)))
  }

  delay = rng.below(2) * rng.between(0, 20_000)
  Booking { daylight, groundings, fence, drones, before: (first, last), after, peer, now, delay }
}

// Returns a drone that can reach the whole fence, whose chargers are `spacing` apart.
fn draw_drone(edit rng: Rng, fence: Fence, spacing: Int) -> Profile {
  last_charger = fence.chargers[fence.chargers.size - 1]
  least_range = max(spacing, 2 * (fence.length() - last_charger))
  model = Model {
    speed_kmh: rng.between(30, 120),
    range: rng.between(least_range, 2 * least_range),
    recharge_seconds: rng.below(2) * rng.between(0, 7200),
  }

  Profile { model, base: fence.chargers[rng.below(fence.chargers.size)] }
}

// Returns daylight and groundings. No trip takes over two hours, so these days keep the whole fence
// within reach.
fn draw_stops(edit rng: Rng) -> (Period, List<Period>) {
  daylight = Period { from: 0, to: rng.between(7300, 86_400) }
  groundings = List.filled_by(rng.between(0, 20), _ => {
    from = rng.between(0, 130_000)
    Period { from, to: from + rng.between(0, [600, 20_000][rng.below(2)]) }
  })

  (if rng.below(4) == 0 { all_day } else { daylight }, groundings)
}

// Drone 1 holds the sections from `first` up to `last`, between drones 0 and 2.
fn ledger_with(first: Int, last: Int) -> Ledger {
  Ledger(1, List.filled_by(section_count, n => if n < first {
    0
  } else if n <= last {
    1
  } else {
    2
  }))
}

// Plays out each action that begins before `time`. Nobody else is ever heard.
fn Patrol.run_until(edit self, time: Int) {
  while @action_ends_at < time { _ = @decide(@action_ends_at) }
}

// Books a meeting, which the neighbor puts off by `delay`, and returns whether the drone is still
// waiting at the boundary when that meeting ends.
fn Patrol.keeps_meeting(edit self, peer: Int, now: Int, delay: Int) -> Bool {
  side = @assignment.meeting_side(peer) else panic("it's a neighbor")
  offer = @next_return(peer, now) else panic("it's a neighbor")
  meeting = first_time_for(offer, Forecast { ..offer, time: offer.time + delay }, now)
    else panic("the days have room for a meeting")
  @note_bargaining(now)
  @contacts[peer].settle([meeting], now)
  @run_until(meeting + meeting_seconds)
  @aircraft.position == @assignment.stretch.end(side) and @stay is not none
}

fn Booking.is_kept(self) -> Bool {
  schedule = Schedule(@daylight, @groundings)
  briefing = Frozen.of(Briefing(@fence, @drones, miss_limit: 1_000_000, schedule: schedule))
  var patrol = Patrol(briefing, ledger_with(@before.0, @before.1), Roll(3))
  patrol.run_until(@now)
  patrol.follow(briefing, ledger_with(@after.0, @after.1), Roll(3))
  patrol.keeps_meeting(@peer, @now, @delay)
}

fn check_meetings_are_kept(seed: Int) {
  var rng = random.new(seed)
  for round in 0..60 {
    expect draw_booking(edit rng, has_stops: round >= 20).is_kept()
  }
}

test "a drone keeps a meeting that it books, wherever it is when the boundary moves" (seed: u32) {
  check_meetings_are_kept(seed)
}

fn profile_of(speed_kmh: Int, range: Int, recharge_seconds: Int, base: Int) -> Profile {
  Profile { model: Model { speed_kmh, range, recharge_seconds }, base }
}

// A change to `draw_booking` gives these seeds other bookings, and nothing would show it. So a
// booking that has found a bug is written out in a test of its own, like the four after this one.
test "a drone keeps every booking of the seeds that have found bugs" {
  check_meetings_are_kept(each(2, 15, 240, 256, 3_155_654_711, 3_271_843_392))
}

test "a meeting leaves time to come back for a drone that's early and is caught by a stop" {
  booking = Booking {
    daylight: Period { from: 0, to: 10_239 },
    fence: Fence(
      [7379, 6289, 4569, 7394, 3026, 4397, 2847, 5520, 6965, 2584, 6954, 1043],
      chargers: [0, 22_140, 44_280],
    ),
    drones: [
      profile_of(speed_kmh: 68, range: 46_279, recharge_seconds: 0, base: 22_140),
      profile_of(speed_kmh: 60, range: 31_655, recharge_seconds: 1327, base: 44_280),
      profile_of(speed_kmh: 99, range: 46_776, recharge_seconds: 1381, base: 44_280),
    ],
    before: (10, 10),
    after: (10, 10),
    peer: 2,
    now: 83,
    delay: 17_889,
  }

  expect booking.is_kept()
}

test "a meeting leaves time to charge for a drone that comes early and is caught by a stop" {
  booking = Booking {
    groundings: [Period { from: 27_141, to: 27_321 }],
    fence: Fence(
      [3951, 4867, 6216, 3983, 1530, 6917, 2002, 2489, 7004, 6000, 4389, 6264],
      chargers: [0, 9573, 19_146, 28_719, 38_292, 47_865],
    ),
    drones: [
      profile_of(speed_kmh: 62, range: 22_711, recharge_seconds: 2952, base: 9573),
      profile_of(speed_kmh: 102, range: 15_963, recharge_seconds: 4064, base: 38_292),
      profile_of(speed_kmh: 55, range: 20_627, recharge_seconds: 3806, base: 19_146),
    ],
    before: (8, 8),
    after: (8, 9),
    peer: 2,
    now: 11_334,
  }

  expect booking.is_kept()
}

test "a drone leaves for a meeting even if a whole lap wouldn't fit before the next stop" {
  booking = Booking {
    daylight: Period { from: 0, to: 26_886 },
    groundings: [
      Period { from: 20_334, to: 29_680 },
      Period { from: 80_320, to: 93_025 },
      Period { from: 93_988, to: 113_745 },
    ],
    fence: Fence(
      [4833, 1968, 4415, 6356, 2119, 1162, 1746, 4786, 6625, 7256, 5731, 5402],
      chargers: [0, 25_407, 50_814],
    ),
    drones: [
      profile_of(speed_kmh: 42, range: 32_999, recharge_seconds: 3858, base: 25_407),
      profile_of(speed_kmh: 100, range: 49_220, recharge_seconds: 6143, base: 0),
      profile_of(speed_kmh: 35, range: 44_569, recharge_seconds: 0, base: 50_814),
    ],
    before: (1, 6),
    after: (1, 3),
    peer: 2,
    now: 17_540,
  }

  expect booking.is_kept()
}

test "a drone doesn't linger after a bargain until a stop keeps it from the meeting" {
  booking = Booking {
    daylight: Period { from: 0, to: 48_788 },
    groundings: [Period { from: 15_412, to: 15_525 }, Period { from: 18_289, to: 18_669 }],
    fence: Fence(
      [2019, 5145, 2416, 7551, 1702, 3673, 5578, 7056, 6892, 5743, 7353, 5056],
      chargers: [0, 19_113, 38_226, 57_339],
    ),
    drones: [
      profile_of(speed_kmh: 69, range: 34_921, recharge_seconds: 0, base: 19_113),
      profile_of(speed_kmh: 31, range: 30_976, recharge_seconds: 0, base: 57_339),
      profile_of(speed_kmh: 97, range: 35_142, recharge_seconds: 0, base: 0),
    ],
    before: (4, 7),
    after: (1, 7),
    peer: 0,
    now: 16_270,
  }

  expect booking.is_kept()
}

test "a drone that's early for a meeting isn't held up by a second wait at its other end" {
  // Its lap takes two minutes, so it has time for more after it breaks off a wait for drone 0.
  fence = Fence(List.filled(section_count, 1000), [0])
  model = Model { speed_kmh: 60, range: 1_000_000, recharge_seconds: 0 }
  briefing = Frozen.of(Briefing(fence, List.filled(3, Profile { model, base: 0 }), 1_000_000))
  var patrol = Patrol(briefing, ledger_with(5, 5), Roll(3))
  patrol.run_until(1)
  expect patrol.keeps_meeting(2, 1, delay: each(0..20) * 60)
}

test "a drone that a stop has kept from a meeting doesn't count it as missed" {
  fence = Fence(List.filled(section_count, 1000), [0])
  model = Model { speed_kmh: 60, range: 1_000_000, recharge_seconds: 0 }
  is_grounded = each(false, true)
  schedule = Schedule(groundings: [Period { from: 0, to: if is_grounded { 5000 } else { 0 } }])
  briefing = Frozen.of(Briefing(fence, List.filled(3, Profile { model, base: 0 }), 2, schedule))
  var patrol = Patrol(briefing, ledger_with(0, 5), Roll(3))
  patrol.contacts[2].settle([400], 0)
  patrol.route = Route(patrol.assignment.stretch, :right, here: 0, now: 1)
  while patrol.contacts[2].meeting is not none { _ = patrol.decide(patrol.action_ends_at) }
  expect patrol.contacts[2].misses == if is_grounded { 0 } else { 1 }
}
