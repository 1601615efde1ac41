import random
import ./builders { flyer, grounded, km, sections_of, station_of, thousandths }
import ./drone { Stage }
import ./recovery { check_waits_within }
import ./station { Damage, Daylight, DroneEntry, Grounding, Outage, RadioEntry }

fn World.section_counts(self) -> List<Int> {
  @fleet.drones.map(drone => drone.ledger.sections_of(drone.ledger.owner).size)
}

fn World.longest_waits(self) -> List<Int> {
  @coverage.map(coverage => coverage.longest_unchecked(seconds(@station.hours)))
}

fn World.misses_seen_by(self, id: Int) -> List<Miss> {
  @timeline.entries.flat_map(entry => entry.events).filter_map(event => {
    if event.drone == id and event.happening is :noticed(miss) { miss } else { none }
  })
}

// Returns the minutes at which the chart shows that a drone was missed.
fn World.minutes_of_misses(self) -> List<Int> {
  @timeline.entries
    .filter(entry => entry.events.any(event => event.happening is :noticed(_)))
    .map(entry => entry.time / 60)
}

// --- The radio ---

test "drones that can't hear each other end up both flying the whole fence" {
  var station = station_of([flyer(base_km: 30), flyer(base_km: 30, speed_kmh: 61)])
  station.radio.loss_percent = 100
  expect run(station, 1).section_counts() == [12, 12]
}

test "drones don't hear each other until they're close" {
  // They're 10 km apart at launch, and can't close to 1 km in the first 4 minutes.
  var station = station_of([flyer(base_km: 0), flyer(base_km: 10)])
  station.hours = 0.07
  expect run(station, 1).section_counts() == [1, 11]
  station.radio.range_km = 10
  expect run(station, 1).section_counts() == [6, 6]
}

test "each stage of an exchange is repeated and delayed, and stays in the air until it's due" {
  var station = station_of([flyer(base_km: 0), flyer(base_km: 60)])
  station.radio = RadioEntry { range_km: 60, repeat_percent: 100, max_delay_seconds: 30 }
  var world = World(station, 1), late_stages = Set<Stage>()
  for now in 0..300 {
    not_due = world.fleet.in_air.filter(packet => packet.arrives > now)
    world.tick(now)

    var sent = copy world.fleet.in_air
    for packet in not_due {
      _ = sent.remove(sent.find(packet) else panic("a message arrived early, at {now}"))
    }

    expect Stage.all.all(stage => sent.count(packet => packet.message.stage == stage) % 2 == 0)
    for packet in sent {
      expect now < packet.arrives <= now + 30
      if packet.arrives > now + 15 { late_stages.add(packet.message.stage) }
    }
  }

  expect late_stages.size == 3
}

// --- Bargains and meetings ---

test "two drones that launch together split the fence" {
  station = station_of([flyer(base_km: 30), flyer(base_km: 30, speed_kmh: 61)])
  expect run(station, 1).section_counts() == [6, 6]
}

test "neighbors keep meeting until their stretches suit their speeds" {
  var station = station_of([
    flyer(base_km: 0, speed_kmh: 30),
    flyer(base_km: 50, speed_kmh: 120),
    flyer(base_km: 60, speed_kmh: 30),
  ])
  for edit drone in station.drones { drone.recharge_minutes = 0 }
  station.radio.range_km = 0
  expect run(station, 1).section_counts() == [2, 8, 2]
}

test "a drone flies extra laps while it waits for a slow neighbor" {
  // The slow drone can't be relieved of the last 30 km, so they meet every 6.5 hours.
  var station = station_of([flyer(base_km: 10, range_km: 20), flyer(base_km: 60, speed_kmh: 10)])
  station.chargers_km = [10, 20, 60]
  waits = run(station, 1).longest_waits()
  expect waits[11] > 5 * 3600 and waits[..6].all(wait => wait < 5 * 3600)
}

type CruiseSpeed = Int where 30 <= it <= 120
type RechargeMinutes = Int where 0 <= it <= 90

fn misses_on_clear_radio(speeds: [CruiseSpeed; 2], recharge: [RechargeMinutes; 2]) -> List<Miss> {
  var station =
    station_of([flyer(base_km: 0, speed_kmh: speeds[0]), flyer(base_km: 60, speed_kmh: speeds[1])])
  for id, minutes in recharge { station.drones[id].recharge_minutes = minutes }
  station.radio.range_km = 0.05
  world = run(station, 1)
  world.misses_seen_by(0) + world.misses_seen_by(1)
}

test "on a clear radio, two drones keep every meeting" (
  speeds: [CruiseSpeed; 2],
  recharge: [RechargeMinutes; 2],
) {
  expect misses_on_clear_radio(speeds, recharge) == []
}

test "a drone that gains sections stays to hear when the next meeting is" {
  expect misses_on_clear_radio([106, 106], [0, 45]) == []
}

test "a drone whose stretch grows toward it is on time for the meeting that it books" {
  // The second drone has just launched for the last 5 km when it gains the 20 km before that.
  var station = station_of([flyer(base_km: 0, range_km: 30), flyer(base_km: 0, speed_kmh: 40)])
  for edit drone in station.drones { drone.recharge_minutes = 0 }
  station.chargers_km = [0, 20, 40]
  station.missed_meetings = 1
  world = run(station, 1)
  expect world.misses_seen_by(0) + world.misses_seen_by(1) == []
}

// --- Damage ---

test "damage is found by a drone that's over it in the second that it happens, and no earlier" {
  // The drone is over km 3 after three minutes.
  var station = station_of([flyer(base_km: 0)])
  station.hours = 1
  station.damage = [
    Damage { what: "on time", km: 3, hour: 0.05 },
    Damage { what: "late", km: 3, hour: 0.051 },
  ]
  expect run(station, 1).sightings.findings.values() == [Finding { damage: 0, time: 180, drone: 0 }]
}

test "word of damage is passed from drone to drone until it gets home" {
  var station = station_of([flyer(base_km: 0), flyer(base_km: 30), flyer(base_km: 60)])
  station.damage = [Damage { what: "washout", km: 58 }]
  world = run(station, 1)
  expect world.homestead.findings[0].drone == 2 and world.reported_at.has(0)
}

test "word of damage is lost with a drone that hadn't passed it on" {
  var station = station_of([flyer(base_km: 0), flyer(base_km: 60, lost_at_hour: 0.25)])
  station.damage = [Damage { what: "washout", km: 58 }]
  station.missed_meetings = 100
  world = run(station, 1)
  expect world.sightings.findings[0].drone == 1 and world.reported_at.is_empty()
}

// --- Losses and false alarms ---

test "a drone takes over only after its neighbor has missed enough meetings" {
  var station = station_of([flyer(base_km: 0), flyer(base_km: 60, lost_at_hour: 5)])
  station.missed_meetings = 3
  world = run(station, 1)
  expect world.misses_seen_by(0) == [
    Miss { peer: 1, count: 1, gave_up: false },
    Miss { peer: 1, count: 2, gave_up: false },
    Miss { peer: 1, count: 3, gave_up: true },
  ]
  expect world.section_counts()[0] == 12

  station.missed_meetings = 100
  expect run(station, 1).section_counts()[0] == 6
}

test "two neighbors share the stretch of a drone that was between them" {
  drones = [flyer(base_km: 0), flyer(base_km: 30, lost_at_hour: 3), flyer(base_km: 60)]
  world = run(station_of(drones), 1)
  expect world.section_counts() == [6, 4, 6]
}

test "a drone further off takes what the lost drone's neighbor can't reach" {
  short = flyer(base_km: 40, range_km: 20)
  var station = station_of([flyer(base_km: 0, lost_at_hour: 0), short, flyer(base_km: 60)])
  station.chargers_km = [0, 40, 50, 60]
  drones = run(station, 1).fleet.drones
  expect drones[2].ledger.holds(0) and drones[1].ledger.holder(0) == 2
}

test "a drone takes over from one that was lost inside its stretch" {
  short = flyer(base_km: 30, range_km: 10, lost_at_hour: 1)
  var station = station_of([flyer(base_km: 60), short])
  station.chargers_km = [0, 30, 60]
  expect run(station, 1).section_counts() == [12, 2]
}

test "a drone that launches at the end of its stretch doesn't miss one inside it at once" {
  var station = station_of([flyer(base_km: 60), flyer(base_km: 30, range_km: 10)])
  station.chargers_km = [0, 30, 60]
  station.missed_meetings = 1
  world = run(station, 1)
  expect world.section_counts() == [10, 2] and world.misses_seen_by(0) == []
}

test "a drone that launches away from one inside its stretch doesn't miss it at the first turn" {
  var station = station_of([flyer(base_km: 50), flyer(base_km: 30, range_km: 10)])
  station.chargers_km = [0, 30, 50]
  station.missed_meetings = 1
  world = run(station, 1)
  expect world.misses_seen_by(0) == [] and world.section_counts() == [10, 2]
}

test "a drone that was given up for lost gets a stretch back once it's heard again" {
  var station = station_of([flyer(base_km: 0), flyer(base_km: 30), flyer(base_km: 60)])
  station.drones[1].radio_outages = [Outage { from_hour: 2, to_hour: 12 }]
  station.hours = 12
  expect run(station, 1).section_counts().sum() > 12

  station.hours = 36
  world = run(station, 1)
  expect world.misses_seen_by(0).any(miss => miss.peer == 1 and miss.gave_up)

  // It keeps its place in the middle, and bargaining stops once no two neighbors can do better.
  expect world.section_counts() == [5, 4, 3]
}

// --- Limits ---

test "a drone goes past its limit to cover for a lost one" {
  worn = flyer(base_km: 0, limit_km: km(each(1, 10)))
  drones = [worn, flyer(base_km: 60, lost_at_hour: 3)]
  world = run(station_of(drones), 1)
  expect world.section_counts()[0] == 12
  expect world.coverage.all(coverage => coverage.last_checked > 20 * 3600)
}

test "a drone that has covered for a lost one is bargained back within its limit" {
  worn = flyer(base_km: 0, speed_kmh: 120, limit_km: 10)
  drones = [worn, flyer(base_km: 30, lost_at_hour: 3), flyer(base_km: 60)]
  world = run(station_of(drones), 1)
  expect world.misses_seen_by(0).any(miss => miss.gave_up)
  expect world.section_counts() is [2, _, 10]
}

test "two drones that gave up on each other get their own stretches back that day" {
  drones = [
    flyer(base_km: 0, range_km: 100, limit_km: 10),
    flyer(base_km: 30, range_km: 100, limit_km: 25),
  ]
  var station = station_of(drones, sections_of([6, 12, 12]), chargers_km: [0, 30], hours: 24)
  station.drones[0].radio_outages = [Outage { from_hour: 10, to_hour: 14 }]
  world = run(station, each(1..9))
  expect [0, 1].all(id => world.misses_seen_by(id).any(miss => miss.gave_up))
  expect world.section_counts() == [1, 2] and world.fleet.drones[0].ledger.holds(0)
}

test "three drones end within their limits, though one gave up on both the others" {
  drones = [
    flyer(base_km: 0, range_km: 100, limit_km: 10),
    flyer(base_km: 30, range_km: 100, limit_km: 30),
    flyer(base_km: 60, range_km: 100, limit_km: 30),
  ]
  var station =
    station_of(drones, sections_of(List.filled(6, km(10))), chargers_km: [0, 30, 60], hours: 72)
  station.drones[0].radio_outages = [Outage { from_hour: 10, to_hour: 18 }]
  for id, drone in run(station, each(1..9)).fleet.drones {
    expect drone.patrol.assignment.stretch.to - drone.patrol.assignment.stretch.from
      <= [10_000, 30_000, 30_000][id]
  }
}

test "two drones fit their limits again, though one still covers for a third when they meet" {
  drones = [
    flyer(base_km: 19, speed_kmh: 90, range_km: 100, recharge_minutes: 60, limit_km: 8),
    flyer(base_km: 19, recharge_minutes: 0, limit_km: 10),
    flyer(base_km: 19, speed_kmh: 30, range_km: 150, recharge_minutes: 60, limit_km: 14),
  ]
  var station =
    station_of(drones, sections_of([6, 8, 8, 6, 2]), chargers_km: [0, 19, 28], hours: 96)
  station.missed_meetings = 3
  station.drones[2].radio_outages = [Outage { from_hour: 30, to_hour: 60 }]
  expect run(station, 1).section_counts() == [1, 2, 2]
}

// --- Spares ---

test "a spare takes over from the one that was doing the work" {
  drones = [flyer(base_km: 0, lost_at_hour: 2), flyer(base_km: 0, speed_kmh: 1)]
  station = station_of(drones, sections_of([5]), chargers_km: [0])
  expect run(station, 1).section_counts() == [1, 1]
}

test "a spare raises no alarm about a neighbor that idles between laps" {
  drones = [flyer(base_km: 0), flyer(base_km: 0, speed_kmh: 1), flyer(base_km: 60, speed_kmh: 35)]
  var station = station_of(drones, sections_of([30, 30]), chargers_km: [0, 30, 60])
  for edit drone in station.drones { drone.recharge_minutes = 0 }
  world = run(station, 1)
  expect world.section_counts() == [1, 0, 1] and world.misses_seen_by(1) == []
}

// The first minute's division stands, and the fence is still covered if drone 0 or 1 or both are
// lost.
fn check_spare(station: Station) {
  entries = run(station, 1).timeline.entries
  expect entries.all(entry => entry.time <= 60 and entry.events.is_empty())

  for lost in [[0, 0], [1, 1], [0, 1]] {
    var mishap = Station { ..station, hours: 120 }
    for id in lost { mishap.drones[id].lost_at_hour = 30 }
    check_waits_within(2, mishap, 1)
  }
}

test "a spare doesn't miss a healthy drone that's inside another's stretch" {
  drones = [
    flyer(base_km: 35, speed_kmh: 120, range_km: 20, recharge_minutes: 0),
    flyer(base_km: 35, speed_kmh: 45, range_km: 100),
    flyer(base_km: 35, range_km: 20, recharge_minutes: 20),
  ]
  check_spare(station_of(drones, sections_of([35, 5, 35]), chargers_km: [35], hours: 720))
}

test "a spare doesn't miss a healthy drone whose stretch has no charger" {
  drones = [
    flyer(base_km: 4, speed_kmh: 45, recharge_minutes: 20),
    flyer(base_km: 4, range_km: 100, recharge_minutes: 240),
    flyer(base_km: 4, speed_kmh: 90, recharge_minutes: 240),
  ]
  check_spare(station_of(drones, sections_of([2, 8]), chargers_km: [4], hours: 720))
}

test "a spare doesn't miss a drone that's waiting for a meeting with a slow neighbor" {
  spare = flyer(base_km: 40, range_km: 100, recharge_minutes: 0, limit_km: 1)
  drones = [
    flyer(base_km: 0, speed_kmh: 10, recharge_minutes: 0),
    flyer(base_km: 45, speed_kmh: 120, range_km: 100, recharge_minutes: 0),
    flyer(base_km: 40, speed_kmh: 30, range_km: 100, recharge_minutes: 240),
    spare,
  ]
  station = station_of(drones, sections_of([40, 5]), chargers_km: [0, 40, 45], hours: 72)
  expect run(station, 1).minutes_of_misses() == []
}

test "a spare gives up on a drone that groundings keep at another charger only if it's lost" {
  // Drone 0 gets to km 5, and no gap has room for its trip from there to km 45 and back.
  spare = flyer(base_km: 0, speed_kmh: 240, range_km: 100, recharge_minutes: 0, limit_km: 1)
  drones = [flyer(base_km: 0, speed_kmh: 30, range_km: 100, recharge_minutes: 0), spare]
  var station = station_of(drones, sections_of([45]), chargers_km: [0, 5], hours: 240)
  station = grounded(station, every_hours: 1, for_hours: 0.5)
  expect run(station, 1).minutes_of_misses() == []

  station.drones[0].lost_at_hour = 3
  check_waits_within(2, station, 1)
}

// --- Meetings and misses around stops ---

test "a stop puts off each later miss by just its own length" {
  // The boundary is at km 30, where the survivor waits from minute 45 at the latest.
  var station = station_of([flyer(base_km: 0), flyer(base_km: 60, lost_at_hour: 0)])
  if each(false, true) { station.chargers_km = [0, 20, 40, 60] }
  without_stop = run(station, 1).minutes_of_misses()
  expect without_stop.size == 2

  station.groundings = [Grounding { from_hour: 1.5, to_hour: 11.5 }]
  expect run(station, 1).minutes_of_misses() == without_stop.map(minute => minute + 600)
}

test "a drone isn't missed while the gaps between groundings are too short for it to fly" {
  // The slow drone needs half an hour between chargers, and each gap is 15 minutes.
  var station = station_of([flyer(base_km: 0), flyer(base_km: 60, speed_kmh: 20)])
  station.hours = 48
  station.missed_meetings = 1
  station.groundings = List.filled_by(30, hour => {
    from_hour = thousandths(hour * 1000 + 250)
    Grounding { from_hour, to_hour: from_hour + 0.75 }
  })

  expect run(station, 1).minutes_of_misses() == []
}

test "a drone that can book no meetings isn't missed while it waits at its other end" {
  drones = [
    flyer(base_km: 0, speed_kmh: 120, range_km: 30, recharge_minutes: 20, limit_km: 14),
    flyer(base_km: 29, speed_kmh: 90, recharge_minutes: 0, limit_km: 20),
    flyer(base_km: 29, speed_kmh: 120, recharge_minutes: 180),
  ]
  var station = station_of(drones, sections_of([14, 12, 20]), chargers_km: [0, 29], hours: 96)
  station = grounded(station, every_hours: 3, for_hours: 0.25)
  station.missed_meetings = 1
  expect run(station, 1).minutes_of_misses() == []
}

// Two to seven healthy drones on a clear radio.
fn healthy_station(seed: Int) -> Station {
  var rng = random.new(seed)
  station_of(List.filled_by(rng.between(2, 7), id => {
    DroneEntry {
      name: "drone {id}",
      speed_kmh: rng.between(20, 100),
      range_km: km(rng.between(10, 90)),
      recharge_minutes: rng.between(0, 70),
      base_km: km(rng.between(0, 6) * 10),
    }
  }))
}

fn has_false_alarm(station: Station) -> Bool { not run(station, 1).minutes_of_misses().is_empty() }

test "nights don't make healthy drones give up on each other much more often" {
  set_time_limit(120s)
  stations = List.filled_by(150, seed => Station { ..healthy_station(seed), missed_meetings: 1 })
  daylight = Daylight { from_hour: 6, to_hour: 18 }
  without_nights = stations.count(station => has_false_alarm(station))
  with_nights =
    stations.count(station => has_false_alarm(Station { ..station, hours: 48, daylight }))
  expect without_nights > 0 and with_nights * 10 <= without_nights * 11
}

test "neighbors whose days have no room for a meeting don't ask for one all night" {
  drones = [flyer(base_km: 0), flyer(base_km: 10)]
  var station = station_of(drones, sections_of([5, 5]), chargers_km: [0, 10])
  station.radio.range_km = 10
  station.daylight = Daylight { from_hour: 12, to_hour: 12.167 }
  var world = World(station, 1), seconds_talking = 0
  for now in 0..3600 {
    world.tick(now)
    if not world.fleet.in_air.is_empty() { seconds_talking += 1 }
  }

  expect 0 < seconds_talking < 100
}

// --- Covering the fence between stops ---

test "a drone takes over even if the day leaves it no time to wait at the boundary" {
  // It takes the whole ten minutes to fly out to km 25 and back, or from one charger to the next.
  var station = station_of([flyer(base_km: 0), flyer(base_km: 50, lost_at_hour: 0)])
  for edit drone in station.drones { drone.recharge_minutes = 0 }
  station.daylight = Daylight { from_hour: 12, to_hour: 12.167 }
  station.hours = 720  // Each of its two waits takes a week, and the flying takes nearly two more.
  world = run(station, 1)
  expect world.section_counts() == [12, 7]
  expect world.coverage.all(coverage => coverage.inspections > 0)
}

test "a drone that charges for longer than the gaps between groundings covers for a lost one" {
  drones = [
    flyer(base_km: 0, recharge_minutes: 480),
    flyer(base_km: 0, speed_kmh: 90, recharge_minutes: 360, lost_at_hour: 30),
  ]
  station = station_of(drones, sections_of([15, 15]), chargers_km: [0], hours: 480)
  world = run(grounded(station, every_hours: 8, for_hours: 0.5), 1)
  expect world.section_counts()[0] == 2 and world.longest_waits()[1] < (120 - 30) * 3600
}

test "drones that charge for longer than the gaps between groundings inspect, and report damage" {
  drones = [
    flyer(base_km: 55, speed_kmh: 90, range_km: 80, recharge_minutes: 480),
    flyer(base_km: 55, speed_kmh: 45, range_km: 80, recharge_minutes: 480),
    flyer(base_km: 55, recharge_minutes: 180),
  ]
  var station = station_of(drones, sections_of([10, 15, 10, 20]), chargers_km: [0, 55], hours: 480)
  station.damage = [
    Damage { what: "Wire down", km: 20, hour: 10 },
    Damage { what: "Dingo dig", km: 40, hour: 10 },
  ]
  world = run(grounded(station, every_hours: 6, for_hours: 0.5), each(1..9))
  expect world.longest_waits().all(wait => wait <= 24 * 3600)
  expect world.reported_at.count((_, time) => time < 72 * 3600) == 2
}

test "a lost drone is covered for, though the gaps between groundings were too short for it" {
  // With a long-range radio they could book a meeting, and without one the survivor has to wait.
  var station = station_of([flyer(base_km: 0), flyer(base_km: 60, speed_kmh: 20, lost_at_hour: 1)])
  station.hours = 240
  station.radio.range_km = km(each(1, 60))
  world = run(grounded(station, every_hours: 0.5, for_hours: 0.25), 1)
  expect world.longest_waits().all(wait => wait < 48 * 3600)
}

test "a drone goes on to the next charger if no gap between groundings has room to turn back" {
  // It takes 20 minutes between the chargers, and 36 to km 18 and back.
  short = flyer(base_km: 20, recharge_minutes: 0, limit_km: 2)
  drones = [flyer(base_km: 0, recharge_minutes: 0), short]
  station = station_of(drones, sections_of([18, 2]), chargers_km: [0, 20], hours: 240)
  world = run(grounded(station, every_hours: 1, for_hours: 0.5), 1)
  expect world.longest_waits().all(wait => wait < 48 * 3600)
}
