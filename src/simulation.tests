import random
import ./drone { Stage }
import ./sketch { grounded_every }
import ./station {
  Damage, Daylight, DroneEntry, Grounding, Hours, Km, Limit, Minutes, Outage, Positive, RadioEntry,
  Section, Thousandths,
}
import ./watcher { check_waits_within }

fn km(count: Int) -> Km { Thousandths.units(count * 1000) }

fn drone_at(base: Int, speed_kmh: Positive = 60) -> DroneEntry {
  DroneEntry {
    name: "from {base} at {speed_kmh}",
    speed_kmh,
    range_km: 60,
    recharge_minutes: 30,
    base_km: km(base),
  }
}

// A fence of 60 km, in twelve sections, with a charger every 10 km.
fn station_with(drones: [DroneEntry]) -> Station {
  Station {
    hours: 24,
    sections: List.filled_by(12, n => Section { name: "section {n}", km: 5 }),
    chargers_km: List.filled_by(7, n => km(n * 10)),
    drones: copy drones,
    radio: RadioEntry { range_km: 1 },
  }
}

fn World.section_counts(self) -> List<Int> {
  @fleet.drones.map(drone => drone.ledger.sections_of(drone.ledger.owner).size)
}

test "two drones that launch together split the fence" {
  expect run(station_with([drone_at(30), drone_at(30, 61)]), 1).section_counts() == [6, 6]
}

test "drones that can't hear each other end up both flying the whole fence" {
  var station = station_with([drone_at(30), drone_at(30, 61)])
  station.radio.loss_percent = 100
  expect run(station, 1).section_counts() == [12, 12]
}

test "drones don't hear each other until they're close" {
  // They're 10 km apart at launch, and can't close to 1 km in the first 4 minutes.
  var station = station_with([drone_at(0), drone_at(10)])
  station.hours = 0.07
  expect run(station, 1).section_counts() == [1, 11]
  station.radio.range_km = 10
  expect run(station, 1).section_counts() == [6, 6]
}

test "each stage of an exchange is repeated and delayed, and stays in the air until it's due" {
  var station = station_with([drone_at(0), drone_at(60)])
  station.radio = RadioEntry { range_km: 60, repeat_percent: 100, max_delay_seconds: 30 }
  var world = World(station, 1), late_stages = Set<Stage>()
  for now in 0..300 {
    not_due = world.fleet.in_air.filter(packet => packet.arrives > now)
    world.tick(now)

    var sent = copy world.fleet.in_air
    for packet in not_due {
      _ = sent.remove(sent.find(packet) else panic("a message arrived early, at {now}"))
    }

    expect Stage.all.all(stage => sent.count(packet => packet.message.stage == stage) % 2 == 0)
    for packet in sent {
      expect now < packet.arrives <= now + 30
      if packet.arrives > now + 15 { late_stages.add(packet.message.stage) }
    }
  }

  expect late_stages.size == 3
}

fn World.longest_waits(self) -> List<Int> {
  @coverage.map(coverage => coverage.longest_unchecked(seconds(@station.hours)))
}

test "neighbors keep meeting until their stretches suit their speeds" {
  var station = station_with([drone_at(0, 30), drone_at(50, 120), drone_at(60, 30)])
  for edit drone in station.drones { drone.recharge_minutes = 0 }
  station.radio.range_km = 0
  expect run(station, 1).section_counts() == [2, 8, 2]
}

test "a drone flies extra laps while it waits for a slow neighbor" {
  // The slow drone can't be relieved of the last 30 km, so they meet every 6.5 hours.
  var station = station_with([DroneEntry { ..drone_at(10), range_km: 20 }, drone_at(60, 10)])
  station.chargers_km = [10, 20, 60]
  waits = run(station, 1).longest_waits()
  expect waits[11] > 5 * 3600 and waits[..6].all(wait => wait < 5 * 3600)
}

fn DroneEntry.lost_at(self, hour: Hours) -> DroneEntry { DroneEntry { ..self, lost_at_hour: hour } }

fn World.misses_seen_by(self, id: Int) -> List<Miss> {
  @timeline.entries.flat_map(entry => entry.events).filter_map(event => {
    if event.drone == id and event.happening is :noticed(miss) { miss } else { none }
  })
}

test "a drone takes over only after its neighbor has missed enough meetings" {
  var station = station_with([drone_at(0), drone_at(60).lost_at(5)])
  station.missed_meetings = 3
  world = run(station, 1)
  expect world.misses_seen_by(0) == [
    Miss { peer: 1, count: 1, gave_up: false },
    Miss { peer: 1, count: 2, gave_up: false },
    Miss { peer: 1, count: 3, gave_up: true },
  ]
  expect world.section_counts()[0] == 12

  station.missed_meetings = 100
  expect run(station, 1).section_counts()[0] == 6
}

test "two neighbors share the stretch of a drone that was between them" {
  world = run(station_with([drone_at(0), drone_at(30).lost_at(3), drone_at(60)]), 1)
  expect world.section_counts() == [6, 4, 6]
}

test "a drone further off takes what the lost drone's neighbor can't reach" {
  short = DroneEntry { ..drone_at(40), range_km: 20 }
  var station = station_with([drone_at(0).lost_at(0), short, drone_at(60)])
  station.chargers_km = [0, 40, 50, 60]
  drones = run(station, 1).fleet.drones
  expect drones[2].ledger.holds(0) and drones[1].ledger.holder(0) == 2
}

test "a drone takes over from one that was lost inside its stretch" {
  short = DroneEntry { ..drone_at(30), range_km: 10 }
  var station = station_with([drone_at(60), short.lost_at(1)])
  station.chargers_km = [0, 30, 60]
  expect run(station, 1).section_counts() == [12, 2]
}

test "a spare takes over from the one that was doing the work" {
  var station = station_with([drone_at(0).lost_at(2), drone_at(0, 1)])
  station.sections = [Section { name: "only", km: 5 }]
  station.chargers_km = [0]
  expect run(station, 1).section_counts() == [1, 1]
}

test "a drone goes past its limit to cover for a lost one" {
  worn = DroneEntry { ..drone_at(0), max_stretch_km: km(each(1, 10)) }
  world = run(station_with([worn, drone_at(60).lost_at(3)]), 1)
  expect world.section_counts()[0] == 12
  expect world.coverage.all(coverage => coverage.last_checked > 20 * 3600)
}

test "a drone that has covered for a lost one is bargained back within its limit" {
  worn = DroneEntry { ..drone_at(0, 120), max_stretch_km: 10 }
  world = run(station_with([worn, drone_at(30).lost_at(3), drone_at(60)]), 1)
  expect world.misses_seen_by(0).any(miss => miss.gave_up)
  expect world.section_counts() is [2, _, 10]
}

type CruiseSpeed = Int where 30 <= it <= 120
type RechargeMinutes = Int where 0 <= it <= 90

fn misses_on_clear_radio(speeds: [CruiseSpeed; 2], recharge: [RechargeMinutes; 2]) -> List<Miss> {
  var station = station_with([drone_at(0, speeds[0]), drone_at(60, speeds[1])])
  for id, minutes in recharge { station.drones[id].recharge_minutes = minutes }
  station.radio.range_km = 0.05
  world = run(station, 1)
  world.misses_seen_by(0) + world.misses_seen_by(1)
}

test "on a clear radio, two drones keep every meeting" (
  speeds: [CruiseSpeed; 2],
  recharge: [RechargeMinutes; 2],
) {
  expect misses_on_clear_radio(speeds, recharge) == []
}

test "a drone that gains sections stays to hear when the next meeting is" {
  expect misses_on_clear_radio([106, 106], [0, 45]) == []
}

test "a drone whose stretch grows toward it is on time for the meeting that it books" {
  // The second drone has just launched for the last 5 km when it gains the 20 km before that.
  var station = station_with([DroneEntry { ..drone_at(0), range_km: 30 }, drone_at(0, 40)])
  for edit drone in station.drones { drone.recharge_minutes = 0 }
  station.chargers_km = [0, 20, 40]
  station.missed_meetings = 1
  world = run(station, 1)
  expect world.misses_seen_by(0) + world.misses_seen_by(1) == []
}

test "a spare raises no alarm about a neighbor that idles between laps" {
  var station = station_with([drone_at(0), drone_at(0, 1), drone_at(60, 35)])
  station.sections = [Section { name: "near", km: 30 }, Section { name: "far", km: 30 }]
  station.chargers_km = [0, 30, 60]
  for edit drone in station.drones { drone.recharge_minutes = 0 }
  world = run(station, 1)
  expect world.section_counts() == [1, 0, 1] and world.misses_seen_by(1) == []
}

test "a drone that launches at the end of its stretch doesn't miss one inside it at once" {
  var station = station_with([drone_at(60), DroneEntry { ..drone_at(30), range_km: 10 }])
  station.chargers_km = [0, 30, 60]
  station.missed_meetings = 1
  world = run(station, 1)
  expect world.section_counts() == [10, 2] and world.misses_seen_by(0) == []
}

test "a drone that launches away from one inside its stretch doesn't miss it at the first turn" {
  var station = station_with([drone_at(50), DroneEntry { ..drone_at(30), range_km: 10 }])
  station.chargers_km = [0, 30, 50]
  station.missed_meetings = 1
  world = run(station, 1)
  expect world.misses_seen_by(0) == [] and world.section_counts() == [10, 2]
}

test "damage is found by a drone that's over it in the second that it happens, and no earlier" {
  // The drone is over km 3 after three minutes.
  var station = station_with([drone_at(0)])
  station.hours = 1
  station.damage = [
    Damage { what: "on time", km: 3, hour: 0.05 },
    Damage { what: "late", km: 3, hour: 0.051 },
  ]
  expect run(station, 1).sightings.findings.values() == [Finding { damage: 0, time: 180, drone: 0 }]
}

test "word of damage is passed from drone to drone until it gets home" {
  var station = station_with([drone_at(0), drone_at(30), drone_at(60)])
  station.damage = [Damage { what: "washout", km: 58 }]
  world = run(station, 1)
  expect world.homestead.findings[0].drone == 2 and world.reported_at.has(0)
}

test "word of damage is lost with a drone that hadn't passed it on" {
  var station = station_with([drone_at(0), drone_at(60).lost_at(0.25)])
  station.damage = [Damage { what: "washout", km: 58 }]
  station.missed_meetings = 100
  world = run(station, 1)
  expect world.sightings.findings[0].drone == 1 and world.reported_at.is_empty()
}

test "a drone that was given up for lost gets a stretch back once it's heard again" {
  var station = station_with([drone_at(0), drone_at(30), drone_at(60)])
  station.drones[1].radio_outages = [Outage { from_hour: 2, to_hour: 12 }]
  station.hours = 12
  expect run(station, 1).section_counts().sum() > 12

  station.hours = 36
  world = run(station, 1)
  expect world.misses_seen_by(0).any(miss => miss.peer == 1 and miss.gave_up)

  // It keeps its place in the middle, and bargaining stops once no two neighbors can do better.
  expect world.section_counts() == [5, 4, 3]
}

// Returns the minutes at which the chart shows that a drone was missed.
fn World.minutes_of_misses(self) -> List<Int> {
  @timeline.entries
    .filter(entry => entry.events.any(event => event.happening is :noticed(_)))
    .map(entry => entry.time / 60)
}

test "a stop puts off each later miss by just its own length" {
  // The boundary is at km 30, where the survivor waits from minute 45 at the latest.
  var station = station_with([drone_at(0), drone_at(60).lost_at(0)])
  if each(false, true) { station.chargers_km = [0, 20, 40, 60] }
  without_stop = run(station, 1).minutes_of_misses()
  expect without_stop.size == 2

  station.groundings = [Grounding { from_hour: 1.5, to_hour: 11.5 }]
  expect run(station, 1).minutes_of_misses() == without_stop.map(minute => minute + 600)
}

test "a drone takes over even if the day leaves it no time to wait at the boundary" {
  // It takes the whole ten minutes to fly out to km 25 and back, or from one charger to the next.
  var station = station_with([drone_at(0), drone_at(50).lost_at(0)])
  for edit drone in station.drones { drone.recharge_minutes = 0 }
  station.daylight = Daylight { from_hour: 12, to_hour: 12.167 }
  station.hours = 720  // Each of its two waits takes a week, and the flying takes nearly two more.
  world = run(station, 1)
  expect world.section_counts() == [12, 7]
  expect world.coverage.all(coverage => coverage.inspections > 0)
}

test "a drone isn't missed while the gaps between groundings are too short for it to fly" {
  // The slow drone needs half an hour between chargers, and each gap is 15 minutes.
  var station = station_with([drone_at(0), drone_at(60, 20)])
  station.hours = 48
  station.missed_meetings = 1
  station.groundings = List.filled_by(30, hour => {
    from_hour = Thousandths.units(hour * 1000 + 250)
    Grounding { from_hour, to_hour: from_hour + 0.75 }
  })

  expect run(station, 1).minutes_of_misses() == []
}

// Two to seven healthy drones on a clear radio.
fn healthy_station(seed: Int) -> Station {
  var rng = random.new(seed)
  station_with(List.filled_by(rng.between(2, 7), id => {
    DroneEntry {
      name: "drone {id}",
      speed_kmh: rng.between(20, 100),
      range_km: km(rng.between(10, 90)),
      recharge_minutes: rng.between(0, 70),
      base_km: km(rng.between(0, 6) * 10),
    }
  }))
}

fn has_false_alarm(station: Station) -> Bool { not run(station, 1).minutes_of_misses().is_empty() }

test "nights don't make healthy drones give up on each other much more often" {
  set_time_limit(120s)
  stations = List.filled_by(150, seed => Station { ..healthy_station(seed), missed_meetings: 1 })
  daylight = Daylight { from_hour: 6, to_hour: 18 }
  without_nights = stations.count(station => has_false_alarm(station))
  with_nights =
    stations.count(station => has_false_alarm(Station { ..station, hours: 48, daylight }))
  expect without_nights > 0 and with_nights * 10 <= without_nights * 11
}

test "neighbors whose days have no room for a meeting don't ask for one all night" {
  var station = station_with([drone_at(0), drone_at(10)])
  station.sections.truncate(2)
  station.chargers_km = [0, 10]
  station.radio.range_km = 10
  station.daylight = Daylight { from_hour: 12, to_hour: 12.167 }
  var world = World(station, 1), seconds_talking = 0
  for now in 0..3600 {
    world.tick(now)
    if not world.fleet.in_air.is_empty() { seconds_talking += 1 }
  }

  expect 0 < seconds_talking < 100
}

fn flyer(base_km: Km, speed_kmh: Positive, range_km: Km, recharge_minutes: Minutes) -> DroneEntry {
  DroneEntry { name: "drone", speed_kmh, range_km, recharge_minutes, base_km }
}

fn station_of(lengths: [Km], chargers_km: [Km], drones: [DroneEntry], hours: Hours) -> Station {
  Station {
    hours,
    sections: List.filled_by(lengths.size, n => Section { name: "section {n}", km: lengths[n] }),
    chargers_km: copy chargers_km,
    drones: List.filled_by(drones.size, id => DroneEntry { ..drones[id], name: "drone {id}" }),
    radio: RadioEntry { range_km: 1 },
  }
}

test "a drone that charges for longer than the gaps between groundings covers for a lost one" {
  drones = [flyer(0, 60, 60, 480), flyer(0, 90, 60, 360).lost_at(30)]
  station = grounded_every(8, 0.5, station_of([15, 15], [0], drones, 480))
  world = run(station, 1)
  expect world.section_counts()[0] == 2 and world.longest_waits()[1] < (120 - 30) * 3600
}

test "drones that charge for longer than the gaps between groundings inspect, and report damage" {
  drones = [flyer(55, 90, 80, 480), flyer(55, 45, 80, 480), flyer(55, 60, 60, 180)]
  var station = grounded_every(6, 0.5, station_of([10, 15, 10, 20], [0, 55], drones, 480))
  station.damage = [
    Damage { what: "Wire down", km: 20, hour: 10 },
    Damage { what: "Dingo dig", km: 40, hour: 10 },
  ]
  world = run(station, each(1..9))
  expect world.longest_waits().all(wait => wait <= 24 * 3600)
  expect world.reported_at.count((_, time) => time < 72 * 3600) == 2
}

test "a lost drone is covered for, though the gaps between groundings were too short for it" {
  // With a long-range radio they could book a meeting, and without one the survivor has to wait.
  var station = station_with([drone_at(0), drone_at(60, 20).lost_at(1)])
  station.hours = 240
  station.radio.range_km = km(each(1, 60))
  expect run(grounded_every(0.5, 0.25, station), 1).longest_waits().all(wait => wait < 48 * 3600)
}

test "a drone goes on to the next charger if no gap between groundings has room to turn back" {
  // It takes 20 minutes between the chargers, and 36 to km 18 and back.
  short = DroneEntry { ..flyer(20, 60, 60, 0), max_stretch_km: 2 }
  station = station_of([18, 2], [0, 20], [flyer(0, 60, 60, 0), short], 240)
  expect run(grounded_every(1, 0.5, station), 1).longest_waits().all(wait => wait < 48 * 3600)
}

fn worn_flyer(base_km: Km, limit: Limit) -> DroneEntry {
  DroneEntry { ..flyer(base_km, 60, 100, 30), max_stretch_km: limit }
}

test "two drones that gave up on each other get their own stretches back that day" {
  var station = station_of([6, 12, 12], [0, 30], [worn_flyer(0, 10), worn_flyer(30, 25)], 24)
  station.drones[0].radio_outages = [Outage { from_hour: 10, to_hour: 14 }]
  world = run(station, each(1..9))
  expect [0, 1].all(id => world.misses_seen_by(id).any(miss => miss.gave_up))
  expect world.section_counts() == [1, 2] and world.fleet.drones[0].ledger.holds(0)
}

test "three drones end within their limits, though one gave up on both the others" {
  drones = [worn_flyer(0, 10), worn_flyer(30, 30), worn_flyer(60, 30)]
  var station = station_of(List.filled(6, km(10)), [0, 30, 60], drones, 72)
  station.drones[0].radio_outages = [Outage { from_hour: 10, to_hour: 18 }]
  for id, drone in run(station, each(1..9)).fleet.drones {
    expect drone.patrol.assignment.stretch.to - drone.patrol.assignment.stretch.from
      <= [10_000, 30_000, 30_000][id]
  }
}

test "two drones fit their limits again, though one still covers for a third when they meet" {
  drones = [
    DroneEntry { ..flyer(19, 90, 100, 60), max_stretch_km: 8 },
    DroneEntry { ..flyer(19, 60, 60, 0), max_stretch_km: 10 },
    DroneEntry { ..flyer(19, 30, 150, 60), max_stretch_km: 14 },
  ]
  var station = station_of([6, 8, 8, 6, 2], [0, 19, 28], drones, 96)
  station.missed_meetings = 3
  station.drones[2].radio_outages = [Outage { from_hour: 30, to_hour: 60 }]
  expect run(station, 1).section_counts() == [1, 2, 2]
}

// The first minute's division stands, and the fence is still covered if drone 0 or 1 or both are
// lost.
fn check_spare(station: Station) {
  entries = run(station, 1).timeline.entries
  expect entries.all(entry => entry.time <= 60 and entry.events.is_empty())

  for lost in [[0, 0], [1, 1], [0, 1]] {
    var mishap = Station { ..station, hours: 120 }
    for id in lost { mishap.drones[id].lost_at_hour = 30 }
    check_waits_within(2, mishap, 1)
  }
}

test "a spare doesn't miss a healthy drone that's inside another's stretch" {
  drones = [flyer(35, 120, 20, 0), flyer(35, 45, 100, 30), flyer(35, 60, 20, 20)]
  check_spare(station_of([35, 5, 35], [35], drones, 720))
}

test "a spare doesn't miss a healthy drone whose stretch has no charger" {
  drones = [flyer(4, 45, 60, 20), flyer(4, 60, 100, 240), flyer(4, 90, 60, 240)]
  check_spare(station_of([2, 8], [4], drones, 720))
}

test "a spare doesn't miss a drone that's waiting for a meeting with a slow neighbor" {
  spare = DroneEntry { ..flyer(40, 60, 100, 0), max_stretch_km: 1 }
  drones = [flyer(0, 10, 60, 0), flyer(45, 120, 100, 0), flyer(40, 30, 100, 240), spare]
  expect run(station_of([40, 5], [0, 40, 45], drones, 72), 1).minutes_of_misses() == []
}

test "a spare gives up on a drone that groundings keep at another charger only if it's lost" {
  // Drone 0 gets to km 5, and no gap has room for its trip from there to km 45 and back.
  spare = DroneEntry { ..flyer(0, 240, 100, 0), max_stretch_km: 1 }
  var station = grounded_every(1, 0.5, station_of([45], [0, 5], [flyer(0, 30, 100, 0), spare], 240))
  expect run(station, 1).minutes_of_misses() == []

  station.drones[0].lost_at_hour = 3
  check_waits_within(2, station, 1)
}

test "a drone that can book no meetings isn't missed while it waits at its other end" {
  drones = [
    DroneEntry { ..flyer(0, 120, 30, 20), max_stretch_km: 14 },
    DroneEntry { ..flyer(29, 90, 60, 0), max_stretch_km: 20 },
    flyer(29, 120, 60, 180),
  ]
  var station = grounded_every(3, 0.25, station_of([14, 12, 20], [0, 29], drones, 96))
  station.missed_meetings = 1
  expect run(station, 1).minutes_of_misses() == []
}
