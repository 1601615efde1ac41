// Whole runs, each watched for any breach of the rules in NOTES.md.
import ./builders { thousandths }
import ./expected { check_report }
import ./recovery { check_recovery_within, check_waits_within }
import ./report
import ./simulation
import ./sketch {
  DamageSketch, DroneSketch, OutageSketch, Sketch, drawn, odd_station, with_daylight, with_limits,
  with_repeated_groundings, with_slow_charging, with_stops,
}
import ./station { DroneEntry, Outage, Station }
import ./timeline { Territory }
import ./watcher { Watcher, watch }

// Every loss and outage is over in the first 12 hours, which leaves the survivors time to recover.
const hours = 48

fn check_run(station: Station, seed: Int) -> Watcher {
  watcher = watch(station, seed)
  check_report(report.text(station, simulation.run(station, seed)), watcher)
  watcher
}

// --- Every rule, on generated stations ---

test "no rule is broken, whichever drones and messages are lost" (sketch: Sketch, seed: u32) {
  set_time_limit(120s)
  check_run(sketch.station(hours), seed).check_recovery()
}

test "no rule is broken on a station of any shape" (seed: u32) {
  set_time_limit(120s)
  check_run(drawn(seed).station(hours), seed).check_recovery()
}

// Runs this short are cheap, so this tries many more launches, and runs that end at any second.
test "no rule is broken in a run that ends early" (seed: u32) {
  _ = check_run(drawn(seed).station(thousandths(Int(seed) % 500)), seed)
}

test "no rule is broken by the smallest and largest numbers, or by a crowd of drones" (seed: u32) {
  set_time_limit(120s)
  _ = check_run(odd_station(seed), seed)
}

test "no rule is broken by nights and groundings" (seed: u32) {
  set_time_limit(120s)
  _ = check_run(with_stops(drawn(seed).station(30), seed), seed)
}

test "no rule is broken by stops, with the smallest and largest numbers" (seed: u32) {
  set_time_limit(120s)
  _ = check_run(with_stops(odd_station(seed), seed), seed)
}

test "no rule is broken by limits in a run that ends early" (seed: u32) {
  _ = check_run(with_limits(drawn(seed).station(thousandths(Int(seed) % 500)), seed), seed)
}

test "no rule is broken by limits, and the survivors still take over" (seed: u32) {
  set_time_limit(120s)
  check_run(with_limits(drawn(seed).station(hours), seed), seed).check_recovery()
}

test "no rule is broken by limits and stops, with the smallest and largest numbers" (seed: u32) {
  set_time_limit(120s)
  _ = check_run(with_limits(with_stops(odd_station(seed), seed), seed), seed)
}

// --- Covering for losses between stops ---

test "the survivors take over and inspect, in the shortest days that are accepted" (seed: u32) {
  set_time_limit(120s)
  var station = drawn(seed).station(0)
  station.drones[Int(seed) % station.drones.size].lost_at_hour = thousandths(Int(seed) % 300)
  check_recovery_within(1000, with_daylight(station, dawn: 0, length: 1), seed)
}

test "survivors that have limits take over and inspect, in the shortest days" (seed: u32) {
  set_time_limit(120s)
  var station = with_limits(drawn(seed).station(0), seed)
  station.drones[Int(seed) % station.drones.size].lost_at_hour = thousandths(Int(seed) % 300)
  check_recovery_within(1000, with_daylight(station, dawn: 0, length: 1), seed)
}

test "the survivors take over and keep inspecting, however often groundings come" (seed: u32) {
  set_time_limit(120s)
  var station = with_slow_charging(drawn(seed).station(12 * 24), seed)
  edit lost = station.drones[Int(seed) % station.drones.size]
  lost.lost_at_hour = thousandths(Int(seed) % 30_000)
  lost.speed_kmh = 10 + Int(seed) % 91
  check_waits_within(6, with_repeated_groundings(station, seed), seed)
}

// --- Limits after an outage ---

fn stretch_length(territory: Territory) -> Int {
  (territory.spans.last()?.to else 0) - (territory.spans.first()?.from else 0)
}

test "two drones that fitted their limits before an outage fit them again after it" (seed: u32) {
  set_time_limit(120s)
  var sketch = drawn(seed).without_mishaps()
  sketch.drones = [sketch.drones[0], drawn(Int(seed) + 1).without_mishaps().drones[0]]
  for id, edit drone in sketch.drones { drone.base = u8(id) }
  var station = sketch.station(hours)

  // Each drone's limit is just the stretch that it starts with.
  opening = simulation.run(sketch.station(0), seed).timeline.entries[0]
  limits = opening.territories.map(territory => max(stretch_length(territory), 1))
  for id, limit in limits { station.drones[id].max_stretch_km = thousandths(limit) }
  from_hour = thousandths(Int(seed) % 3000)
  station.drones[0].radio_outages = [Outage { from_hour, to_hour: 24 }]

  // The last entry may be from before the outage ended, if nothing has changed since.
  entries = simulation.run(station, seed).timeline.entries
  after = entries[entries.partition_point(entry => entry.time <= 36 * 3600) - 1..]
  expect after.any(entry => [0, 1].all(id => stretch_length(entry.territories[id]) <= limits[id]))
}

// --- Spares ---

// The boundaries are at rest if they stay as the first minute left them, or once a day has passed
// with no change.
fn check_spares_raise_no_alarm(station: Station, seed: Int) {
  entries = simulation.run(station, seed).timeline.entries
  var moved_at = 0
  for index in 1..entries.size {
    before = entries[index - 1]
    entry = entries[index]
    if moved_at <= 60 or entry.time > moved_at + 86_400 {
      expect entry.events.all(event => not before.territories[event.drone].spans.is_empty())
    }

    if entry.territories != before.territories { moved_at = entry.time }
  }
}

test "a spare misses nobody in a healthy fleet, with or without stops" (seed: u32) {
  set_time_limit(120s)
  var station = drawn(seed).without_mishaps().station(72)
  if seed % 2 == 0 { station = with_slow_charging(station, seed) }

  // These drones' limits fit no section, so there's usually a spare at every charger.
  for n, base_km in station.chargers_km {
    spare = DroneEntry { ..station.drones[0], name: "spare {n}", base_km, max_stretch_km: 0.001 }
    station.drones.push(spare)
  }

  check_spares_raise_no_alarm(
    match seed % 3 {
      0 => station
      1 => with_stops(station, seed)
      else => with_repeated_groundings(station, seed)
    },
    seed,
  )
}

// --- Stations that have found bugs ---
// Write these out, since a seed would give another station once `drawn` changed. The seeds here
// only choose what the radio does.

test "a drone with a tight timetable still gives up on its lost neighbor" {
  slow = DroneSketch { speed: 30, range: 3000, base: 1 }
  sketch = Sketch {
    lengths: [241, 479, 939, 899, 899, 984, 418, 951],
    chargers: [:along(4988), :along(5956), :along(0)],
    drones: [
      DroneSketch { ..slow, speed: 61, base: 0 },
      DroneSketch { ..slow, base: 2, lost_at: 0 },
      DroneSketch { ..slow, speed: 41 },
      slow,
    ],
    radio_range: 100,
    miss_limit: 3,
  }

  check_run(sketch.station(hours), 0).check_recovery()
}

test "no drone of five gives up at launch and then takes nothing over" {
  outages = [OutageSketch { from: 1716, lasts: 3967 }, OutageSketch { from: 4452, lasts: 1378 }]
  outage = OutageSketch { from: 2599, lasts: 5990 }
  sketch = Sketch {
    lengths: [1899, 1721, 1342, 1145, 1222, 1234, 1704, 1074, 1567, 1294],
    chargers: [:post(5), :post(10)],
    drones: [
      DroneSketch { speed: 40, range: 1414, recharge: 9, base: 0 },
      DroneSketch { speed: 115, range: 5562, recharge: 1, base: 0, lost_at: 5443 },
      DroneSketch { speed: 75, range: 1935, recharge: 8, base: 1 },
      DroneSketch { speed: 84, range: 15_052, recharge: 10, base: 1, outages },
      DroneSketch { speed: 79, range: 5536, recharge: 5, base: 0, outages: [outage] },
    ],
    radio_range: 69,
    loss: 23,
    repeats: 28,
    miss_limit: 1,
    homestead: :along(56_895),
    damage: [
      DamageSketch { place: :along(5052), at: 1073 },
      DamageSketch { place: :post(4), at: 1150 },
      DamageSketch { place: :along(19_994), at: 4499 },
      DamageSketch { place: :along(31_735), at: 3862 },
    ],
  }

  _ = check_run(sketch.station(hours: 1), seed: 2_645_184_230)
}

test "neither of two drones gives up at launch and then takes nothing over" {
  sketch = Sketch {
    lengths: [1814, 515, 1678, 549, 1154, 1993, 796, 1072, 573, 1374, 1438, 1804],
    chargers: [:post(8), :post(12), :post(9), :post(10)],
    drones: [
      DroneSketch { speed: 78, range: 2323, recharge: 1, base: 1 },
      DroneSketch { speed: 74, range: 2155, recharge: 4, base: 2, lost_at: 4358 },
    ],
    radio_range: 1756,
    repeats: 98,
    miss_limit: 1,
    homestead: :along(12_510),
    damage: [
      DamageSketch { place: :along(45_021), at: 2111 },
      DamageSketch { place: :post(0), at: 5118 },
    ],
  }

  _ = check_run(sketch.station(hours: 1), seed: 3_024_017_748)
}

test "one flight over a drone's sections isn't two missed meetings, if the stretch then grows" {
  outages = [
    OutageSketch { from: 887, lasts: 512 },
    OutageSketch { from: 3710, lasts: 2500 },
    OutageSketch { from: 5945, lasts: 2952 },
  ]
  sketch = Sketch {
    lengths: [515, 230, 1580, 1393, 1071, 918, 783, 1470, 789, 459, 1504],
    chargers: [:along(15_841), :post(11), :along(4748), :post(3)],
    drones: [
      DroneSketch { speed: 52, range: 4042, recharge: 2, base: 1, lost_at: 3185 },
      DroneSketch { speed: 115, range: 19_204, base: 3 },
      DroneSketch { speed: 67, range: 12_199, recharge: 7, base: 2, outages },
      DroneSketch { speed: 65, range: 628, recharge: 1, base: 1 },
      DroneSketch { speed: 100, range: 4174, recharge: 3, base: 0 },
      DroneSketch { speed: 89, range: 4022, recharge: 2, base: 2 },
    ],
    radio_range: 23,
    loss: 21,
    repeats: 100,
    delay: 16,
    miss_limit: 3,
    homestead: :post(3),
    damage: [
      DamageSketch { place: :along(324), at: 4499 },
      DamageSketch { place: :along(2341), at: 5300 },
      DamageSketch { place: :post(4), at: 4520 },
      DamageSketch { place: :along(43_013), at: 3414 },
    ],
  }

  _ = check_run(sketch.station(hours: 6), seed: 50_656_503)
}
