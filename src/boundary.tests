import ./briefing { OutOfReach, Profile }
import ./fence { Fence, Span }
import ./flight { Aircraft, Forecast, Model }
import ./schedule { Period, Schedule }

const ordinary = Model { speed_kmh: 60, range: 60_000, recharge_seconds: 0 }

// A fence of twelve 1 km sections, with these drones at its first charger.
fn briefing_for(
  models: [Model],
  chargers: [Int] = [0, 4000, 8000, 12_000],
  limits: [Int] = [],
) -> Briefing {
  fence = Fence(List.filled(12, 1000), chargers)
  profiles = List.filled_by(models.size, id => {
    Profile { model: models[id], base: chargers[0], max_stretch: limits.get(id) }
  })

  Briefing(fence, profiles, 2)
}

// Holders are written as one digit for each section. Returns them after drones 0 and 1 have met.
fn after_meeting(briefing: Briefing, before: Str) -> Text {
  holders = before.bytes.map(digit => Int(digit - '0'))
  var first = Ledger(0, holders), second = Ledger(1, holders)
  first.take_over(sections_to_take(briefing, first, 1))
  second.take_over(sections_to_take(briefing, second, 0))
  first.merge(second.deeds)
  first.deeds.map(deed => "{deed.holder}").join("")
}

test "equal drones get equal stretches, and keep their order" {
  briefing = briefing_for([ordinary, ordinary])
  expect after_meeting(briefing, "001111111111") == "000000111111"
  expect after_meeting(briefing, "111111111100") == "111111000000"
  expect after_meeting(briefing, "000000000000") == "000000111111"
}

test "a faster drone gets more" {
  briefing = briefing_for([Model { ..ordinary, speed_kmh: 120 }, ordinary])
  expect after_meeting(briefing, "000000111111") == "000000001111"
}

test "a drone that spends longer charging gets less" {
  briefing = briefing_for([Model { ..ordinary, recharge_seconds: 3600 }, ordinary])
  expect after_meeting(briefing, "000000111111") == "000011111111"
}

test "a drone gets nothing that's beyond its battery" {
  briefing = briefing_for([Model { ..ordinary, range: 6000 }, ordinary], [0, 12_000])
  expect after_meeting(briefing, "011111111111") == "000111111111"
}

test "a boundary stays where it is when moving it gains nothing" {
  briefing = briefing_for([ordinary, ordinary, ordinary])
  before = each("000001111112", "000000111112")
  expect after_meeting(briefing, before) == before
}

test "drones that aren't neighbors don't bargain" {
  briefing = briefing_for([ordinary, ordinary, ordinary])
  expect after_meeting(briefing, "022111111111") == "022111111111"
}

test "a section that nobody can reach is refused" {
  expect briefing_for([Model { ..ordinary, range: 6000 }], [0, 12_000]) fails OutOfReach {
    section: 3,
  }
}

test "a drone isn't given a stretch whose lap takes it past the end to charge" {
  // Drone 0 can't get back from km 6, so it would fly on to km 10: a lap of 20 km, and not 12.
  briefing = briefing_for([Model { ..ordinary, range: 10_000 }, ordinary], [0, 10_000])
  expect after_meeting(briefing, "001111111111") == "000001111111"
}

test "a drone may be given exactly its limit, and no more" {
  (limit, after) = each((5000, "000001111111"), (4999, "000011111111"), (999, "111111111111"))
  briefing = briefing_for([ordinary, ordinary], limits: [limit])
  expect after_meeting(briefing, each("011111111111", "000000000001")) == after
}

test "if no division fits both limits, one drone goes as little past its own as it can" {
  briefing = briefing_for([ordinary, ordinary], limits: [6000, 5999])
  expect after_meeting(briefing, "001111111111") == "000000111111"
  expect after_meeting(briefing, "000000000000") == "000000011111"
  expect after_meeting(briefing, "000111000000") == "111110000000"
}

test "nothing moves if no division would leave less past the limits" {
  briefing = briefing_for([ordinary, ordinary], limits: [2000, 3000])
  before = each("001111111111", "000011111111", "111000000000")
  expect after_meeting(briefing, before) == before
}

test "a third drone's sections in between count toward a limit" {
  briefing = briefing_for([ordinary, ordinary, ordinary], limits: [4000])
  expect after_meeting(briefing, "012211111111") == "002211111111"
}

test "the sections that only one drone can reach count toward its limit" {
  short = Model { ..ordinary, speed_kmh: 10, range: 12_000 }
  briefing = briefing_for([ordinary, short], [0], limits: [8000])
  expect after_meeting(briefing, "111111000000") == "111100000000"
}

fn ten_minute_days(models: [Model], chargers: [Int]) -> Briefing {
  fence = Fence(List.filled(12, 1000), chargers)
  profiles = models.map(model => Profile { model, base: 0 })
  Briefing(fence, profiles, 2, Schedule(Period { from: 0, to: 600 }))
}

test "a drone gets nothing that it can't fly in a day" {
  slow_to_charge = Model { ..ordinary, speed_kmh: 120, recharge_seconds: 100_000 }
  briefing = ten_minute_days([ordinary, slow_to_charge], [0, 12_000])
  expect after_meeting(briefing, "011111111111") == "000001111111"
}

test "a lap counts a trip past the end that only the short day calls for" {
  briefing = ten_minute_days([ordinary, ordinary], [0, 10_000])
  expect after_meeting(briefing, "001111111111") == "000001111111"
}

type Km = Int where 0 <= it <= 12
type Chargers = List<Km> where 1 <= it.size <= 4
type InnerPost = Int where 1 <= it <= 11
type Pace = Int where 1 <= it <= 4

// These are round numbers, so that every leg and every charge takes whole seconds.
data Build { minutes_per_km: Pace, spare_range_km: Km, charging_seconds_per_km: u8 }

// Returns a model that has the range to reach the whole fence.
fn Build.model(self, chargers: [Int]) -> Model {
  gaps = List.filled_by(chargers.size - 1, n => chargers[n + 1] - chargers[n])
  ends = [2 * chargers[0], 2 * (12_000 - chargers[chargers.size - 1])]
  range = ((gaps + ends).max() else 0) + @spare_range_km * 1000
  recharge_seconds = range / 1000 * Int(@charging_seconds_per_km)
  Model { speed_kmh: 60 / @minutes_per_km, range, recharge_seconds }
}

// Times an aircraft as it flies from the nearest charger to each end, and back to fill up.
fn flown_lap(briefing: Briefing, drone: Int, from: Int, to: Int) -> Int {
  if from == to { return 0 }
  home = briefing.fence.chargers.min_by(charger => max(from - charger, charger - to))
    else panic("a fence has a charger")
  start = Forecast {
    aircraft: Aircraft(briefing.fence, briefing.drones[drone].model, home),
    time: 0,
    stretch: Span { from, to },
  }

  start.after_flying_to(from).after_flying_to(to).after_flying_to(home).time
}

fn longer_lap_by_boundary(briefing: Briefing) -> List<Int> {
  List.filled_by(13, km => {
    max(flown_lap(briefing, 0, 0, km * 1000), flown_lap(briefing, 1, km * 1000, 12_000))
  })
}

test "no other boundary would shorten the longer of the two laps that are really flown" (
  chargers_km: Chargers,
  builds: [Build; 2],
  before: InnerPost,
) {
  chargers = chargers_km.map(km => km * 1000).sorted()
  briefing = briefing_for(builds.map(build => build.model(chargers)), chargers)
  longer_laps = longer_lap_by_boundary(briefing)
  after = after_meeting(briefing, "0".repeat(before) + "1".repeat(12 - before))
  expect after.bytes.is_sorted() and longer_laps[after.count("0")] == longer_laps.min()
}

test "no other boundary within both limits would shorten the longer lap" (
  chargers_km: Chargers,
  builds: [Build; 2],
  limits_km: [InnerPost; 2],
  boundary: InnerPost,
) {
  chargers = chargers_km.map(km => km * 1000).sorted()
  limits = limits_km.map(km => km * 1000)
  briefing = briefing_for(builds.map(build => build.model(chargers)), chargers, limits)
  before = "0".repeat(boundary) + "1".repeat(12 - boundary)
  after = after_meeting(briefing, before)
  (first, last) = (12 - limits_km[1], limits_km[0])
  if first > last {
    expect after.bytes.is_sorted() and after.count("0") == boundary.clamp(last, first)
    return
  }

  longer_laps = longer_lap_by_boundary(briefing)
  expect after.bytes.is_sorted() and first <= after.count("0") <= last
  expect longer_laps[after.count("0")] == longer_laps[first..last + 1].min()
}

type Holder = Int where 0 <= it <= 2
type Run = Int where 1 <= it <= 3

// Otherwise they'd answer each other's hellos for ever.
test "one of two drones always has room to take its share first" (
  runs: [(Holder, Run); 12],
  limits_km: [InnerPost; 2],
) {
  holders = runs.flat_map(((holder, length)) => List.filled(length, Int(holder)))
  briefing = briefing_for([ordinary, ordinary, ordinary], limits: limits_km.map(km => km * 1000))
  var first = Ledger(0, holders[..12]), second = Ledger(1, holders[..12])
  expect take_share(briefing, edit first, 1, first, Roll(3)) is not :peer_goes_first
    or take_share(briefing, edit second, 0, second, Roll(3)) is not :peer_goes_first
}
