// The manager's file, and the checks on it. The upper limits only keep the arithmetic in range.
import json { Json }
import ./briefing { Briefing, OutOfReach, Profile }
import ./fence { Fence }
import ./flight { Model }
import ./schedule { Period, Schedule, all_day }

pub type Thousandths = Decimal(3)
pub type Km = Thousandths where 0 <= it <= 1_000_000
pub type Limit = Km where it > 0, "has to be more than 0"
pub type Hours = Thousandths where 0 <= it <= 1_000_000
pub type Minutes = Int where 0 <= it <= 1_000_000
pub type Percent = Int where 0 <= it <= 100
pub type Positive = Int where 1 <= it <= 1_000_000
pub type Delay = Int where 1 <= it <= 600  // This bounds how many messages can be in the air.
pub type Name = Text where not it.is_blank(), "can't be blank"

pub data Section { name: Name, km: Km } where km > 0, "a section needs a length"

pub data Outage { from_hour: Hours, to_hour: Hours }
  where from_hour <= to_hour, "an outage can't end before it starts"

pub data DroneEntry {
  name: Name,
  speed_kmh: Positive,
  range_km: Km,
  recharge_minutes: Minutes,
  base_km: Km,
  max_stretch_km: Limit? = none,
  lost_at_hour: Hours? = none,
  radio_outages: List<Outage> = [],
} where range_km > 0, "a drone needs a range"

pub data RadioEntry {
  range_km: Km,
  loss_percent: Percent = 0,
  repeat_percent: Percent = 0,
  max_delay_seconds: Delay = 2,
}

pub data Damage { what: Name, km: Km, hour: Hours = 0 }

pub data Daylight { from_hour: Hours, to_hour: Hours }
  where from_hour < to_hour <= 24, "has to end after it starts, and by hour 24"

pub data Grounding { from_hour: Hours, to_hour: Hours }
  where from_hour <= to_hour, "a grounding can't end before it starts"

pub data Station {
  hours: Hours,
  sections: List<Section>,
  chargers_km: List<Km>,
  drones: List<DroneEntry>,
  radio: RadioEntry,
  missed_meetings: Positive = 2,
  homestead_km: Km = 0,
  damage: List<Damage> = [],
  daylight: Daylight? = none,
  groundings: List<Grounding> = [],
}

pub Station is Json

pub data Invalid { message: Text }

pub fn metres(km: Km) -> Int { km.units }

pub fn seconds(hours: Hours) -> Int { hours.units * 3600 / 1000 }

pub fn km_text(position: Int) -> Text {
  Thousandths.units(position).text().without_trailing_zeros()
}

pub fn parse(source: [u8]) -> Station {
  json.decode_strict<Station>(source) catch e { fail Invalid { message: "{e}" } }
}

// Checks that the station's parts fit together, and returns what the drones may know of it.
pub fn Station.briefing(self) -> Briefing {
  check_names("section", @sections.map(section => section.name))
  check_names("drone", @drones.map(drone => drone.name))
  if @chargers_km.is_empty() { fail Invalid { message: "there has to be a charger" } }

  fence = Fence(@sections.map(section => metres(section.km)), @chargers_km.map(km => metres(km)))
  if Km.of(Thousandths.units(fence.length())) is none {
    fail Invalid { message: "the fence is longer than 1,000,000 km" }
  }

  for km in @chargers_km { check_on_fence(fence, "a charger", km) }
  for damage in @damage { check_on_fence(fence, "damage", damage.km) }
  check_on_fence(fence, "the homestead", @homestead_km)

  schedule = @schedule()
  profiles = @drones.map(drone => drone.profile(fence))
  Briefing(fence, profiles, @missed_meetings, schedule) catch OutOfReach { section } {
    name = @sections[section].name
    when = if schedule.longest_trip() is none { "" } else { " before dark" }
    fail Invalid { message: "no drone can fly all of {name} and get back to a charger{when}" }
  }
}

fn Station.schedule(self) -> Schedule {
  Schedule(
    @daylight.map(daylight => period(daylight.from_hour, daylight.to_hour)) else all_day,
    @groundings.map(grounding => period(grounding.from_hour, grounding.to_hour)),
  )
}

fn period(from: Hours, to: Hours) -> Period { Period { from: seconds(from), to: seconds(to) } }

fn DroneEntry.profile(self, fence: Fence) -> Profile {
  if not fence.chargers.has(metres(@base_km)) {
    fail Invalid { message: "{@name}'s base has to be at a charger" }
  }

  model = Model {
    speed_kmh: @speed_kmh,
    range: metres(@range_km),
    recharge_seconds: @recharge_minutes * 60,
  }

  max_stretch = @max_stretch_km.map(km => metres(km))
  Profile { model, base: metres(@base_km), max_stretch }
}

fn check_names(kind: Str, names: [Name]) {
  if names.is_empty() { fail Invalid { message: "there has to be a {kind}" } }
  var seen = Set<Text>()
  for name in names {
    if seen.has(name) { fail Invalid { message: "two {kind}s are named {name}" } }
    seen.add(name)
  }
}

fn check_on_fence(fence: Fence, what: Str, km: Km) {
  if metres(km) > fence.length() {
    fail Invalid {
      message: "{what} at km {km_text(metres(km))} is past the fence's end at km {km_text(fence.length())}",
    }
  }
}
