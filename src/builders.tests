// Builds the stations that tests write out by hand. Label each number, so that a call can be read.
import ./station {
  DroneEntry, Grounding, Hours, Km, Limit, Minutes, Name, Positive, RadioEntry, Section, Station,
  Thousandths,
}

pub fn thousandths(count: Int) -> Thousandths { Thousandths.units(count) }

pub fn km(count: Int) -> Km { thousandths(count * 1000) }

// The tests' own conversion, which they don't share with the program.
pub fn in_seconds(hours: Hours) -> Int { hours.units * 36 / 10 }

// `station_of` numbers the drones that have this name.
const unnamed: Name = "drone"

pub fn flyer(
  name: Name = unnamed,
  base_km: Km = 0,
  speed_kmh: Positive = 60,
  range_km: Km = 60,
  recharge_minutes: Minutes = 30,
  limit_km: Limit? = none,
  lost_at_hour: Hours? = none,
) -> DroneEntry {
  DroneEntry {
    name,
    speed_kmh,
    range_km,
    recharge_minutes,
    base_km,
    max_stretch_km: limit_km,
    lost_at_hour,
  }
}

const section_names: List<Name> = ["Gate", "Bore", "Creek", "Ridge", "Claypan", "Corner"]

// Sections are numbered once the names run out.
pub fn sections_of(lengths_km: [Km], names: [Name] = section_names) -> List<Section> {
  List.filled_by(lengths_km.size, n => {
    Section { name: if n < names.size { names[n] } else { "section {n}" }, km: lengths_km[n] }
  })
}

const twelve_sections = sections_of(List.filled(12, km(5)))
const every_10_km: List<Km> = [0, 10, 20, 30, 40, 50, 60]

// By default, it's a day on 60 km of fence. The radio is clear, and spans 1 km.
pub fn station_of(
  drones: [DroneEntry],
  sections: [Section] = twelve_sections,
  chargers_km: [Km] = every_10_km,
  hours: Hours = 24,
) -> Station {
  var named = copy drones
  for id, edit drone in named {
    if drone.name == unnamed { drone.name = "drone {id}" }
  }

  Station {
    hours,
    sections: copy sections,
    chargers_km: copy chargers_km,
    drones: named,
    radio: RadioEntry { range_km: 1 },
  }
}

// Grounds the drones at each multiple of `every_hours`, until the run ends.
pub fn grounded(take station: Station, every_hours: Hours, for_hours: Hours) -> Station {
  for from in every_hours.units..station.hours.units by every_hours.units {
    from_hour = thousandths(from)
    station.groundings.push(Grounding { from_hour, to_hour: from_hour + for_hours })
  }

  station
}
