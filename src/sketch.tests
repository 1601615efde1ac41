// Generated stations. Every sketch makes a station that the program accepts.
import random { Rng }
import ./builders { grounded, thousandths }
import ./station {
  Damage, Daylight, Delay, DroneEntry, Grounding, Hours, Outage, Percent, RadioEntry, Section,
  Station, Thousandths, seconds,
}

pub type Length = Int where 200 <= it <= 2000
pub type Speed = Int where 30 <= it <= 120
pub type Range = Int where 1 <= it <= 20_000
pub type Recharge = Int where 0 <= it <= 10
pub type RadioRange = Int where 0 <= it <= 3000
pub type MissLimit = Int where 1 <= it <= 3
pub type Millihours = Int where 0 <= it <= 6000

// A place is often at a post, since that's where the ties are.
pub type Place = post(u8) | along(u16)

pub type Lengths = List<Length> where 1 <= it.size <= 12
pub type Chargers = List<Place> where 1 <= it.size <= 5
pub type Drones = List<DroneSketch> where 1 <= it.size <= 6
pub type Outages = List<OutageSketch> where it.size <= 3
pub type Breaks = List<DamageSketch> where it.size <= 4

pub data OutageSketch { from: Millihours, lasts: Millihours }

pub data DamageSketch { place: Place, at: Millihours }

pub data DroneSketch {
  speed: Speed,
  range: Range,
  recharge: Recharge = 0,
  base: u8,
  lost_at: Millihours? = none,
  outages: Outages = [],
}

pub data Sketch {
  lengths: Lengths,
  chargers: Chargers,
  drones: Drones,
  radio_range: RadioRange,
  loss: Percent = 0,
  repeats: Percent = 0,
  delay: Delay = 1,
  miss_limit: MissLimit,
  homestead: Place = :post(0),
  damage: Breaks = [],
}

// A test's own parameters lean toward short lists and small numbers. This spreads them evenly.
pub fn drawn(seed: Int) -> Sketch {
  var rng = random.new(seed)
  Sketch {
    lengths: List.filled_by(rng.between(1, 12), _ => Length(rng.between(200, 2000))),
    chargers: List.filled_by(rng.between(1, 5), _ => draw_place(edit rng)),
    drones: List.filled_by(rng.between(1, 6), _ => draw_drone(edit rng)),
    radio_range: rng.between(0, [0, 100, 1000, 3000][rng.below(4)]),
    loss: rng.between(0, [0, 50, 100][rng.below(3)]),
    repeats: rng.between(0, 100),
    delay: rng.between(1, [2, 20, 600][rng.below(3)]),
    miss_limit: rng.between(1, 3),
    homestead: draw_place(edit rng),
    damage: List.filled_by(rng.between(0, 4), _ => {
      DamageSketch { place: draw_place(edit rng), at: rng.between(0, 6000) }
    }),
  }
}

// Leaves out losses and outages, and gives the drones a clear radio of at least 1 km.
pub fn Sketch.without_mishaps(take self) -> Sketch {
  for edit drone in @drones { drone = DroneSketch { ..drone, lost_at: none, outages: [] } }
  Sketch { ..self, radio_range: max(@radio_range, 1000), loss: 0, repeats: 0, delay: 2 }
}

fn draw_place(edit rng: Rng) -> Place {
  if rng.below(2) == 0 { :post(u8(rng.below(256))) } else { :along(u16(rng.below(65_536))) }
}

fn draw_drone(edit rng: Rng) -> DroneSketch {
  DroneSketch {
    speed: rng.between(30, 120),
    range: rng.between(1, [6000, 20_000][rng.below(2)]),
    recharge: rng.between(0, 10),
    base: u8(rng.below(256)),
    lost_at: if rng.below(3) == 0 { Millihours(rng.between(0, 6000)) } else { none },
    outages: List.filled_by(rng.between(0, [0, 3][rng.below(2)]), _ => {
      OutageSketch { from: rng.between(0, 6000), lasts: rng.between(0, 6000) }
    }),
  }
}

fn Sketch.length(self) -> Int { @lengths.sum(each => Int(each)) }

fn Sketch.km(self, place: Place) -> Thousandths {
  thousandths(match place {
    :post(n) => @lengths[..Int(n) % (@lengths.size + 1)].sum(each => Int(each))
    :along(n) => Int(n) * 97 % (@length() + 1)
  })
}

fn Sketch.drone(self, id: Int) -> DroneEntry {
  drone = @drones[id]
  DroneEntry {
    name: "d{id}",
    speed_kmh: drone.speed,
    range_km: thousandths(drone.range),
    recharge_minutes: drone.recharge,
    base_km: @km(@chargers[Int(drone.base) % @chargers.size]),
    lost_at_hour: drone.lost_at.map(time => thousandths(time)),
    radio_outages: drone.outages.map(each => {
      Outage { from_hour: thousandths(each.from), to_hour: thousandths(each.from + each.lasts) }
    }),
  }
}

pub fn Sketch.station(self, hours: Hours) -> Station {
  station = Station {
    hours,
    sections: List.filled_by(@lengths.size, n => {
      Section { name: "s{n}", km: thousandths(@lengths[n]) }
    }),
    chargers_km: @chargers.map(place => @km(place)),
    drones: List.filled_by(@drones.size, id => @drone(id)),
    radio: RadioEntry {
      range_km: thousandths(@radio_range),
      loss_percent: @loss,
      repeat_percent: @repeats,
      max_delay_seconds: @delay,
    },
    missed_meetings: @miss_limit,
    homestead_km: @km(@homestead),
    damage: List.filled_by(@damage.size, n => {
      Damage { what: "break{n}", km: @km(@damage[n].place), hour: thousandths(@damage[n].at) }
    }),
  }

  within_reach(station)
}

// A station with a section that nobody can reach is refused, so this gives one drone the range.
fn within_reach(take station: Station) -> Station {
  if is_refused(station) {
    station.drones[0].range_km = thousandths(2 * station.sections.sum(section => section.km.units))
  }

  station
}

// Gives most of the drones a limit, which is often the distance between two posts, or a metre off.
pub fn with_limits(take station: Station, seed: Int) -> Station {
  var rng = random.new(seed + 2)
  lengths = station.sections.map(section => Int(section.km.units))
  for edit drone in station.drones {
    if rng.below(4) == 0 { continue }
    first = rng.below(lengths.size)
    exact = lengths[first..rng.between(first + 1, lengths.size)].sum()
    limit = one_of(edit rng, [exact, exact + 1, max(exact - 1, 1), rng.between(1, lengths.sum())])
    drone.max_stretch_km = thousandths(limit)
  }

  station
}

// Adds a night, groundings or both. Days are of any length, and groundings are over by hour 24.
pub fn with_stops(take station: Station, seed: Int) -> Station {
  var rng = random.new(seed + 1)
  station.groundings = List.filled_by(one_of(edit rng, [0, 1, 3, 12]), _ => {
    from = rng.between(0, one_of(edit rng, [300, 18_000]))
    to = from + rng.between(0, one_of(edit rng, [1, 100, 1000, 6000]))
    Grounding { from_hour: thousandths(from), to_hour: thousandths(to) }
  })

  if not station.groundings.is_empty() and rng.below(4) == 0 { return station }
  dawn = rng.between(0, one_of(edit rng, [0, 100, 12_000]))
  with_daylight(station, dawn, rng.between(1, one_of(edit rng, [1, 1000, 24_000])))
}

// Gives the drones big batteries that may take hours to fill, and a clear radio of 1 km.
pub fn with_slow_charging(take station: Station, seed: Int) -> Station {
  var rng = random.new(seed + 3)
  station.radio = RadioEntry { range_km: 1 }
  for edit drone in station.drones {
    range = one_of(edit rng, [0, 30_000, 60_000]) + drone.range_km.units
    drone.range_km = thousandths(range)
    drone.recharge_minutes = range * one_of(edit rng, [0, 4, 8]) / 1000
  }

  station
}

// Grounds the drones all through the run. The gaps fit the survivors' trips, often only just, and
// may not fit a lost drone's.
pub fn with_repeated_groundings(station: Station, seed: Int) -> Station {
  var rng = random.new(seed + 4)
  var gap = rng.between(100, one_of(edit rng, [100, 4000, 8000]))
  while not fits_survivors_trips(station, thousandths(gap)) { gap += 10 }
  lasts = rng.between(1, gap)
  grounded(station, every_hours: thousandths(gap + lasts), for_hours: thousandths(lasts))
}

fn fits_survivors_trips(station: Station, gap: Hours) -> Bool {
  briefing = station.briefing()
  every id, drone in briefing.drones {
    reach = briefing.aircraft[id].pace.reach(drone.base, seconds(gap) - 1)
    station.drones[id].lost_at_hour is not none or every section in 0..station.sections.size {
      reach.covers(briefing.fence.section(section)) == briefing.can_reach(id, section)
    }
  }
}

// Gives the station the shortest days, of at least `length`, in which it isn't refused. Both
// numbers are thousandths of an hour.
pub fn with_daylight(station: Station, dawn: Int, length: Int) -> Station {
  lengths = List.filled_by(24_001 - length, n => length + n)
  refused = lengths.partition_point(each => is_refused(lit_for(station, dawn, each)))
  lit_for(station, dawn, lengths[refused])
}

fn lit_for(station: Station, dawn: Int, length: Int) -> Station {
  to = min(dawn + length, 24_000)
  Station {
    ..station,
    daylight: Daylight { from_hour: thousandths(to - length), to_hour: thousandths(to) },
  }
}

fn is_refused(station: Station) -> Bool {
  _ = station.briefing() catch _ { return true }
  false
}

// A station whose numbers are mostly at the ends of what the file allows, with up to 30 drones.
pub fn odd_station(seed: Int) -> Station {
  var rng = random.new(seed)
  lengths = List.filled_by(rng.between(1, 5), _ => one_of(edit rng, [1, 2, 3, 500, 100_000_000]))
  length = lengths.sum()
  posts = List.filled_by(lengths.size + 1, n => lengths[..n].sum())
  places = posts.flat_map(post => [max(post - 1, 0), post, min(post + 1, length)])
  chargers = List.filled_by(rng.between(1, 4), _ => one_of(edit rng, places))
  times = [0, 1, 17, 50, 99, 100]

  drones = List.filled_by(one_of(edit rng, [1, 2, 3, 11, 30]), id => {
    from = one_of(edit rng, times)
    to = from + one_of(edit rng, times)
    DroneEntry {
      name: "d{id}",
      speed_kmh: one_of(edit rng, [1, 4, 36, 1_000_000]),
      range_km: thousandths(one_of(edit rng, [1, 2, 3, 1000, 1_000_000_000])),
      recharge_minutes: one_of(edit rng, [0, 1, 1_000_000]),
      base_km: thousandths(one_of(edit rng, chargers)),
      lost_at_hour: if rng.below(3) == 0 {
        Hours(thousandths(one_of(edit rng, times)))
      } else {
        none
      },
      radio_outages: [Outage { from_hour: thousandths(from), to_hour: thousandths(to) }],
    }
  })

  within_reach(Station {
    hours: thousandths(one_of(edit rng, [0, 1, 100, 100, 333, 333])),
    sections: List.filled_by(lengths.size, n => Section {
      name: "s{n}",
      km: thousandths(lengths[n]),
    }),
    chargers_km: chargers.map(place => thousandths(place)),
    drones,
    radio: RadioEntry {
      range_km: thousandths(one_of(edit rng, [0, 1, 100, 1_000_000_000])),
      loss_percent: one_of(edit rng, [0, 0, 50, 100]),
      repeat_percent: one_of(edit rng, [0, 100]),
      max_delay_seconds: one_of(edit rng, [1, 600]),
    },
    missed_meetings: one_of(edit rng, [1, 2, 1_000_000]),
    homestead_km: thousandths(one_of(edit rng, places)),
    damage: List.filled_by(rng.between(0, 4), n => {
      km = thousandths(one_of(edit rng, places))
      Damage { what: "hole {n % 2}", km, hour: thousandths(one_of(edit rng, times)) }
    }),
  })
}

fn one_of(edit rng: Rng, choices: [Int]) -> Int { choices[rng.below(choices.size)] }
