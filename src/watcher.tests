// Watches a run, a second at a time, for any breach of the rules in NOTES.md. The watcher goes by
// where the drones physically are, and keeps its own batteries and records. It calls none of the
// drones' rules.
import ./simulation { World }
import ./station { Hours, Station }

pub fn in_seconds(hours: Hours) -> Int { hours.units * 36 / 10 }

// What the watcher knows of one drone. `flown` has the lowest and highest places that it has been
// since each section's last inspection.
data Track { position: Int, charge: F64, flown: List<(Int, Int)> }

data Watcher {
  station: Station,
  posts: List<Int>,
  tracks: List<Track>,
  inspection_times: List<List<Int>>,
}

fn Watcher.new(station: Station) -> Watcher {
  sections = station.sections
  Watcher {
    station,
    posts: List.filled_by(sections.size + 1, n => sections[..n].sum(section => section.km.units)),
    tracks: station.drones.map(drone => {
      base = drone.base_km.units
      Track {
        position: base,
        charge: F64(drone.range_km.units),
        flown: List.filled(sections.size, (base, base)),
      }
    }),
    inspection_times: List.filled(sections.size, []),
  }
}

fn Watcher.check_flight(edit self, id: Int, position: Int) {
  drone = @station.drones[id]
  edit track = @tracks[id]
  moved = (position - track.position).abs()
  expect moved <= drone.speed_kmh * 1000 / 3600 + 1

  range = F64(drone.range_km.units)
  was_at_charger = @station.chargers_km.any(charger => charger.units == track.position)
  if was_at_charger and drone.recharge_minutes == 0 {
    track.charge = range
  } else if was_at_charger and moved == 0 {
    track.charge = min(range, track.charge + range / F64(drone.recharge_minutes * 60))
  }

  if moved == 0 { return }
  track.charge -= F64(moved)
  track.position = position
  for edit extent in track.flown { extent = (min(extent.0, position), max(extent.1, position)) }

  // The millimetre allows for rounding in the watcher's own sums.
  expect @station.chargers_km.any(
    charger => F64((charger.units - position).abs()) <= track.charge + 0.001
  )
}

fn Watcher.check_inspections(edit self, world: World, now: Int) {
  for section, coverage in world.coverage {
    while @inspection_times[section].size < coverage.inspections {
      from = @posts[section]
      to = @posts[section + 1]
      inspector = @tracks.find_where(track => {
        track.flown[section].0 <= from
          and to <= track.flown[section].1
          and (track.position == from or track.position == to)
      })

      id = inspector else panic("section {section} was counted at {now} without being flown")
      @tracks[id].flown[section] = (@tracks[id].position, @tracks[id].position)
      @inspection_times[section].push(now)
    }
  }
}

fn Watcher.check_radio(self, world: World, now: Int) {
  for id, drone in world.fleet.drones {
    for peer, contact in drone.patrol.contacts {
      if contact.last_heard != now { continue }
      expect (@tracks[id].position - @tracks[peer].position).abs() <= @station.radio.range_km.units
      expect not world.is_lost(id) and not world.is_lost(peer)
    }
  }
}

fn Watcher.is_patrolled_by(self, world: World, id: Int, section: Int) -> Bool {
  world.fleet.drones[id].patrol.territory.any(span => {
    span.from <= @posts[section] and @posts[section + 1] <= span.to
  })
}

fn Watcher.can_reach(self, id: Int, section: Int) -> Bool {
  range = @station.drones[id].range_km.units
  chargers = @station.chargers_km.map(charger => charger.units)
  var usable: List<Int> = [@station.drones[id].base_km.units]
  for _ in chargers {
    usable = chargers.filter(charger => usable.any(other => (charger - other).abs() <= range))
  }

  @posts[section..section + 2].all(
    post => usable.any(charger => 2 * (post - charger).abs() <= range)
  )
}

fn Watcher.check_ending(self, world: World, end: Int) {
  survivors = List.filled_by(@tracks.size, id => id).filter(id => not world.is_lost(id))
  for section, times in @inspection_times {
    marks = [0] + times + [end]
    waits = List.filled_by(marks.size - 1, n => marks[n + 1] - marks[n])
    expect waits.max() == world.coverage[section].longest_unchecked(end)

    if survivors.any(id => @can_reach(id, section)) {
      expect survivors.any(id => @is_patrolled_by(world, id, section))
      expect times.any(time => time > end * 3 / 4)
    }
  }
}

pub fn watch(station: Station, seed: Int) {
  end = in_seconds(station.hours)
  var world = World(station, seed), watcher = Watcher(station)
  ids = List.filled_by(station.drones.size, id => id)
  for now in 0..=end {
    world.tick(now)
    for id in ids {
      if not world.is_lost(id) { watcher.check_flight(id, world.position(id, now)) }
    }

    watcher.check_inspections(world, now)
    watcher.check_radio(world, now)
    for section in 0..station.sections.size {
      expect ids.any(id => watcher.is_patrolled_by(world, id, section))
    }
  }

  watcher.check_ending(world, end)
}
