// A plain model of which sections each drone can reach. It goes by the station file alone, and
// shares no code with the drones' own reckoning.
import ./builders { in_seconds }
import ./station { Station }

pub data ReachModel { station: Station, posts: List<Int> }

pub fn ReachModel.new(station: Station) -> ReachModel {
  sections = station.sections
  posts = List.filled_by(sections.size + 1, n => sections[..n].sum(section => section.km.units))
  ReachModel { station, posts }
}

// Whether a drone can fly between two places this many times, on one battery and in one day.
fn ReachModel.can_make_trip(self, id: Int, a: Int, b: Int, times: Int) -> Bool {
  drone = @station.drones[id]
  if times * (a - b).abs() > drone.range_km.units { return false }
  light = @station.daylight else return true
  day = in_seconds(light.to_hour) - in_seconds(light.from_hour)

  places = @posts + @station.chargers_km.map(charger => charger.units)
  way = places.filter(place => min(a, b) <= place <= max(a, b)).sorted()
  legs = List.filled_by(way.size - 1, n => way[n + 1] - way[n])
  day == 86_400 or times * legs.sum(leg => (leg * 3600).ceil_div(drone.speed_kmh * 1000)) <= day
}

pub fn ReachModel.includes(self, id: Int, section: Int) -> Bool {
  chargers = @station.chargers_km.map(charger => charger.units)
  var usable: List<Int> = [@station.drones[id].base_km.units]
  for _ in chargers {
    usable = chargers.filter(charger => usable.any(other => @can_make_trip(id, other, charger, 1)))
  }

  @posts[section..section + 2].all(post => usable.any(charger => {
    @can_make_trip(id, charger, post, 2)
      or usable.any(next => charger < post < next and @can_make_trip(id, charger, next, 1))
  }))
}

// Returns the sections that any of these drones can reach.
pub fn ReachModel.sections_for(self, ids: [Int]) -> List<Int> {
  sections = List.filled_by(@station.sections.size, section => Int(section))
  sections.filter(section => ids.any(id => @includes(id, section)))
}
