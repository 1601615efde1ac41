// The world that the drones fly in, which moves on a second at a time.
import ./briefing { Briefing }
import ./coverage { Coverage }
import ./fleet { Fleet }
import ./flight { Leg }
import ./station { Station, seconds }

// What a drone is physically doing. On the ground, its leg starts and ends at the same place.
data Body { leg: Leg, since: Int, until: Int }

pub type World {
  pub readonly briefing: Frozen<Briefing>,
  pub readonly fleet: Fleet,
  pub readonly coverage: List<Coverage>,
  bodies: List<Body>,
}

pub fn World.new(station: Station) -> World {
  briefing = Frozen.of(station.briefing())
  World {
    briefing,
    fleet: Fleet(briefing),
    coverage: List.filled(station.sections.size, Coverage()),
    bodies: briefing.drones.map(drone => Body { leg: on_ground(drone.base), since: 0, until: 0 }),
  }
}

pub fn run(station: Station) -> World {
  var world = World(station)
  for now in 0..=seconds(station.hours) { world.tick(now) }
  world
}

fn on_ground(position: Int) -> Leg { Leg { from: position, to: position } }

fn World.tick(edit self, now: Int) {
  for id in 0..@bodies.size {
    if @bodies[id].until <= now { @start_next_action(id, now) }
  }
}

fn World.start_next_action(edit self, id: Int, now: Int) {
  leg = @bodies[id].leg
  if leg.from != leg.to and @fleet.land(id, leg) is some(section) {
    @coverage[section].add_inspection(now)
  }

  action = @fleet.act(id, now)
  @bodies[id] = Body { leg: action.leg else on_ground(leg.to), since: now, until: action.until }
}
