// The world that the drones fly in, which moves on a second at a time.
import ./briefing { Briefing }
import ./coverage { Coverage }
import ./drone { Miss }
import ./fleet { Fleet }
import ./flight { Leg }
import ./radio { Radio }
import ./station { Station, seconds }
import ./timeline { Territory, Timeline }

const beacon_seconds = 10

// What a drone is physically doing. On the ground, its leg starts and ends at the same place.
data Body { leg: Leg, since: Int, until: Int, is_lost: Bool = false }

fn Body.position(self, now: Int) -> Int {
  if now >= @until { return @leg.to }
  @leg.from + (@leg.to - @leg.from) * (now - @since) / (@until - @since)
}

pub type World {
  pub readonly briefing: Frozen<Briefing>,
  pub readonly fleet: Fleet,
  pub readonly coverage: List<Coverage>,
  pub readonly timeline: Timeline,
  station: Station,
  bodies: List<Body>,
  radio: Radio,
}

pub fn World.new(station: Station, seed: Int) -> World {
  briefing = Frozen.of(station.briefing())
  World {
    briefing,
    fleet: Fleet(briefing),
    coverage: List.filled(station.sections.size, Coverage()),
    timeline: Timeline(),
    station,
    bodies: briefing.drones.map(drone => Body { leg: on_ground(drone.base), since: 0, until: 0 }),
    radio: Radio(station.radio, seed),
  }
}

pub fn run(station: Station, seed: Int) -> World {
  var world = World(station, seed)
  end = seconds(station.hours)
  world.observe(0)
  for now in 0..=end {
    world.tick(now)
    if (now > 0 and now % 60 == 0) or now == end { world.observe(now) }
  }

  world
}

fn on_ground(position: Int) -> Leg { Leg { from: position, to: position } }

fn World.tick(edit self, now: Int) {
  for id in 0..@bodies.size {
    if @bodies[id].is_lost { continue }
    if @station.drones[id].lost_at_hour is some(hour) and seconds(hour) <= now {
      @bodies[id].is_lost = true
      @timeline.note(id, :lost(@bodies[id].position(now)))
    } else if @bodies[id].until <= now {
      @start_next_action(id, now)
    }
  }

  @deliver_messages(now)
  for id in now % beacon_seconds..@bodies.size by beacon_seconds { @send_beacon(id, now) }
}

fn World.observe(edit self, now: Int) {
  territories = List.filled_by(@bodies.size, id => {
    Territory { spans: @fleet.drones[id].patrol.territory, is_lost: @bodies[id].is_lost }
  })

  @timeline.observe(now, territories)
}

fn World.start_next_action(edit self, id: Int, now: Int) {
  leg = @bodies[id].leg
  if leg.from != leg.to and @fleet.land(id, leg) is some(section) {
    @coverage[section].add_inspection(now)
  }

  var misses = List<Miss>()
  action = @fleet.act(id, now, edit misses)
  for miss in misses { @timeline.note(id, :noticed(miss)) }
  @bodies[id] = Body { leg: action.leg else on_ground(leg.to), since: now, until: action.until }
}

fn World.is_on_air(self, id: Int) -> Bool { not @bodies[id].is_lost }

fn World.can_talk(self, a: Int, b: Int, now: Int) -> Bool {
  @is_on_air(a)
    and @is_on_air(b)
    and @radio.spans(@bodies[a].position(now), @bodies[b].position(now))
}

fn World.send_beacon(edit self, from: Int, now: Int) {
  for to in 0..@bodies.size {
    if to != from and @can_talk(from, to, now) and @radio.gets_through() {
      @fleet.deliver_beacon(from, to, now, @radio.arrivals(now))
    }
  }
}

// A message is lost if the drones have drifted out of range since it was sent.
fn World.deliver_messages(edit self, now: Int) {
  var index = 0
  while @fleet.in_air.get(index) is some(packet) {
    if packet.arrives > now {
      index += 1
    } else if @can_talk(packet.message.from, packet.to, now) {
      @fleet.deliver(index, now, @radio.arrivals(now))
    } else {
      @fleet.lose(index)
    }
  }
}
