// The world that the drones fly in, which moves on a second at a time.
import ./body { Body }
import ./briefing { Briefing }
import ./coverage { Coverage }
import ./drone { Drone, Miss }
import ./fleet { Fleet, inspection_count, is_truthful, was_inspected }
import ./logbook { Finding, Logbook }
import ./radio { Radio }
import ./station { Station, metres, seconds }
import ./timeline { Territory, Timeline }

const beacon_seconds = 10

pub type World {
  pub readonly briefing: Frozen<Briefing>,
  pub readonly fleet: Fleet,
  pub readonly bodies: List<Body>,
  pub readonly coverage: List<Coverage>,
  pub readonly timeline: Timeline,
  pub readonly sightings: Logbook,  // All the damage that was seen, even if no word of it got home.
  pub readonly homestead: Logbook,
  pub readonly reported_at: Map<Int, Int> = Map(),  // When the homestead heard of each damage.
  flying_coverage: List<Coverage>,                  // Its clock stands still during stops.
  station: Station,
  radio: Radio,
  clock: Int = 0,  // The second that's being played out, or is next.
}
  claim @bodies.size == @fleet.drones.size == @briefing.drones.size
  claim @radio.settings == @station.radio

  // No drone is wrong about where it is, or believes that it has more charge than it does.
  claim every id, body in @bodies {
    body.chargers == @briefing.fence.chargers
      and body.model == @briefing.drones[id].model
      and body.bears_out(@fleet.drones[id].patrol.aircraft)
  }

  // Each action is in flying time or at a charger, and leaves time to reach one before a stop.
  claim every id, body in @bodies {
    @fleet.drones[id].patrol.aircraft.schedule == @briefing.schedule
      and @fleet.drones[id].patrol.aircraft.is_in_time(body.until)
      and (body.is_parked() or @briefing.schedule.is_clear(body.since, body.until))
      and (body.is_lost or body.since <= @clock <= body.until)
  }

  // Inspections are made from just the legs that were flown to their end.
  claim every id, drone in @fleet.drones {
    drone.pass.fence == @briefing.fence and drone.pass.landings == @bodies[id].landings
  }

  // The homestead is never told of an inspection that wasn't flown.
  claim is_truthful(@homestead, @fleet.drones)

  // The tally has every inspection that was flown, and no others.
  claim every section, coverage in @coverage {
    coverage.inspections == inspection_count(@fleet.drones, section)
  }
  claim every section, coverage in @coverage {
    every time: Int {
      coverage.times.has(time) == was_inspected(@fleet.drones, section, time)
    }
  }

pub fn World.new(station: Station, seed: Int) -> World {
  briefing = Frozen.of(station.briefing())
  World {
    briefing,
    fleet: Fleet(briefing),
    coverage: List.filled(station.sections.size, Coverage()),
    flying_coverage: List.filled(station.sections.size, Coverage()),
    timeline: Timeline(),
    sightings: Logbook(station.sections.size),
    homestead: Logbook(station.sections.size),
    station,
    bodies: briefing.drones.map(drone => Body(briefing.fence, drone.model, drone.base)),
    radio: Radio(station.radio, seed),
  }
}

pub fn run(station: Station, seed: Int) -> World {
  // Nothing gets around the claims on `talk`, which say who may hear whom.
  claim never uses Drone.hear except [World.talk]
  claim never uses Drone.hear_beacon except [World.talk]
  claim never uses World.tell_homestead except [World.talk]

  var world = World(station, seed)
  end = seconds(station.hours)
  world.observe(0)
  for now in 0..=end {
    world.tick(now)
    if (now > 0 and now % 60 == 0) or now == end { world.observe(now) }
  }

  world
}

pub fn World.position(self, id: Int, now: Int) -> Int { @bodies[id].position(now) }

pub fn World.is_lost(self, id: Int) -> Bool { @bodies[id].is_lost }

spec fn World.went_unchecked(self, section: Int, from: Int, to: Int) -> Bool {
  0 <= from <= to <= @station.hours.units * 3600 / 1000
    and every time in from + 1..to { not was_inspected(@fleet.drones, section, time) }
}

// Call this once the run is over.
pub fn World.longest_unchecked(self, section: Int) -> Int {
  require 0 <= section < @coverage.size
    and @coverage[section].last_checked <= seconds(@station.hours)
  claim every from: Int, to: Int {
    if @went_unchecked(section, from, to) { to - from <= result }
  }

  claim any from: Int { @went_unchecked(section, from, from + result) }

  @coverage[section].longest_unchecked(seconds(@station.hours))
}

// Returns the most flying time within one of a section's waits, once the run is over.
pub fn World.longest_in_flying_time(self, section: Int) -> Int {
  end = @briefing.schedule.flying_time(seconds(@station.hours))
  @flying_coverage[section].longest_unchecked(end)
}

// Call this once for each second, in order.
pub fn World.tick(edit self, now: Int) {
  require now == @clock

  // Every drone that isn't lost spends each second of a stop on the ground at a charger.
  claim every body in @bodies {
    @briefing.schedule.is_flying_time(now) or body.is_lost or body.is_parked()
  }

  // With no drone in earshot, the homestead learns nothing.
  claim @has_caller(now) or @has_no_news_since(old self)

  for id in 0..@bodies.size {
    invariant @are_busy(id, now)

    if @bodies[id].is_lost { continue }
    if @station.drones[id].lost_at_hour is some(hour) and seconds(hour) <= now {
      @bodies[id].lose()
      @timeline.note(id, :lost(@position(id, now)))
    } else {
      // An action may take no time, if the drone's battery is swapped and not charged.
      while @bodies[id].until <= now {
        invariant @are_busy(id, now)

        @start_next_action(id, now)
      }
    }
  }

  @talk(now)
  @clock += 1
}

fn World.observe(edit self, now: Int) {
  territories = List.filled_by(@bodies.size, id => {
    Territory { spans: @fleet.drones[id].patrol.assignment.territory, is_lost: @bodies[id].is_lost }
  })

  @timeline.observe(now, territories)
}

spec fn World.is_due(self, id: Int, now: Int) -> Bool {
  0 <= id < @bodies.size and not @bodies[id].is_lost and @bodies[id].until <= now and now == @clock
}

spec fn World.has_moved_only(self, id: Int, before: World) -> Bool {
  @bodies.size == before.bodies.size
    and every other, body in @bodies { other == id or identical(body, before.bodies[other]) }
}

// Whether the first `count` drones each have an action for the second that begins now.
spec fn World.are_busy(self, count: Int, now: Int) -> Bool {
  every id, body in @bodies { id >= count or body.is_lost or now < body.until }
}

fn World.start_next_action(edit self, id: Int, now: Int) {
  proved require @is_due(id, now)
  claim @clock == now and not @bodies[id].is_lost and @has_moved_only(id, old self)

  if @bodies[id].is_flying() { @finish_leg(id, now) }

  var misses = List<Miss>()
  action = @fleet.act(id, now, edit misses)
  for miss in misses { @timeline.note(id, :noticed(miss)) }
  prove (action.leg is none and @bodies[id].is_parked())
    or @briefing.schedule.is_clear(now, action.until)
  @bodies[id].begin(action, now)
}

fn World.finish_leg(edit self, id: Int, now: Int) {
  proved require @is_due(id, now) and @bodies[id].is_flying()
  claim @is_due(id, now) and not @bodies[id].is_flying() and @has_moved_only(id, old self)

  body = @bodies[id]
  var seen = List<Finding>()
  for index, damage in @station.damage {
    if body.time_over(metres(damage.km)) is some(time) and time >= seconds(damage.hour) {
      seen.push(Finding { damage: index, time, drone: id })
    }
  }

  for finding in seen { @sightings.add_finding(finding) }
  landing = @bodies[id].land(now)
  if @fleet.land(id, landing, seen) is some(section) {
    @coverage[section].add_inspection(now)
    @flying_coverage[section].add_inspection(@briefing.schedule.flying_time(now))
  }
}

spec fn World.has_working_radio(self, id: Int, now: Int) -> Bool {
  body = @bodies.get(id) else return false
  entry = @station.drones.get(id) else return false
  not body.is_lost and every outage in entry.radio_outages {
    now < outage.from_hour.units * 3600 / 1000 or outage.to_hour.units * 3600 / 1000 <= now
  }
}

spec fn World.is_heard_at(self, id: Int, place: Int, now: Int) -> Bool {
  @has_working_radio(id, now)
    and (@bodies[id].place(now) - place).abs() <= @station.radio.range_km.units
}

spec fn World.are_in_earshot(self, a: Int, b: Int, now: Int) -> Bool {
  @has_working_radio(b, now) and @is_heard_at(a, @bodies[b].place(now), now)
}

spec fn World.is_heard_at_home(self, id: Int, now: Int) -> Bool {
  @is_heard_at(id, @station.homestead_km.units, now)
}

spec fn World.has_caller(self, now: Int) -> Bool {
  any id in 0..@bodies.size { @is_heard_at_home(id, now) }
}

spec fn World.has_no_news_since(self, before: World) -> Bool {
  identical(@homestead, before.homestead) and identical(@reported_at, before.reported_at)
}

// Carries one second of radio traffic.
fn World.talk(edit self, now: Int) {
  claim before Drone.hear(drone, message, _) {
    (old self).are_in_earshot(message.from, drone.ledger.owner, now)
  }

  claim before Drone.hear_beacon(drone, peer, _, _) {
    (old self).are_in_earshot(peer, drone.ledger.owner, now)
  }

  claim before World.tell_homestead(_, id, _) { (old self).is_heard_at_home(id, now) }
  claim @has_caller(now) or @has_no_news_since(old self)

  @deliver_messages(now)
  for id in now % beacon_seconds..@bodies.size by beacon_seconds { @send_beacon(id, now) }
}

fn World.is_on_air(self, id: Int, now: Int) -> Bool {
  outages = @station.drones[id].radio_outages
  not @bodies[id].is_lost
    and not outages.any(outage => seconds(outage.from_hour) <= now < seconds(outage.to_hour))
}

fn World.can_talk(self, a: Int, b: Int, now: Int) -> Bool {
  @is_on_air(a, now) and @is_on_air(b, now) and @radio.spans(@position(a, now), @position(b, now))
}

// The homestead only listens. It takes a copy of the records of any drone whose beacon it hears.
fn World.call_homestead(edit self, id: Int, now: Int) {
  is_close = @radio.spans(@position(id, now), metres(@station.homestead_km))
  if is_close and @radio.gets_through() { @tell_homestead(id, now) }
}

fn World.tell_homestead(edit self, id: Int, now: Int) {
  @homestead.merge(@fleet.drones[id].logbook)
  for damage, _ in @homestead.findings { _ = @reported_at.get_or_insert(damage, now) }
}

fn World.send_beacon(edit self, from: Int, now: Int) {
  claim @is_heard_at_home(from, now) or @has_no_news_since(old self)

  if not @is_on_air(from, now) { return }
  @call_homestead(from, now)
  for to in 0..@bodies.size {
    if to != from and @can_talk(from, to, now) and @radio.gets_through() {
      @fleet.deliver_beacon(from, to, now, @radio.arrivals(now))
    }
  }
}

// A message is lost if the drones have drifted out of range since it was sent.
fn World.deliver_messages(edit self, now: Int) {
  var index = 0
  while @fleet.in_air.get(index) is some(packet) {
    if packet.arrives > now {
      index += 1
    } else if @can_talk(packet.message.from, packet.to, now) {
      @fleet.deliver(index, now, @radio.arrivals(now))
    } else {
      @fleet.lose(index)
    }
  }
}
