// Watches a run, a second at a time, for any breach of the rules in NOTES.md. The watcher goes by
// where the drones physically are, and keeps its own batteries and records. It calls none of the
// drones' rules.
import ./builders { in_seconds }
import ./deeds { Deed }
import ./drone { Miss }
import ./logbook { Finding, Logbook }
import ./reach { ReachModel }
import ./simulation { World }
import ./station { Hours, Station }
import ./timeline { Event }

// A drone on a clear radio is heard at least this often.
const beacon_seconds = 10

// What the watcher knows of one drone.
data Track {
  position: Int,
  charge: F64,
  last_stop: Int,  // The post or charger at which its leg began.
  set_off_at: Int = 0,
  flown: List<(Int, Int)>,  // Its lowest and highest places since it last inspected each section.
  is_lost: Bool = false,
  is_on_air: Bool = true,
  seconds_near: List<Int>,  // How long it has been in earshot of each other drone.
  seconds_owing_news: Int = 0,
  misses: List<Int>,  // How many meetings each other drone has missed since it was last heard.
  searched: List<(Int, Int)>,  // Its lowest and highest places since it last missed each one.
  // What it has seen for itself, or was allowed to hear.
  inspected: List<Int?>,
  findings: Map<Int, Finding> = Map(),
  deeds: List<Deed>,
}

// How things stood at a time that the chart may show. `holds` is by drone, and then by section.
pub data Sample { time: Int, holds: List<List<Bool>>, survivors: List<Int>, events: List<Event> }

pub data Watcher {
  station: Station,
  posts: List<Int>,
  reach: ReachModel,
  ids: List<Int>,
  tracks: List<Track>,
  inspection_times: List<List<Int>>,
  flying_waits: List<List<Int>>,   // The flying time in each of each section's waits.
  sightings: List<List<Finding>>,  // For each piece of damage.
  homestead: Logbook,
  told_at: List<Int?>,
  given_up_on: Set<Int> = Set(),
  events_seen: Int = 0,
  unsampled_events: List<Event> = [],
  samples: List<Sample> = [],
}

fn Watcher.new(station: Station, world: World) -> Watcher {
  sections = station.sections
  reach = ReachModel(station)
  ids = List.filled_by(station.drones.size, id => Int(id))
  expect world.homestead.last_inspected.all(time => time is none)
  expect world.homestead.findings.is_empty()
  Watcher {
    station,
    posts: reach.posts,
    reach,
    ids,
    tracks: ids.map(id => {
      base = station.drones[id].base_km.units
      Track {
        position: base,
        last_stop: base,
        charge: F64(station.drones[id].range_km.units),
        flown: List.filled(sections.size, (base, base)),
        seconds_near: List.filled(ids.size, 0),
        misses: List.filled(ids.size, 0),
        searched: List.filled(ids.size, (base, base)),
        inspected: List.filled(sections.size, none),
        deeds: world.fleet.drones[id].ledger.deeds,
      }
    }),
    inspection_times: List.filled(sections.size, []),
    flying_waits: List.filled(sections.size, [0]),
    sightings: List.filled(station.damage.size, []),
    homestead: world.homestead,
    told_at: List.filled(station.damage.size, none),
  }
}

// Whether the second that begins now is at night or in a grounding.
fn Watcher.is_stop(self, now: Int) -> Bool {
  is_night = @station.daylight is some(light)
    and not (in_seconds(light.from_hour) <= now % 86_400 < in_seconds(light.to_hour))
  is_night or @station.groundings.any(grounding => {
    in_seconds(grounding.from_hour) <= now < in_seconds(grounding.to_hour)
  })
}

fn Watcher.check_mishaps(edit self, world: World, id: Int, now: Int) {
  drone = @station.drones[id]
  edit track = @tracks[id]
  was_lost = track.is_lost
  track.is_lost = drone.lost_at_hour is some(hour) and now >= in_seconds(hour)
  track.is_on_air = not track.is_lost and drone.radio_outages.all(outage => {
    now < in_seconds(outage.from_hour) or now >= in_seconds(outage.to_hour)
  })

  expect world.is_lost(id) == track.is_lost

  losses = world.timeline.pending[@events_seen..].filter_map(event => {
    if event.drone == id and event.happening is :lost(position) { position } else { none }
  })

  expect if track.is_lost == was_lost {
    losses.is_empty()
  } else {
    losses == [world.position(id, now)]
  }
}

fn Watcher.check_flight(edit self, id: Int, position: Int, now: Int) {
  drone = @station.drones[id]
  was_at_charger = @is_charger(@tracks[id].position)
  if @is_stop(now) { expect @is_charger(position) }
  if now > 0 and @is_stop(now - 1) { expect position == @tracks[id].position }

  edit track = @tracks[id]
  moved = (position - track.position).abs()
  expect moved <= drone.speed_kmh * 1000 / 3600 + 1

  range = F64(drone.range_km.units)
  if was_at_charger and drone.recharge_minutes == 0 {
    track.charge = range
  } else if was_at_charger and moved == 0 {
    track.charge = min(range, track.charge + range / F64(drone.recharge_minutes * 60))
  }

  if moved == 0 { return }
  track.charge -= F64(moved)
  track.position = position
  for edit extent in track.searched { extent = (min(extent.0, position), max(extent.1, position)) }

  // The millimetre allows for rounding in the watcher's own sums.
  expect @station.chargers_km.any(
    charger => F64((charger.units - position).abs()) <= track.charge + 0.001
  )

  @note_inspections(id, now)
  if @posts.has(position) or @is_charger(position) { @note_sightings(id, now) }
}

fn Watcher.is_charger(self, position: Int) -> Bool {
  @station.chargers_km.any(charger => charger.units == position)
}

// Notes the damage that was there to be seen on the leg that has just ended.
fn Watcher.note_sightings(edit self, id: Int, now: Int) {
  edit track = @tracks[id]
  length = (track.position - track.last_stop).abs()
  for index, damage in @station.damage {
    along = (damage.km.units - track.last_stop).abs()
    if along + (track.position - damage.km.units).abs() > length { continue }
    time = track.set_off_at + along * (now - track.set_off_at) / length
    if time < in_seconds(damage.hour) { continue }

    finding = Finding { damage: index, time, drone: id }
    @sightings[index].push(finding)
    if time < (track.findings.get(index)?.time else (now + 1)) { track.findings[index] = finding }
  }

  track.last_stop = track.position
}

fn Watcher.note_inspections(edit self, id: Int, now: Int) {
  edit track = @tracks[id]
  for section in 0..track.flown.size {
    edit extent = track.flown[section]
    extent = (min(extent.0, track.position), max(extent.1, track.position))
    if extent.0 <= @posts[section] and @posts[section + 1] <= extent.1 {
      extent = (track.position, track.position)
      track.inspected[section] = now
      @inspection_times[section].push(now)
      @flying_waits[section].push(0)
    }
  }
}

// A drone can only miss another where it might have been heard. Either it's at one of the
// other's sections, or it has flown over all of them that lie between its own.
fn Watcher.has_looked_for(self, id: Int, peer: Int) -> Bool {
  track = @tracks[id]
  sections = List.filled_by(track.deeds.size, section => Int(section))
  theirs = sections.filter(section => track.deeds[section].holder == peer)
  if theirs.any(section => @posts[section] <= track.position <= @posts[section + 1]) { return true }

  own = sections.filter(section => @holds(id, section))
  between = theirs.filter(section => own.any(s => s < section) and own.any(s => s > section))
  (from, to) = track.searched[peer]
  not between.is_empty()
    and between.all(section => from <= @posts[section] and @posts[section + 1] <= to)
}

// A drone gives up after just enough misses, and then takes all of the other's that it can reach.
fn Watcher.check_miss(edit self, world: World, id: Int, miss: Miss, now: Int) {
  expect not @is_stop(now) and @has_looked_for(id, miss.peer)
  @tracks[id].searched[miss.peer] = (@tracks[id].position, @tracks[id].position)
  @tracks[id].misses[miss.peer] += 1
  expect miss.count == @tracks[id].misses[miss.peer] and miss.peer != id
  expect miss.gave_up == (miss.count >= @station.missed_meetings)
  if not miss.gave_up { return }

  @given_up_on.add(miss.peer)
  for section, deed in @tracks[id].deeds {
    if deed.holder == miss.peer and @reach.includes(id, section) {
      expect world.fleet.drones[id].ledger.deeds[section].edition > deed.edition
    }
  }
}

// Only `simulation.run` charts the events, so here they all stay pending.
fn Watcher.check_events(edit self, world: World, now: Int) {
  for event in world.timeline.pending[@events_seen..] {
    if event.happening is :noticed(miss) { @check_miss(world, event.drone, miss, now) }
    @unsampled_events.push(event)
  }

  @events_seen = world.timeline.pending.size
}

fn Watcher.is_heard_at(self, id: Int, position: Int) -> Bool {
  @tracks[id].is_on_air and (@tracks[id].position - position).abs() <= @station.radio.range_km.units
}

fn Watcher.are_in_earshot(self, a: Int, b: Int) -> Bool {
  a != b and @tracks[b].is_on_air and @is_heard_at(a, @tracks[b].position)
}

fn Watcher.check_radio(edit self, world: World, id: Int, now: Int) {
  for peer, contact in world.fleet.drones[id].patrol.contacts {
    if contact.last_heard == now { @tracks[id].misses[peer] = 0 }
    expect contact.misses == @tracks[id].misses[peer]

    if not @are_in_earshot(id, peer) {
      expect contact.last_heard != now
      @tracks[id].seconds_near[peer] = 0
      continue
    }

    @tracks[id].seconds_near[peer] += 1
    if @station.radio.loss_percent == 0 and @tracks[id].seconds_near[peer] >= beacon_seconds {
      expect contact.last_heard is some(time) and now - time < beacon_seconds
    }
  }
}

// Whatever a drone learns that it didn't see or decide for itself, a drone in earshot has to know.
// A message may be late, so its sender may know of something newer by now.
fn Watcher.check_hearsay(edit self, world: World, id: Int) {
  drones = world.fleet.drones
  logbook = drones[id].logbook
  deeds = drones[id].ledger.deeds
  is_unchanged = logbook.last_inspected == @tracks[id].inspected
    and logbook.findings == @tracks[id].findings
    and deeds == @tracks[id].deeds
  if is_unchanged { return }

  peers = @ids.filter(peer => @are_in_earshot(id, peer))
  for section, last in logbook.last_inspected {
    known = @tracks[id].inspected[section]
    if last == known { continue }
    time = last else panic("drone {id} has no record of section {section}'s inspection")
    expect @inspection_times[section].has(time) and time > (known else -1)
    expect peers.any(peer => (drones[peer].logbook.last_inspected[section] else -1) >= time)
  }

  check_findings(
    @tracks[id].findings,
    logbook.findings,
    finding => @sightings[finding.damage].has(finding) and peers.any(peer => {
      drones[peer].logbook.findings.get(finding.damage) is some(theirs)
        and theirs.time <= finding.time
    }),
  )

  for section, deed in deeds {
    if deed == @tracks[id].deeds[section] { continue }
    expect @reach.includes(deed.holder, section)
    expect deed.holder == id
      or peers.any(peer => drones[peer].ledger.deeds[section].edition >= deed.edition)
  }

  @check_limit(id, deeds)
  @tracks[id].inspected = logbook.last_inspected
  @tracks[id].findings = logbook.findings
  @tracks[id].deeds = deeds
}

// No finding is dropped, and one is only replaced by an earlier one.
fn check_findings(
  before: Map<Int, Finding>,
  after: Map<Int, Finding>,
  has_source: fn(Finding) -> Bool,
) {
  expect before.all((damage, _) => after.has(damage))
  for damage, finding in after {
    if before.get(damage) is some(known) {
      if known == finding { continue }
      expect finding.time < known.time
    }

    expect finding.damage == damage and has_source(finding)
  }
}

// The homestead learns only what a drone in earshot knows, and forgets nothing.
fn Watcher.check_homestead(edit self, world: World, now: Int) {
  if world.homestead == @homestead { return }
  expect @station.radio.loss_percent < 100
  callers = @ids.filter(id => @is_heard_at(id, @station.homestead_km.units))
  logbooks = callers.map(id => copy world.fleet.drones[id].logbook)
  for section, last in world.homestead.last_inspected {
    known = @homestead.last_inspected[section]
    if last == known { continue }
    expect (last else -1) > (known else -1)
    expect logbooks.any(logbook => logbook.last_inspected[section] == last)
  }

  check_findings(@homestead.findings, world.homestead.findings, finding => {
    logbooks.any(logbook => logbook.findings.get(finding.damage) == finding)
  })

  for damage, _ in world.homestead.findings { @told_at[damage] = @told_at[damage] else now }
  @homestead = world.homestead
}

// On a clear radio, a drone can't stay near the homestead for long without passing on its news.
fn Watcher.check_news_gets_home(edit self, id: Int) {
  track = @tracks[id]
  is_heard = @station.radio.loss_percent == 0 and @is_heard_at(id, @station.homestead_km.units)
  is_owed = is_heard and track.has_news_for(@homestead)
  @tracks[id].seconds_owing_news = if is_owed { track.seconds_owing_news + 1 } else { 0 }
  expect @tracks[id].seconds_owing_news < beacon_seconds
}

fn Track.has_news_for(self, logbook: Logbook) -> Bool {
  @findings.any((damage, _) => not logbook.findings.has(damage))
    or any section, time in @inspected {
      (time else -1) > (logbook.last_inspected[section] else -1)
    }
}

fn Watcher.holds(self, id: Int, section: Int) -> Bool { @tracks[id].deeds[section].holder == id }

fn Watcher.is_patrolled_by(self, world: World, id: Int, section: Int) -> Bool {
  world.fleet.drones[id].patrol.assignment.territory.any(span => {
    span.from <= @posts[section] and @posts[section + 1] <= span.to
  })
}

pub fn Watcher.longest_wait(self, section: Int) -> Int {
  marks = [0] + @inspection_times[section] + [in_seconds(@station.hours)]
  List.filled_by(marks.size - 1, n => marks[n + 1] - marks[n]).max()
    else panic("a run has two ends")
}

fn Watcher.survivors(self) -> List<Int> { @ids.filter(id => not @tracks[id].is_lost) }

// By the end of a long run, the survivors hold all that they can reach, and are inspecting it.
pub fn Watcher.check_recovery(self) {
  survivors = @survivors()
  for section in @reach.sections_for(survivors) {
    expect survivors.any(id => @holds(id, section))
    expect @inspection_times[section].any(time => time > in_seconds(@station.hours) * 3 / 4)
  }
}

// Returns how far past its limit a drone is, if these are the sections' holders.
fn Watcher.past_limit(self, id: Int, holders: [Int]) -> Int {
  limit = @station.drones[id].max_stretch_km else return 0
  first = holders.find(id) else return 0
  last = holders.find_last_where(holder => holder == id) else first
  max(@posts[last + 1] - @posts[first] - limit.units, 0)
}

fn Watcher.past_limit_with(self, id: Int, section: Int, take holders: List<Int>) -> Int {
  holders[section] = id
  @past_limit(id, holders)
}

// Only covering for another drone can take one further past its limit.
fn Watcher.check_limit(self, id: Int, deeds: [Deed]) {
  before = @past_limit(id, @tracks[id].deeds.map(deed => deed.holder))
  expect @past_limit(id, deeds.map(deed => deed.holder)) <= before
    or @given_up_on.any(other => other != id)
}

fn Watcher.check_opening(self) {
  sections = List.filled_by(@station.sections.size, section => Int(section))
  able = sections.map(section => @ids.filter(id => @reach.includes(id, section)))
  middles = sections.map(section => (@posts[section] + @posts[section + 1]) / 2)
  pairings = sections.flat_map(section => {
    able[section].map(id => ((@tracks[id].position - middles[section]).abs(), id, section))
  })

  nobody = -1
  var holders: List<Int> = List.filled(sections.size, nobody)
  for (_, id, section) in pairings.sorted() {
    if holders[section] == nobody and @past_limit_with(id, section, holders) == 0 {
      holders[section] = id
    }
  }

  places = @ids.map(id => {
    var posts =
      sections.filter(each => holders[each] == id).flat_map(each => copy @posts[each..each + 2])
    if posts.is_empty() { posts.push(@tracks[id].position) }
    posts
  })

  for section in sections.filter(each => holders[each] == nobody) {
    holders[section] = able[section].min_by(id => {
      (places[id].map(place => (place - middles[section]).abs()).sorted()[0], id)
    }) else panic("a drone can reach each section")
  }

  expect @tracks.all(track => track.deeds.map(deed => deed.holder) == holders)
}

fn Watcher.check_second(edit self, world: World, now: Int) {
  if now > 0 and not @is_stop(now - 1) {
    for edit waits in @flying_waits { waits[waits.size - 1] += 1 }
  }

  for id in 0..@tracks.size {
    @check_mishaps(world, id, now)
    if not @tracks[id].is_lost { @check_flight(id, world.position(id, now), now) }
    @tracks[id].set_off_at = world.bodies[id].since
  }

  @check_events(world, now)
  @check_homestead(world, now)
  for id in 0..@tracks.size {
    @check_radio(world, id, now)
    @check_hearsay(world, id)
    @check_news_gets_home(id)
  }

  for section, times in @inspection_times {
    expect world.coverage[section].inspections == times.size
    expect @ids.any(id => @is_patrolled_by(world, id, section))
  }
}

fn Watcher.take_sample(edit self, time: Int) {
  holds = @ids.map(id => @tracks[id].deeds.map(deed => deed.holder == id))
  events = replace(edit @unsampled_events, [])
  @samples.push(Sample { time, holds, survivors: @survivors(), events })
}

fn Watcher.check_ending(self, world: World) {
  for section in 0..@inspection_times.size {
    expect world.longest_unchecked(section) == @longest_wait(section)
    expect @ids.all(id => @is_patrolled_by(world, id, section) == @holds(id, section))
  }
}

pub fn watch(station: Station, seed: Int) -> Watcher {
  end = in_seconds(station.hours)
  var world = World(station, seed)
  var watcher = Watcher(station, world)
  watcher.check_opening()
  watcher.take_sample(0)
  for now in 0..=end {
    world.tick(now)
    watcher.check_second(world, now)
    if now == end or (now >= 60 and now % 60 == 0) { watcher.take_sample(now) }
  }

  watcher.check_ending(world)
  watcher
}
