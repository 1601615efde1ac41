// Whole exchanges between drones that have limits, and a plain model of the rules for those.
import random { Rng }
import ./briefing { Briefing, Profile }
import ./drone { Miss }
import ./exchanges { exchange, exchange_checking }
import ./fence { Fence, Span }
import ./fleet { Fleet }
import ./flight { Model }

// Drone 1 may have a short reach, so drone 0 often starts on both sides of it.
fn draw_briefing(edit rng: Rng, drones: Int) -> Briefing {
  lengths = List.filled_by(rng.between(1, 9), _ => rng.between(1, 4) * 1000)
  km = lengths.sum() / 1000
  bases = List.filled_by(drones, _ => rng.between(0, km) * 1000)
  fence = Fence(lengths, bases)
  profiles = List.filled_by(drones, id => {
    range = if id == 1 { rng.between(1, 2 * km) } else { 2 * km }
    model = Model { speed_kmh: rng.between(1, 4) * 30, range: range * 1000, recharge_seconds: 0 }
    limit = rng.between(1, km.ceil_div(drones - 1))
    Profile { model, base: bases[id], max_stretch: limit * 1000 }
  })

  Briefing(fence, profiles, 2)
}

fn stretch_of(briefing: Briefing, holders: [Int], id: Int) -> Span? {
  last = try holders.find_last_where(holder => holder == id)
  Span { from: briefing.fence.posts[try holders.find(id)], to: briefing.fence.posts[last + 1] }
}

fn metres_past(briefing: Briefing, holders: [Int], id: Int) -> Int {
  span = stretch_of(briefing, holders, id) else return 0
  limit = briefing.drones[id].max_stretch else return 0
  max(span.to - span.from - limit, 0)
}

// The lowest wins: metres past the limits, then the longer lap, then sections moved.
fn score(briefing: Briefing, after: [Int]) -> (Int, Int, Int) {
  laps = [0, 1].map(id => briefing.lap_seconds(id, stretch_of(briefing, after, id)))
  moves = List.filled_by(after.size, section => after[section] != briefing.opening_holders[section])
  past = [0, 1].sum(id => metres_past(briefing, after, id))
  (past, max(laps[0], laps[1]), moves.count(has_moved => has_moved))
}

fn may_take_start(briefing: Briefing, id: Int) -> Bool {
  before = briefing.opening_holders
  ours = stretch_of(briefing, before, id) else return true
  theirs = stretch_of(briefing, before, 1 - id) else return true
  is_on_both_sides = before.first() == before.last()
  is_on_both_sides or ours.from < theirs.from
}

// Returns each section's holder, for every division that a bargain may choose.
fn allowed_divisions(briefing: Briefing) -> List<List<Int>> {
  before = briefing.opening_holders
  var allowed = List<List<Int>>()
  for left in [0, 1].filter(id => may_take_start(briefing, id)) {
    for post in 0..=before.size {
      after = List.filled_by(before.size, section => {
        id = if section < post { left } else { 1 - left }
        if briefing.can_reach(id, section) { id } else { 1 - id }
      })

      total = score(briefing, after).0
      is_no_further =
        [0, 1].all(id => metres_past(briefing, after, id) <= metres_past(briefing, before, id))
      if is_no_further and total < score(briefing, before).0 { allowed.push(after) }
    }
  }

  allowed
}

fn holders_known_to(fleet: Fleet, id: Int) -> List<Int> {
  fleet.drones[id].ledger.deeds.map(deed => deed.holder)
}

fn check_bargain(briefing: Briefing, starter: Int) {
  before = briefing.opening_holders
  var fleet = Fleet(Frozen.of(briefing))
  messages = exchange_checking(edit fleet, starter, peer: 1 - starter, now: 0, check: partway => {
    for id in 0..2 {
      expect metres_past(briefing, holders_known_to(partway, id), id)
        <= metres_past(briefing, before, id)
    }
  })

  after = holders_known_to(fleet, 0)
  expect messages <= 4 and holders_known_to(fleet, 1) == after

  // boundary.tests has the bargains of drones that are within their limits already.
  if score(briefing, before).0 == 0 { return }
  allowed = allowed_divisions(briefing)
  expect if allowed.is_empty() { after == before } else { allowed.has(after) }
  expect allowed.all(other => score(briefing, after) <= score(briefing, other))
}

test "a bargain leaves two drones as little past their limits as the rules allow" (seed: u32) {
  var rng = random.new(seed)
  for _ in 0..200 {
    check_bargain(draw_briefing(edit rng, drones: 2), starter: rng.below(2))
  }
}

fn is_within_limits(briefing: Briefing, fleet: Fleet) -> Bool {
  every id in 0..fleet.drones.size { metres_past(briefing, holders_known_to(fleet, id), id) == 0 }
}

test "three drones fit their limits again after one has given up on both the others" (seed: u32) {
  var rng = random.new(seed)
  for _ in 0..200 {
    briefing = draw_briefing(edit rng, drones: 3)
    var fleet = Fleet(Frozen.of(briefing)), now = 0, misses = List<Miss>()
    if not is_within_limits(briefing, fleet) { continue }
    while holders_known_to(fleet, 0).any(id => id != 0) {
      now = fleet.act(0, now, edit misses).until
    }

    // The other two have kept in touch. Then all three meet, in any order.
    exchange(edit fleet, starter: 2, peer: 1, now: now)
    for day in 1..40 {
      peer = rng.below(3)
      starter = (peer + rng.between(1, 2)) % 3
      exchange(edit fleet, starter, peer, now + day * 86_400)
    }

    expect is_within_limits(briefing, fleet)
  }
}
