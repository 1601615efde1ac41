// Where two neighbors put their boundary. Both work it out from the same deeds, and each takes what
// falls to it.
import ./briefing { Briefing }
import ./deeds { Ledger }
import ./fence { Span, join }
import ./roll { Roll }

// One way for two drones to divide the sections that both can reach.
data Division {
  left: Int,
  left_count: Int,
  excess: Int,  // The metres past both limits, in total.
  longer_lap: Int,
  sections_moved: Int,
}

// One of the two drones, as the bargain began.
data Party { id: Int, stretch: Span?, excess: Int }

fn Party.new(briefing: Briefing, ledger: Ledger, id: Int) -> Party {
  stretch = briefing.fence.stretch(ledger.sections_of(id))
  Party { id, stretch, excess: briefing.drones[id].excess(stretch) }
}

// Whether a drone's stretch ends up within its limit, or else no longer than it was.
pub spec fn keeps_to_limit(briefing: Briefing, before: Ledger, after: Ledger) -> Bool {
  limit = briefing.drones.get(before.owner)?.max_stretch else return true
  posts = briefing.fence.posts
  every length: Int {
    if length >= limit and before.is_within(length, posts) { after.is_within(length, posts) }
  }
}

// How a bargain turns out for one of the two drones.
pub type Outcome =
  | nothing_to_take
  | taken
  | peer_goes_first  // It holds its old sections until it sees them taken, so has no room yet.
  | declined         // Its only room comes from sections that it holds on a false alarm.

// Bargains for the ledger's owner, which has just heard `peer`'s deeds. `earlier` is its ledger
// from before that, so the two show any share that the peer has already taken.
pub fn bargain(
  briefing: Briefing,
  edit ledger: Ledger,
  peer: Int,
  earlier: Ledger,
  roll: Roll,
) -> Outcome {
  claim ledger.follows(old ledger, [])
  claim if (old ledger).holds_only(earlier) { keeps_to_limit(briefing, earlier, ledger) }

  start = ledger.before_handover(peer, earlier)
  take_share(briefing, edit ledger, peer, start, roll)
}

// Takes all that falls to the ledger's owner, or nothing. `start` is the ledger as the bargain
// began, before either drone took its share.
fn take_share(
  briefing: Briefing,
  edit ledger: Ledger,
  peer: Int,
  start: Ledger,
  roll: Roll,
) -> Outcome {
  claim ledger.follows(old ledger, [])
  claim if result is :taken {
    keeps_to_limit(briefing, start, ledger)
  } else {
    ledger == old ledger
  }

  share = share_of(briefing, ledger, peer, start)
  if share.is_empty() { return :nothing_to_take }

  var proposed = ledger
  proposed.take_over(share)
  if is_further_past(briefing, start, proposed) { return :peer_goes_first }
  if relies_on_false_alarm(briefing, start, proposed, roll) { return :declined }
  ledger = proposed
  :taken
}

// The peer's half of a bargain can lower an excess, which mustn't rule out the other half. So if
// either drone began past its limit, both divide the sections as they stood at the start.
fn share_of(briefing: Briefing, ledger: Ledger, peer: Int, start: Ledger) -> List<Int> {
  was_past = [ledger.owner, peer].any(id => Party(briefing, start, id).excess > 0)
  sections_to_take(briefing, if was_past { start } else { ledger }, peer)
}

// Sections that are only held on a false alarm will go back, so they make no room for others.
fn relies_on_false_alarm(briefing: Briefing, before: Ledger, after: Ledger, roll: Roll) -> Bool {
  is_further_past(briefing, before.without_false_alarms(roll), after.without_false_alarms(roll))
}

fn is_further_past(briefing: Briefing, before: Ledger, after: Ledger) -> Bool {
  require after.owner == before.owner
  claim result or keeps_to_limit(briefing, before, after)

  Party(briefing, after, after.owner).excess > Party(briefing, before, before.owner).excess
}

// Returns the sections that the ledger's owner should take from `peer`, so that they're as little
// past their limits as they can be, and then so that the longer of their two laps is shortest.
// Drones bargain only if they're neighbors, or one has no work.
fn sections_to_take(briefing: Briefing, ledger: Ledger, peer: Int) -> List<Int> {
  var movable = List<Int>()
  for section, deed in ledger.deeds {
    is_theirs = deed.holder == ledger.owner or deed.holder == peer
    if is_theirs
        and briefing.can_reach(ledger.owner, section)
        and briefing.can_reach(peer, section) {
      movable.push(section)
    }
  }

  first = Party(briefing, ledger, min(ledger.owner, peer))
  second = Party(briefing, ledger, max(ledger.owner, peer))
  options = possible_orders(ledger, first, second)
    .flat_map(((left, right)) => divisions(briefing, ledger, movable, left, right))
  best = options.min_by(option => (option.excess, option.longer_lap, option.sections_moved))
    else return []
  share = if best.left == ledger.owner {
    movable[..best.left_count]
  } else {
    movable[best.left_count..]
  }

  share.filter(section => not ledger.holds(section))
}

// Returns which drone may have the side nearer the fence's start. Neighbors keep their order, since
// trading places would upset their meetings with the drones on either side. If one holds both sides
// of the other, either order will do to bring a drone nearer to its limit.
fn possible_orders(ledger: Ledger, a: Party, b: Party) -> List<(Party, Party)> {
  either: List<(Party, Party)> = [(a, b), (b, a)]
  first = a.stretch else return either
  second = b.stretch else return either
  if not ledger.are_neighbors(a.id, b.id) { return [] }
  if (first.covers(second) or second.covers(first)) and a.excess + b.excess > 0 { return either }
  if first.middle() <= second.middle() { [(a, b)] } else { [(b, a)] }
}

// Returns the divisions that fit both limits, or lower the total excess and add to neither drone's.
fn divisions(
  briefing: Briefing,
  ledger: Ledger,
  movable: [Int],
  left: Party,
  right: Party,
) -> List<Division> {
  fence = briefing.fence
  only_left =
    fence.stretch(ledger.sections_of(left.id).filter(s => not briefing.can_reach(right.id, s)))
  only_right =
    fence.stretch(ledger.sections_of(right.id).filter(s => not briefing.can_reach(left.id, s)))

  var options = List<Division>()
  var sections_moved: Int = movable.count(section => ledger.holder(section) == left.id)
  for left_count in 0..=movable.size {
    left_stretch = join(only_left, fence.stretch(movable[..left_count]))
    right_stretch = join(only_right, fence.stretch(movable[left_count..]))
    left_excess = briefing.drones[left.id].excess(left_stretch)
    right_excess = briefing.drones[right.id].excess(right_stretch)
    excess = left_excess + right_excess
    is_relief = left_excess <= left.excess
      and right_excess <= right.excess
      and excess < left.excess + right.excess
    if excess == 0 or is_relief {
      longer_lap = max(
        briefing.lap_seconds(left.id, left_stretch),
        briefing.lap_seconds(right.id, right_stretch),
      )
      options.push(Division { left: left.id, left_count, excess, longer_lap, sections_moved })
    }

    if movable.get(left_count) is some(next) {
      sections_moved += if ledger.holder(next) == left.id { -1 } else { 1 }
    }
  }

  options
}
