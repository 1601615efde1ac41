// Where two neighbors put their boundary. Both work it out from the same deeds, and each takes what
// falls to it.
import ./briefing { Briefing }
import ./deeds { Ledger }
import ./fence { join }

// One way for two drones to divide the sections that both can reach.
data Division { left: Int, right: Int, left_count: Int, longer_lap: Int, sections_moved: Int }

// Takes what falls to the ledger's owner in a bargain with `peer`. A drone holds its old sections
// until it sees them taken, so it may have no room yet. Then it takes nothing, and this is false.
pub fn take_share(briefing: Briefing, edit ledger: Ledger, peer: Int) -> Bool {
  share = sections_to_take(briefing, ledger, peer)
  stretch = briefing.fence.stretch(ledger.sections_of(ledger.owner))
  if briefing.drones[ledger.owner].added_excess(stretch, briefing.fence.stretch(share)) > 0 {
    return false
  }

  ledger.take_over(share)
  true
}

// Returns the sections that the ledger's owner should take from `peer`, so that the longer of their
// two laps is as short as their limits allow. Drones bargain only if they're neighbors, or one has
// no work.
fn sections_to_take(briefing: Briefing, ledger: Ledger, peer: Int) -> List<Int> {
  var movable = List<Int>()
  for section, deed in ledger.deeds {
    is_theirs = deed.holder == ledger.owner or deed.holder == peer
    if is_theirs
        and briefing.can_reach(ledger.owner, section)
        and briefing.can_reach(peer, section) {
      movable.push(section)
    }
  }

  options = possible_orders(briefing, ledger, min(ledger.owner, peer), max(ledger.owner, peer))
    .flat_map(((left, right)) => divisions(briefing, ledger, movable, left, right))
  best = options.min_by(option => (option.longer_lap, option.sections_moved)) else return []
  share = if best.left == ledger.owner {
    movable[..best.left_count]
  } else {
    movable[best.left_count..]
  }

  share.filter(section => not ledger.holds(section))
}

// Returns which drone may have the side nearer the fence's start. Neighbors keep their order, since
// trading places would upset their meetings with the drones on either side.
fn possible_orders(briefing: Briefing, ledger: Ledger, a: Int, b: Int) -> List<(Int, Int)> {
  first = briefing.fence.stretch(ledger.sections_of(a)) else return [(a, b), (b, a)]
  second = briefing.fence.stretch(ledger.sections_of(b)) else return [(a, b), (b, a)]
  if not ledger.are_neighbors(a, b) { return [] }
  if first.middle() <= second.middle() { [(a, b)] } else { [(b, a)] }
}

// Returns the divisions that keep both drones within their limits.
fn divisions(
  briefing: Briefing,
  ledger: Ledger,
  movable: [Int],
  left: Int,
  right: Int,
) -> List<Division> {
  fence = briefing.fence
  only_left = fence.stretch(ledger.sections_of(left).filter(s => not briefing.can_reach(right, s)))
  only_right = fence.stretch(ledger.sections_of(right).filter(s => not briefing.can_reach(left, s)))

  var options = List<Division>()
  var sections_moved: Int = movable.count(section => ledger.holder(section) == left)
  for left_count in 0..=movable.size {
    left_stretch = join(only_left, fence.stretch(movable[..left_count]))
    right_stretch = join(only_right, fence.stretch(movable[left_count..]))
    if briefing.drones[left].fits(left_stretch) and briefing.drones[right].fits(right_stretch) {
      longer_lap =
        max(briefing.lap_seconds(left, left_stretch), briefing.lap_seconds(right, right_stretch))
      options.push(Division { left, right, left_count, longer_lap, sections_moved })
    }

    if movable.get(left_count) is some(next) {
      sections_moved += if ledger.holder(next) == left { -1 } else { 1 }
    }
  }

  options
}
