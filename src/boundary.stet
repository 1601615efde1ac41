// Where two neighbors put their boundary. Both work it out from the same deeds, and each takes what
// falls to it.
import ./briefing { Briefing }
import ./deeds { Ledger }
import ./fence { join }

// One way for two drones to divide the sections that both can reach.
data Division { left: Int, right: Int, left_count: Int, longer_lap: Int, sections_moved: Int }

// Whether a drone's stretch ends up within its limit, or else no longer than it was.
pub spec fn keeps_to_limit(briefing: Briefing, before: Ledger, after: Ledger) -> Bool {
  limit = briefing.drones.get(before.owner)?.max_stretch else return true
  posts = briefing.fence.posts
  every length: Int {
    if length >= limit and before.is_within(length, posts) { after.is_within(length, posts) }
  }
}

// Takes what falls to the ledger's owner in a bargain with `peer`. A drone holds its old sections
// until it sees them taken, so it may have no room yet. Then it takes nothing, and this is false.
pub fn take_share(briefing: Briefing, edit ledger: Ledger, peer: Int) -> Bool {
  claim ledger.follows(old ledger, [])
  claim keeps_to_limit(briefing, old ledger, ledger)

  share = sections_to_take(briefing, ledger, peer)
  own = ledger.sections_of(ledger.owner)
  stretch = briefing.fence.stretch(own)
  more = briefing.fence.stretch(share)
  if not briefing.drones[ledger.owner].has_room(stretch, more) { return false }

  spec posts = briefing.fence.posts
  prove every length: Int {
    if ledger.is_within(length, posts) and stretch is some(span) { span.to - span.from <= length }
  }

  prove every section in own {
    stretch is some(span) and span.from <= posts[section] and posts[section + 1] <= span.to
  }

  prove every section in share {
    more is some(span) and span.from <= posts[section] and posts[section + 1] <= span.to
  }

  ledger.take_over(share)
  prove every section, deed in ledger.deeds {
    if deed.holder == ledger.owner { own.has(section) or share.has(section) }
  }

  true
}

// Returns the sections that the ledger's owner should take from `peer`, so that the longer of their
// two laps is as short as their limits allow. Drones bargain only if they're neighbors, or one has
// no work.
fn sections_to_take(briefing: Briefing, ledger: Ledger, peer: Int) -> List<Int> {
  claim result.is_sorted()

  var movable = List<Int>()
  for section, deed in ledger.deeds {
    invariant movable.is_sorted() and every earlier in movable { earlier < section }

    is_theirs = deed.holder == ledger.owner or deed.holder == peer
    if is_theirs
        and briefing.can_reach(ledger.owner, section)
        and briefing.can_reach(peer, section) {
      movable.push(section)
    }
  }

  options = possible_orders(briefing, ledger, min(ledger.owner, peer), max(ledger.owner, peer))
    .flat_map(((left, right)) => divisions(briefing, ledger, movable, left, right))
  best = options.min_by(option => (option.longer_lap, option.sections_moved)) else return []
  share = if best.left == ledger.owner {
    movable[..best.left_count]
  } else {
    movable[best.left_count..]
  }

  prove share.is_sorted()
  share.filter(section => not ledger.holds(section))
}

// Returns which drone may have the side nearer the fence's start. Neighbors keep their order, since
// trading places would upset their meetings with the drones on either side.
fn possible_orders(briefing: Briefing, ledger: Ledger, a: Int, b: Int) -> List<(Int, Int)> {
  first = briefing.fence.stretch(ledger.sections_of(a)) else return [(a, b), (b, a)]
  second = briefing.fence.stretch(ledger.sections_of(b)) else return [(a, b), (b, a)]
  if not ledger.are_neighbors(a, b) { return [] }
  if first.middle() <= second.middle() { [(a, b)] } else { [(b, a)] }
}

// Returns the divisions that keep both drones within their limits.
fn divisions(
  briefing: Briefing,
  ledger: Ledger,
  movable: [Int],
  left: Int,
  right: Int,
) -> List<Division> {
  fence = briefing.fence
  only_left = fence.stretch(ledger.sections_of(left).filter(s => not briefing.can_reach(right, s)))
  only_right = fence.stretch(ledger.sections_of(right).filter(s => not briefing.can_reach(left, s)))

  var options = List<Division>()
  var sections_moved: Int = movable.count(section => ledger.holder(section) == left)
  for left_count in 0..=movable.size {
    left_stretch = join(only_left, fence.stretch(movable[..left_count]))
    right_stretch = join(only_right, fence.stretch(movable[left_count..]))
    if briefing.drones[left].fits(left_stretch) and briefing.drones[right].fits(right_stretch) {
      longer_lap =
        max(briefing.lap_seconds(left, left_stretch), briefing.lap_seconds(right, right_stretch))
      options.push(Division { left, right, left_count, longer_lap, sections_moved })
    }

    if movable.get(left_count) is some(next) {
      sections_moved += if ledger.holder(next) == left { -1 } else { 1 }
    }
  }

  options
}
