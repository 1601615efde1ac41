// Which drone each section starts with.
import ./briefing { OutOfReach, Profile }
import ./fence { Fence, Span, distance, join }

data Pairing { drone: Int, section: Int, distance: Int }

spec fn can_reach(fence: Fence, reaches: [Span], drone: Int, section: Int) -> Bool {
  0 <= drone < reaches.size
    and 0 <= section < fence.posts.size - 1
    and reaches[drone].from <= fence.posts[section]
    and fence.posts[section + 1] <= reaches[drone].to
}

// Each section goes to the nearest drone that has room for it. Every section has to be somebody's,
// so one that's left over joins the nearest stretch, though that takes a drone past its limit.
pub fn holders(fence: Fence, drones: [Profile], reaches: [Span]) -> List<Int> {
  require reaches.size == drones.size
  claim if succeeds {
    result.size == fence.section_count()
      and every section, holder in result { can_reach(fence, reaches, holder, section) }
  }

  var chosen: List<Int?> = List.filled(fence.section_count(), none)
  var stretches: List<Span?> = List.filled(drones.size, none)
  for pairing in nearest_first(fence, drones, reaches) {
    invariant every at, choice in chosen {
      if choice is some(id) { can_reach(fence, reaches, id, at) }
    }

    Pairing { drone, section, .. } = pairing
    if chosen[section] is not none { continue }
    stretch = join(stretches[drone], fence.section(section))
    if drones[drone].fits(stretch) {
      chosen[section] = drone
      stretches[drone] = stretch
    }
  }

  var opening_holders = List<Int>()
  for section, choice in chosen {
    span = fence.section(section)
    holder = (choice else nearest_by_stretch(drones, reaches, stretches, span))
      else fail OutOfReach { section }
    opening_holders.push(holder)
  }

  opening_holders
}

// Pairs each drone with each section that it can reach. Ties stay in order of drone, then section.
fn nearest_first(fence: Fence, drones: [Profile], reaches: [Span]) -> List<Pairing> {
  claim every pairing in result { can_reach(fence, reaches, pairing.drone, pairing.section) }

  var pairings = List<Pairing>()
  for drone, profile in drones {
    for section in 0..fence.section_count() {
      span = fence.section(section)
      if reaches[drone].covers(span) {
        pairings.push(Pairing { drone, section, distance: distance(profile.base, span.middle()) })
      }
    }
  }

  pairings.sort_by_int(pairing => pairing.distance)
  pairings
}

// Among the drones that can reach `span`, returns the one whose stretch is nearest to its middle.
// A drone with no stretch counts from its base.
fn nearest_by_stretch(drones: [Profile], reaches: [Span], stretches: [Span?], span: Span) -> Int? {
  middle = span.middle()
  able = List.filled_by(drones.size, id => Int(id)).filter(id => reaches[id].covers(span))
  able.min_by(id => {
    place =
      stretches[id].map(stretch => middle.clamp(stretch.from, stretch.to)) else drones[id].base
    distance(place, middle)
  })
}
