// A drone's part of the fence, and the drones around it. It's worked out afresh from the deeds and
// the roll, whenever those may have changed.
import ./briefing { Briefing }
import ./deeds { Ledger }
import ./fence { Fence, Side, Span }
import ./neighbor { Neighbors }
import ./roll { Roll }

pub type Assignment {
  pub readonly territory: List<Span>,
  pub readonly stretch: Span,  // A spare's is the single point at which it waits.
  pub readonly neighbors: Neighbors,
  enclosed: Map<Int, Span>,  // Where other drones' sections lie between this one's.
}

// Whether the drone's stretch, and the territory that's charted for it, take in every section
// that it holds.
pub spec fn Assignment.covers(self, ledger: Ledger, posts: [Int]) -> Bool {
  every section, deed in ledger.deeds {
    if deed.holder == ledger.owner {
      section + 1 < posts.size
        and @stretch.from <= posts[section]
        and posts[section + 1] <= @stretch.to
        and any span in @territory {
          span.from <= posts[section] and posts[section + 1] <= span.to
        }
    }
  }
}

pub fn Assignment.new(briefing: Briefing, ledger: Ledger, roll: Roll) -> Assignment {
  claim result.covers(ledger, briefing.fence.posts)

  sections = ledger.sections_of(ledger.owner)
  stretch = briefing.fence.stretch(sections) else place_for_spare(briefing, ledger, roll)
  neighbors = Neighbors(briefing, ledger, roll, ledger.owner, stretch)
  var enclosed = holders_within(briefing.fence, ledger, stretch)
  enclosed.retain((id, _) => {
    id != ledger.owner and neighbors.side_of(id) is none and not roll.is_lost(id)
  })

  Assignment { territory: briefing.fence.runs(sections), stretch, neighbors, enclosed }
}

// A spare waits at its base, where no stop calls it away, and the drone that works there has to
// pass on every lap. If that one is lost, it moves to where it can watch the next.
fn place_for_spare(briefing: Briefing, ledger: Ledger, roll: Roll) -> Span {
  base = briefing.drones[ledger.owner].base
  is_deserted = briefing.fence.section_beside(base, :left) is some(section)
    and roll.is_lost(ledger.holder(section))
  place = if is_deserted { briefing.aircraft[ledger.owner].nearest_post() else base } else { base }
  Span { from: place, to: place }
}

// Returns the span from each drone's first section in the stretch to its last.
fn holders_within(fence: Fence, ledger: Ledger, stretch: Span) -> Map<Int, Span> {
  var holders = Map<Int, Span>()
  for section, deed in ledger.deeds {
    span = fence.section(section)
    if stretch.covers(span) { holders.get_or_insert(deed.holder, span).to = span.to }
  }

  holders
}

pub fn Assignment.is_spare(self) -> Bool { @territory.is_empty() }

pub fn Assignment.has_same_surroundings(self, other: Assignment) -> Bool {
  @stretch == other.stretch
    and @neighbors.left?.id == other.neighbors.left?.id
    and @neighbors.right?.id == other.neighbors.right?.id
}

// Returns the end at which the drone can book meetings with `peer`.
pub fn Assignment.meeting_side(self, peer: Int) -> Side? {
  if @is_spare() or @neighbors.left?.id == @neighbors.right?.id { return none }
  @neighbors.side_of(peer)
}

// Returns the drones inside the stretch whose sections there all lie in `span`.
pub fn Assignment.drones_within(self, span: Span) -> List<Int> {
  @enclosed.filter_map((id, theirs) => if span.covers(theirs) { id } else { none })
}
