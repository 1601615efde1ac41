// Who is responsible for each section.
//
// A drone takes a section by writing itself a deed that outranks the one that it knows of. It never
// gives a section away: it only stops holding one on seeing a higher deed, which the new holder
// must have written first. So whichever messages are lost, late or repeated, the drone that's named
// in a section's highest deed still holds it.
import ./roll { Roll }

pub data Deed {
  edition: Int,
  holder: Int,
  covers_for: Int? = none,  // The last holder, if the section was taken because it seemed lost.
}

pub fn Deed.outranks(self, other: Deed) -> Bool {
  @edition > other.edition or (@edition == other.edition and @holder > other.holder)
}

// Whether this deed takes a section for abandoned, though a live drone holds it by `held`. That
// doesn't count if both only cover for others, since one of them has to give way.
fn Deed.is_false_alarm(self, held: Deed) -> Bool {
  @covers_for is some(missing) and (missing == held.holder or held.covers_for is none)
}

// The highest deed that one drone has seen for each section.
pub type Ledger { pub readonly owner: Int, pub readonly deeds: List<Deed> }

pub fn Ledger.new(owner: Int, opening_holders: [Int]) -> Ledger {
  Ledger { owner, deeds: opening_holders.map(holder => Deed { edition: 0, holder }) }
}

pub spec fn Ledger.is_opening(self, owner: Int, opening_holders: [Int]) -> Bool {
  @owner == owner and @deeds.size == opening_holders.size and every section, deed in @deeds {
    deed.edition == 0 and deed.holder == opening_holders[section]
  }
}

pub fn Ledger.holder(self, section: Int) -> Int { @deeds[section].holder }

pub fn Ledger.holds(self, section: Int) -> Bool { @deeds[section].holder == @owner }

// Whether the owner's stretch is no longer than `length`.
pub spec fn Ledger.is_within(self, length: Int, posts: [Int]) -> Bool {
  every first in 0..min(@deeds.size, posts.size - 1) {
    every last in first..min(@deeds.size, posts.size - 1) {
      if @deeds[first].holder == @owner and @deeds[last].holder == @owner {
        posts[last + 1] - posts[first] <= length
      }
    }
  }
}

// Whether the owner holds no section that it doesn't hold in `other`.
pub spec fn Ledger.holds_only(self, other: Ledger) -> Bool {
  @owner == other.owner and @deeds.size == other.deeds.size and every section, deed in @deeds {
    if deed.holder == @owner { other.deeds[section].holder == @owner }
  }
}

// The only way that a ledger may change: each deed stays, or gives way to a higher one that either
// was heard or names the ledger's owner.
pub spec fn Ledger.follows(self, before: Ledger, heard: [Deed]) -> Bool {
  @owner == before.owner and @deeds.size == before.deeds.size and every section, deed in @deeds {
    deed == before.deeds[section]
      or (deed.outranks(before.deeds[section])
        and (deed.holder == @owner or heard.get(section) == deed))
  }
}

pub fn Ledger.take_over(edit self, sections: [Int], is_cover: Bool = false) {
  claim @follows(old self, [])
  claim every section in sections { @holds(section) }
  claim every section, deed in @deeds { sections.has(section) or deed == (old @deeds)[section] }

  for section in sections {
    if not @holds(section) {
      last = @deeds[section]
      covers_for = if is_cover { last.holder } else { none }
      @deeds[section] = Deed { edition: last.edition + 1, holder: @owner, covers_for }
    }
  }
}

// Whether none of the deeds that name the owner is news to it.
pub spec fn Ledger.knows_own(self, heard: [Deed]) -> Bool {
  every section, deed in heard {
    if deed.holder == @owner { section < @deeds.size and not deed.outranks(@deeds[section]) }
  }
}

// The owner keeps what was taken from it on a false alarm, by writing a higher deed. Otherwise two
// drones that had given up on each other would trade stretches, whatever their limits.
pub fn Ledger.merge(edit self, heard: [Deed]) {
  require heard.size == @deeds.size
  claim @follows(old self, heard)
  claim every section, deed in heard { not deed.outranks(@deeds[section]) }
  claim every section, deed in heard {
    if (old self).holds(section) and deed.covers_for == @owner { @holds(section) }
  }

  claim if (old self).knows_own(heard) { @holds_only(old self) }

  for section, deed in heard {
    if not deed.outranks(@deeds[section]) { continue }
    is_kept = @holds(section) and deed.is_false_alarm(@deeds[section])
    @deeds[section] = if is_kept {
      Deed { edition: deed.edition + 1, holder: @owner }
    } else {
      deed
    }
  }
}

// Returns this ledger with the owner's sections back that `peer` has taken since `earlier`. It
// leaves out those that the owner only covered for, since the peer may have held them all along.
pub fn Ledger.before_handover(take self, peer: Int, earlier: Ledger) -> Ledger {
  claim result.owner == old @owner and result.deeds.size == old @deeds.size
  claim every section, deed in result.deeds {
    deed == (old @deeds)[section] or earlier.deeds.get(section) == deed
  }

  for section, deed in earlier.deeds {
    if deed.holder == @owner and deed.covers_for is none and @holder(section) == peer {
      @deeds[section] = deed
    }
  }

  self
}

// Returns this ledger as it will be once the live drones that are covered for have heard of that.
pub fn Ledger.without_false_alarms(take self, roll: Roll) -> Ledger {
  for edit deed in @deeds {
    if deed.covers_for is some(id) and not roll.is_lost(id) {
      deed = Deed { edition: deed.edition + 1, holder: id }
    }
  }

  self
}

// Returns the sections that this ledger gives to a drone, in order.
pub fn Ledger.sections_of(self, drone: Int) -> List<Int> {
  claim every section in result {
    0 <= section < @deeds.size and @deeds[section].holder == drone
  }

  claim every section, deed in @deeds {
    if deed.holder == drone { result.has(section) }
  }

  claim result.is_sorted()

  var sections = List<Int>()
  for section, deed in @deeds {
    if deed.holder == drone { sections.push(section) }
  }

  sections
}

pub fn Ledger.are_neighbors(self, a: Int, b: Int) -> Bool {
  for section in 1..@deeds.size {
    pair = (@holder(section - 1), @holder(section))
    if pair == (a, b) or pair == (b, a) { return true }
  }

  false
}
