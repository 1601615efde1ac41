// When a section counts as inspected.
import ./fence { Fence }
import ./flight { Landing, Leg }

pub data Inspection { section: Int, time: Int }

// Whether one of the legs went over the metre of fence that starts at `metre`.
spec fn is_flown(legs: [Leg], metre: Int) -> Bool {
  any leg in legs { min(leg.from, leg.to) <= metre < max(leg.from, leg.to) }
}

// One drone's progress since it was last at a post. A stop to charge doesn't spoil an inspection,
// but turning back to the same post does.
pub type Pass {
  pub readonly fence: Frozen<Fence>,
  pub readonly position: Int,
  last_post: Int?,
  legs_since_post: ProofOnly<List<Leg>> = proof_only([]),
  pub readonly landings: ProofOnly<List<Landing>> = proof_only([]),
  // Only `add` makes an inspection. Every other record of one is proved to come from here.
  pub readonly inspections: ProofOnly<List<Inspection>> = proof_only([]),
}
  claim if @last_post is some(post) {
    0 <= post < @fence.posts.size
      and every metre in min(@fence.posts[post], @position)..max(@fence.posts[post], @position) {
        is_flown(@legs_since_post, metre)
      }
  }

pub fn Pass.new(take fence: Frozen<Fence>, position: Int) -> Pass {
  claim result.legs_since_post.is_empty()
  claim result.landings.is_empty() and result.inspections.is_empty()

  last_post = fence.post_at(position)
  Pass { fence, position, last_post }
}

// Whether the history has gained one landing, and an inspection only if that completed a section.
pub spec fn Pass.follows(self, before: Pass, landing: Landing, completed: Int?) -> Bool {
  gained: [Inspection] = if completed is some(section) {
    [Inspection { section, time: landing.time }]
  } else {
    []
  }

  @fence == before.fence
    and @landings == before.landings + [landing]
    and @inspections == before.inspections + gained
}

// Records a leg that has been flown to its end, and returns the section that it completes.
pub fn Pass.add(edit self, landing: Landing) -> Int? {
  require landing.leg.from == @position

  // Every metre of an inspected section was flown, and no leg counts toward two inspections.
  claim if result is some(section) {
    0 <= section < @fence.posts.size - 1
      and @legs_since_post.is_empty()
      and every metre in @fence.posts[section]..@fence.posts[section + 1] {
        is_flown(old @legs_since_post + [landing.leg], metre)
      }
  }

  claim @legs_since_post.is_empty() or @legs_since_post == old @legs_since_post + [landing.leg]
  claim @follows(old self, landing, result)

  leg = landing.leg
  @landings = proof_only(@landings + [landing])
  @position = leg.to
  post = @fence.post_at(leg.to) else {
    @legs_since_post = proof_only(@legs_since_post + [leg])
    return none
  }

  previous = replace(edit @last_post, post)
  @legs_since_post = proof_only([])
  start = try previous
  if (post - start).abs() != 1 { return none }

  section = min(start, post)
  @inspections = proof_only(@inspections + [Inspection { section, time: landing.time }])
  section
}
