// What every drone is told before it launches. A drone's id is its index in `drones`.
import ./fence { Fence, Span, distance, first_on_way }
import ./flight { Aircraft, Model }
import ./opening
import ./schedule { Schedule }

// A base has to be at a charger.
pub data Profile { model: Model, base: Int, max_stretch: Int? = none }

// Returns how many metres a stretch goes past the drone's limit.
pub fn Profile.excess(self, stretch: Span?) -> Int {
  limit = @max_stretch else return 0
  Span { from, to } = stretch else return 0
  max(to - from - limit, 0)
}

pub fn Profile.fits(self, stretch: Span?) -> Bool { @excess(stretch) == 0 }

pub type Briefing {
  pub readonly fence: Frozen<Fence>,
  pub readonly schedule: Frozen<Schedule>,
  pub readonly drones: List<Profile>,
  pub readonly aircraft: List<Aircraft>,  // Each drone's at launch, for its reach and forecasts.
  pub readonly opening_holders: List<Int>,
  // Drones give up on a neighbor that misses this many meetings in a row.
  pub readonly miss_limit: Int,
}
  claim every holder in @opening_holders { 0 <= holder < @drones.size }
  claim @opening_holders.size == @fence.posts.size - 1

pub data OutOfReach { section: Int }

pub fn Briefing.new(
  take fence: Fence,
  take drones: List<Profile>,
  miss_limit: Int,
  take schedule: Schedule = Schedule(),
) -> Briefing {
  claim if succeeds {
    every section, holder in result.opening_holders { result.can_reach(holder, section) }
  }

  (shared_fence, shared_schedule) = (Frozen.of(fence), Frozen.of(schedule))
  aircraft = drones.map(drone => Aircraft(shared_fence, drone.model, drone.base, shared_schedule))
  opening_holders = opening.holders(shared_fence, drones, aircraft.map(each => each.reach))
  Briefing {
    fence: shared_fence,
    schedule: shared_schedule,
    drones,
    aircraft,
    opening_holders,
    miss_limit,
  }
}

pub fn Briefing.can_reach(self, drone: Int, section: Int) -> Bool {
  @aircraft[drone].reach.covers(@fence.section(section))
}

// Returns how long a drone takes to fly out and back over a stretch, from a full battery to a full
// battery. That includes any trips past the stretch's ends to charge.
pub fn Briefing.lap_seconds(self, drone: Int, stretch: Span?) -> Int {
  Span { from, to } = with_charger(@fence, stretch else return 0)
  model = @drones[drone].model
  detours = @detour(drone, from, to) + @detour(drone, to, from)
  metres = 2 * (to - from + detours)
  model.seconds_to_fly(metres) + model.seconds_to_charge(metres)
}

// Extends a stretch that has no charger as far as the nearest one.
fn with_charger(fence: Fence, stretch: Span) -> Span {
  if fence.has_charger_in(stretch) { return stretch }
  Span { from, to } = stretch
  end = if fence.distance_to_charger(from) <= fence.distance_to_charger(to) { from } else { to }
  charger = fence.nearest_charger(end)
  Span { from: min(from, charger), to: max(to, charger) }
}

// A drone that can't get back from `end` to the last charger that it passed, on one battery and in
// one day, flies on to the next.
fn Briefing.detour(self, drone: Int, end: Int, other_end: Int) -> Int {
  pace = @aircraft[drone].pace
  last_charger = first_on_way(@fence.chargers, end, other_end)
  is_too_far = 2 * distance(last_charger, end) > pace.model.range
    or (@schedule.longest_trip() is some(day) and 2 * pace.seconds(last_charger, end) > day)
  if is_too_far { @fence.distance_to_charger(end) } else { 0 }
}
