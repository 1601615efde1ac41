// Where a drone goes next: back and forth along its stretch, to meet a neighbor at each end.
part waiting

import ./action { Action, step_or_wait, wait_or_retreat }
import ./assignment { Assignment }
import ./briefing { Briefing }
import ./contact { Contact }
import ./deeds { Ledger }
import ./fence { Side }
import ./flight { Aircraft, Forecast }
import ./meeting { after_meeting, end_of_meeting, meeting_seconds }
import ./neighbor { Neighbor, Patience, one_lap, two_laps }
import ./roll { Roll }
import ./route { Route }
import ./spare { Watch }

pub type Decision = act(Action) | report_missing(peers: List<Int>)

pub type Patrol {
  pub readonly aircraft: Aircraft,
  pub readonly assignment: Assignment,
  pub contacts: List<Contact>,
  miss_limit: Int,
  route: Route,
  stay: Stay? = none,
  watch: Watch,
  bargaining_until: Int = 0,
  action_ends_at: Int = 0,
  leaving_at: Int = 0,  // When its route next fits between stops, unless that route changes.
}

pub fn Patrol.new(briefing: Frozen<Briefing>, ledger: Ledger, roll: Roll) -> Patrol {
  profile = briefing.drones[ledger.owner]

  // Drones set off in alternate directions, so that they meet in pairs.
  holders = briefing.opening_holders
  drones_to_left = Set.of(holders[..(holders.find(ledger.owner) else 0)]).size
  heading: Side = if drones_to_left % 2 == 0 { :right } else { :left }
  assignment = Assignment(briefing, ledger, roll)
  Patrol {
    aircraft: Aircraft(briefing.fence, profile.model, profile.base, briefing.schedule),
    assignment,
    contacts: List.filled(briefing.drones.size, Contact {}),
    miss_limit: briefing.miss_limit,
    route: Route(assignment.stretch, heading, profile.base, now: 0),
    watch: Watch(briefing, ledger, roll, assignment),
  }
}

// Fits the patrol to the sections that the drone now holds.
pub fn Patrol.follow(edit self, briefing: Briefing, ledger: Ledger, roll: Roll) {
  claim identical(@aircraft, old @aircraft)
  claim @assignment.covers(ledger, briefing.fence.posts)

  before = replace(edit @assignment, Assignment(briefing, ledger, roll))
  @leaving_at = 0
  @watch.follow(briefing, ledger, roll, before, @assignment)
}

fn Patrol.end_ahead(self) -> Int { @assignment.stretch.end(@route.heading) }

fn Patrol.end_behind(self) -> Int { @assignment.stretch.end(@route.heading.other()) }

fn Patrol.neighbor(self, side: Side) -> read Neighbor? { @assignment.neighbors.on(side) }

fn Patrol.meeting(self, side: Side) -> Int? { @contacts[(try @neighbor(side)).id].meeting }

// The drone's beacon gives this, so that a spare knows how long it may be kept at a boundary.
pub fn Patrol.latest_booking(self) -> Int? { Side.all.filter_map(side => @meeting(side)).max() }

// After a report of missing drones, call this again for the action.
pub fn Patrol.decide(edit self, now: Int) -> Decision {
  claim @assignment.stretch == old @assignment.stretch
  claim if result is :act(action) { action.accounts_for(old @aircraft, @aircraft, now) }
  claim if result is :act(action) { action.keeps_to_schedule(old @aircraft, @aircraft, now) }
  claim if result is :report_missing(_) { identical(@aircraft, old @aircraft) }

  if @watch.search(edit @aircraft, now) is some(action) { return @start(action) }

  loop {
    invariant identical(@aircraft, old @aircraft)

    @route.fit_to(@assignment.stretch, @aircraft.position)
    if @stay?.place != @route.goal { @stay = none }

    if now >= @leaving_at { @leaving_at = @departure(now) }
    if step_or_wait(edit @aircraft, @route.goal, @leaving_at, now) is some(action) {
      return @start(action)
    }

    if @reason_to_stay(now) is some(decision) { return decision }

    // If the stretch has grown and there's no time for the new part, it waits for the next lap.
    end = @end_ahead()
    if @route.goal != end and @can_keep_other_meeting(@forecast(now).after_flying_to(end)) {
      @route.extend_to(end)
      continue
    }

    @turn_around(now)
    if @assignment.is_spare() { return @wait(now + meeting_seconds, now) }
  }
}

// Returns when the drone may take its next step, which depends on where it will go after its goal.
fn Patrol.departure(self, now: Int) -> Int {
  end = @end_ahead()
  other_end = @end_behind()
  to_turn = @aircraft.departure(@route.goal, other_end, now)
  to_end = @aircraft.departure(end, other_end, now)
  if @route.goal == @aircraft.position or to_turn == to_end == now { return now }

  arrival = @forecast(now).after_flying_to(end)
  if @route.goal != end and not @can_keep_other_meeting(arrival) { return to_turn }

  // So as not to be late, it may go from a meeting straight to the nearest charger.
  is_late = @meeting(@route.heading) is some(meeting) and now < meeting < arrival.time
  if is_late { @aircraft.departure(end, end, now) } else { to_end }
}

fn Patrol.wait(edit self, until: Int, now: Int) -> Decision {
  action = wait_or_retreat(edit @aircraft, until, now)
  @start(action)
}

fn Patrol.start(edit self, action: Action) -> Decision {
  @action_ends_at = action.until
  :act(action)
}

fn Patrol.turn_around(edit self, now: Int) {
  @route = Route(@assignment.stretch, @route.heading.other(), @aircraft.position, now)
  @stay = none
}

fn Patrol.can_keep_other_meeting(self, leaving: Forecast) -> Bool {
  meeting = @meeting(@route.heading.other()) else return true
  leaving.after_flying_to(@end_behind()).time <= meeting
}

fn Patrol.forecast(self, time: Int) -> Forecast {
  Forecast { aircraft: @aircraft, time, stretch: @assignment.stretch }
}

// Returns how soon the drone could be back to meet `peer`, allowing for the meeting at the other
// end.
pub fn Patrol.next_return(self, peer: Int, now: Int) -> Forecast? {
  side = try @assignment.meeting_side(peer)
  var trip = @forecast(max(now, @action_ends_at))
  if @route.heading == side {
    // A drone that's still on its way may yet sit through the meeting that this one replaces.
    trip = trip.after_flying_to(@assignment.stretch.end(side))
    if @stay is none { trip = after_meeting(trip, trip.time) }
  }

  trip = trip.after_flying_to(@assignment.stretch.end(side.other()))
  if @neighbor(side.other()) is some(neighbor) {
    begins = @meeting(side.other()) else @expected_by(neighbor, trip.time)
    trip = after_meeting(trip, max(trip.time, begins))

    // If that neighbor is on its last chance, leave time to go straight on and cover for it.
    if @contacts[neighbor.id].misses + 1 >= @miss_limit {
      trip = trip.after_flying_to(neighbor.end_without_it)
    }
  }

  trip.after_flying_to(@assignment.stretch.end(side))
}
