// Where a drone goes next: back and forth along its stretch, to meet a neighbor at each end.
import ./action { Action, step_or_wait, wait_or_retreat }
import ./assignment { Assignment }
import ./briefing { Briefing }
import ./contact { Contact }
import ./deeds { Ledger }
import ./fence { Side, Span }
import ./flight { Aircraft, Forecast }
import ./meeting { after_meeting, end_of_meeting, meeting_seconds }
import ./neighbor { Neighbor, Patience, one_lap, two_laps }
import ./roll { Roll }
import ./spare { Watch }

// A drone that's about to leave stays this long for the rest of a bargain that it has begun.
const linger_seconds = 30

pub type Decision = act(Action) | report_missing(peers: List<Int>)

// A drone's stay at the end of a trip along its stretch. It lasts through any stops, which the
// drone spends at a charger.
data Stay { place: Int, arrived_at: Int, has_lingered: Bool = false, has_waited: Bool = false }

// What a drone does about the neighbor at the end that it has reached.
type Choice =
  | wait(until: Int)
  | move_on                      // They've met, or the drone will be back for their meeting.
  | break_off(peer: Int)         // It has to leave for its other meeting.
  | came_late(peer: Int)         // A stop may have made it late, so the neighbor isn't to blame.
  | not_due(peer: Int)           // It's a spare, and the neighbor may still be on its way.
  | search(places: List<Int>)    // It's a spare, and has to go and look.
  | stop_waiting_for(peer: Int)  // That's a missed meeting, unless the neighbor was heard.

pub type Patrol {
  pub readonly aircraft: Aircraft,
  pub readonly assignment: Assignment,
  pub contacts: List<Contact>,
  miss_limit: Int,
  heading: Side,
  goal: Int = 0,  // Where the stretch ended when the drone set off, unless it has shrunk since.
  set_off_at: Int = 0,
  listening_from: Int,  // Where the drone set off, or has since called the roll.
  stay: Stay? = none,
  watch: Watch,
  bargaining_until: Int = 0,
  busy_until: Int = 0,
  leaving_at: Int = 0,  // When its route next fits between stops, unless that route changes.
}

pub fn Patrol.new(briefing: Frozen<Briefing>, ledger: Ledger, roll: Roll) -> Patrol {
  profile = briefing.drones[ledger.owner]

  // Drones set off in alternate directions, so that they meet in pairs.
  holders = briefing.opening_holders
  drones_to_left = Set.of(holders[..(holders.find(ledger.owner) else 0)]).size
  heading: Side = if drones_to_left % 2 == 0 { :right } else { :left }
  assignment = Assignment(briefing, ledger, roll)
  Patrol {
    aircraft: Aircraft(briefing.fence, profile.model, profile.base, briefing.schedule),
    assignment,
    contacts: List.filled(briefing.drones.size, Contact {}),
    miss_limit: briefing.miss_limit,
    heading,
    goal: assignment.stretch.end(heading),
    listening_from: profile.base,
    watch: Watch(briefing, ledger, roll, assignment),
  }
}

// Fits the patrol to the sections that the drone now holds.
pub fn Patrol.follow(edit self, briefing: Briefing, ledger: Ledger, roll: Roll) {
  claim identical(@aircraft, old @aircraft)
  claim @assignment.covers(ledger, briefing.fence.posts)

  before = replace(edit @assignment, Assignment(briefing, ledger, roll))
  @leaving_at = 0
  @watch.follow(briefing, ledger, roll, before, @assignment)
}

fn Patrol.neighbor(self, side: Side) -> read Neighbor? { @assignment.neighbors.on(side) }

fn Patrol.meeting(self, side: Side) -> Int? { @contacts[(try @neighbor(side)).id].meeting }

// The drone's beacon gives this, so that a spare knows how long it may be kept at a boundary.
pub fn Patrol.last_meeting(self) -> Int? { Side.all.filter_map(side => @meeting(side)).max() }

pub fn Patrol.note_bargaining(edit self, now: Int) { @bargaining_until = now + linger_seconds }

// After a report of missing drones, call this again for the action.
pub fn Patrol.decide(edit self, now: Int) -> Decision {
  claim @assignment.stretch == old @assignment.stretch
  claim if result is :act(action) { action.accounts_for(old @aircraft, @aircraft, now) }
  claim if result is :act(action) { action.keeps_to_schedule(old @aircraft, @aircraft, now) }
  claim match result {
    :act(action) => if action.leg is some(leg) { (old @aircraft).can_afford(leg) } else { true }
    :report_missing(_) => identical(@aircraft, old @aircraft)
  }

  if @watch.search(edit @aircraft, now) is some(action) { return @start(action) }

  loop {
    invariant identical(@aircraft, old @aircraft)

    // A drone never doubles back to where its stretch used to end.
    end = @assignment.stretch.end(@heading)
    here = @aircraft.position
    @goal = if @heading is :left { max(min(@goal, here), end) } else { min(max(@goal, here), end) }
    if @stay?.place != @goal { @stay = none }

    if now >= @leaving_at { @leaving_at = @departure(now) }
    if step_or_wait(edit @aircraft, @goal, @leaving_at, now) is some(action) {
      return @start(action)
    }

    if @reason_to_stay(now) is some(decision) { return decision }

    // If the stretch has grown and there's no time for the new part, it waits for the next lap.
    if @goal != end and @can_keep_other_meeting(@forecast(now).after_flying_to(end)) {
      @goal = end
      continue
    }

    @turn_around(now)
    if @assignment.is_spare() { return @wait(now + meeting_seconds, now) }
  }
}

// Returns when the drone may take its next step, which depends on where it will go after its goal.
fn Patrol.departure(self, now: Int) -> Int {
  end = @assignment.stretch.end(@heading)
  other_end = @assignment.stretch.end(@heading.other())
  to_turn = @aircraft.departure(@goal, other_end, now)
  to_end = @aircraft.departure(end, other_end, now)
  if @goal == @aircraft.position or to_turn == to_end == now { return now }

  arrival = @forecast(now).after_flying_to(end)
  if @goal != end and not @can_keep_other_meeting(arrival) { return to_turn }

  // So as not to be late, it may go from a meeting straight to the nearest charger.
  is_late = @meeting(@heading) is some(meeting) and now < meeting < arrival.time
  if is_late { @aircraft.departure(end, end, now) } else { to_end }
}

// Returns what a drone that has reached its goal has to do before it leaves.
fn Patrol.reason_to_stay(edit self, now: Int) -> Decision? {
  stay = @stay else Stay { place: @goal, arrived_at: now }
  @stay = stay
  if @assignment.is_spare() { @watch.listen(now) }

  // Nobody is missed during a stop.
  resumes = @aircraft.schedule.next_flying_time(now)
  if now < resumes { return @wait(resumes, now) }

  if not stay.has_lingered and now < @aircraft.end_of_wait(@bargaining_until, now) {
    @stay = Stay { ..stay, has_lingered: true }
    if @has_time_to_linger(now) { return @wait(@bargaining_until, now) }
  }

  if stay.has_waited or @goal != @assignment.stretch.end(@heading) { return none }

  var expected = @flown_over()
  match @choose_at_end(now, stay.arrived_at) {
    :wait(until) => return @wait(until, now)
    :move_on => {}
    :break_off(peer) => @contacts[peer].was_wait_broken_off = true
    :came_late(peer) | :not_due(peer) => @contacts[peer].meeting = none
    :search(places) => {
      @watch.begin_search(places, now)
      return @wait(now + 1, now)
    }
    :stop_waiting_for(peer) => expected.push(peer)
  }

  @stay = Stay { ..stay, has_waited: true }
  @listening_from = @goal
  missing = @call_roll(expected)
  if missing.is_empty() { none } else { :report_missing(missing) }
}

// A pause on the way can lose a drone the gap between stops that its meeting was booked on.
fn Patrol.has_time_to_linger(self, now: Int) -> Bool {
  end = @assignment.stretch.end(@heading)
  if @goal == end or @meeting(@heading) is none { return true }
  arrival = @forecast(now).after_waiting_until(@bargaining_until).after_flying_to(end)
  arrival.time <= @forecast(now).after_flying_to(end).time + linger_seconds
}

// Returns the enclosed drones that this trip has passed, and not yet called for. A trip that began
// partway along the stretch, as at launch, may have gone nowhere near them.
fn Patrol.flown_over(self) -> List<Int> {
  trip = Span { from: min(@listening_from, @goal), to: max(@listening_from, @goal) }
  @assignment.drones_within(trip)
}

fn Patrol.wait(edit self, until: Int, now: Int) -> Decision {
  action = wait_or_retreat(edit @aircraft, until, now)
  @start(action)
}

fn Patrol.start(edit self, action: Action) -> Decision {
  @busy_until = action.until
  :act(action)
}

// Returns the drones that should have been heard since this one last turned around, and weren't.
fn Patrol.call_roll(edit self, expected: [Int]) -> List<Int> {
  var missing = List<Int>()
  for peer in expected {
    if @contacts[peer].stop_waiting(@set_off_at) { missing.push(peer) }
  }

  missing
}

fn Patrol.turn_around(edit self, now: Int) {
  @heading = @heading.other()
  @goal = @assignment.stretch.end(@heading)
  @set_off_at = now
  @listening_from = @aircraft.position
  @stay = none
}

fn Patrol.choose_at_end(self, now: Int, arrived_at: Int) -> Choice {
  neighbor = @neighbor(@heading) else return :move_on
  contact = @contacts[neighbor.id]
  if contact.last_bargain is some(time) and time >= @set_off_at { return :move_on }

  if contact.meeting is some(meeting) {
    if now < meeting and @can_leave_before(meeting, now) { return :move_on }
    deadline = @end_of_meeting(max(meeting, arrived_at))
    if now < deadline { return :wait(deadline) }

    booked_at = contact.last_bargain else panic("a meeting is booked by a bargain")
    is_late = now > @end_of_meeting(meeting)
    if is_late and not @aircraft.schedule.has_room(booked_at, now - booked_at) {
      return :came_late(neighbor.id)
    }

    return @choose_after_wait(neighbor, arrived_at, now)
  }

  deadline = @end_of_meeting(@expected_by(neighbor, arrived_at))
  if now >= deadline { return @choose_after_wait(neighbor, arrived_at, now) }
  until = min(now + meeting_seconds, deadline)

  // A broken-off wait isn't a missed meeting. So it can't happen twice in a row, or a lost neighbor
  // might never be given up on.
  if contact.was_wait_broken_off
      or @can_keep_other_meeting(@forecast(now).after_waiting_until(until)) {
    return :wait(until)
  }

  :break_off(neighbor.id)
}

// Only a spare thinks again when its wait has run out, and not once it has been to look.
fn Patrol.choose_after_wait(self, neighbor: Neighbor, arrived_at: Int, now: Int) -> Choice {
  contact = @contacts[neighbor.id]
  if not @assignment.is_spare()
      or contact.was_heard_since(@set_off_at)
      or @watch.has_searched_since(arrived_at) {
    return :stop_waiting_for(neighbor.id)
  }

  match @watch.verdict(@aircraft, neighbor, contact, now) {
    :overdue => :stop_waiting_for(neighbor.id)
    :not_due => :not_due(neighbor.id)
    :search(places) => :search(places)
  }
}

// Returns when a neighbor should have come by, if no meeting is booked with it.
fn Patrol.expected_by(self, neighbor: Neighbor, since: Int) -> Int {
  neighbor.back_by(@patience_with(neighbor), since)
}

fn Patrol.patience_with(self, neighbor: Neighbor) -> Patience {
  if @assignment.meeting_side(neighbor.id) is none { return two_laps }
  if @contacts[neighbor.id].is_unbookable { neighbor.one_slow_lap() } else { one_lap }
}

fn Patrol.end_of_meeting(self, begins: Int) -> Int { end_of_meeting(@aircraft.schedule, begins) }

// A drone that's early for a meeting flies on if its other meeting comes first, or if it has time
// for a whole extra lap.
fn Patrol.can_leave_before(self, meeting: Int, now: Int) -> Bool {
  if @meeting(@heading.other()) is some(other) and other < meeting { return true }

  // It would have to sit out the whole of its next wait at the other end.
  if @neighbor(@heading.other()) is some(other) and @contacts[other.id].was_wait_broken_off {
    return false
  }

  back =
    @forecast(now).after_flying_to(@assignment.stretch.end(@heading.other())).after_flying_to(@goal)
  back.time <= meeting and @can_keep_other_meeting(after_meeting(back, meeting))
}

fn Patrol.can_keep_other_meeting(self, leaving: Forecast) -> Bool {
  meeting = @meeting(@heading.other()) else return true
  leaving.after_flying_to(@assignment.stretch.end(@heading.other())).time <= meeting
}

fn Patrol.forecast(self, time: Int) -> Forecast {
  Forecast { aircraft: @aircraft, time, stretch: @assignment.stretch }
}

// Returns how soon the drone could be back to meet `peer`, allowing for the meeting at the other
// end.
pub fn Patrol.next_return(self, peer: Int, now: Int) -> Forecast? {
  side = try @assignment.meeting_side(peer)
  var trip = @forecast(max(now, @busy_until))
  if @heading == side {
    // A drone that's still on its way may yet sit through the meeting that this one replaces.
    trip = trip.after_flying_to(@assignment.stretch.end(side))
    if @stay is none { trip = after_meeting(trip, trip.time) }
  }

  trip = trip.after_flying_to(@assignment.stretch.end(side.other()))
  if @neighbor(side.other()) is some(neighbor) {
    begins = @meeting(side.other()) else @expected_by(neighbor, trip.time)
    trip = after_meeting(trip, max(trip.time, begins))

    // If that neighbor is on its last chance, leave time to go straight on and cover for it.
    if @contacts[neighbor.id].misses + 1 >= @miss_limit {
      trip = trip.after_flying_to(neighbor.end_without_it)
    }
  }

  trip.after_flying_to(@assignment.stretch.end(side))
}
