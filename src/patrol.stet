// Where a drone goes next: back and forth along its stretch, to meet a neighbor at each end.
import ./briefing { Briefing, Profile }
import ./contact { Contact }
import ./deeds { Ledger }
import ./fence { Side, Span }
import ./flight { Aircraft, Forecast, Leg }

// A drone stays this long at a meeting, which leaves time to repeat an interrupted exchange.
const meeting_seconds = 180

// A drone is on the ground until the action's end, unless it has a leg to fly.
pub data Action { leg: Leg?, until: Int }

// The holder of the section just past one end of the stretch.
data Neighbor { id: Int, lap_seconds: Int }

type Choice = wait(until: Int) | move_on | stop_waiting_for(peer: Int)

pub type Patrol {
  pub readonly aircraft: Aircraft,
  pub readonly territory: List<Span> = [],
  pub readonly stretch: Span,  // This is a single point for a drone on standby.
  pub contacts: List<Contact>,
  left: Neighbor? = none,
  right: Neighbor? = none,
  heading: Side,
  goal: Int = 0,  // Where the stretch ended when the drone set off, unless it has shrunk since.
  set_off_at: Int = 0,
  arrived_at: Int? = none,
  busy_until: Int = 0,
}

pub fn Patrol.new(briefing: Frozen<Briefing>, ledger: Ledger) -> Patrol {
  profile = briefing.drones[ledger.owner]

  // Drones set off in alternate directions, so that they meet in pairs.
  holders = briefing.opening_holders
  drones_to_left = Set.of(holders[..(holders.find(ledger.owner) else 0)]).size
  var patrol = Patrol {
    aircraft: Aircraft(briefing.fence, profile.model, profile.base),
    stretch: standby_for(profile),
    contacts: List.filled(briefing.drones.size, Contact {}),
    heading: if drones_to_left % 2 == 0 { :right } else { :left },
  }

  patrol.follow(briefing, ledger)
  patrol.goal = patrol.stretch.end(patrol.heading)
  patrol
}

fn standby_for(profile: Profile) -> Span { Span { from: profile.standby, to: profile.standby } }

// Fits the patrol to the sections that the drone now holds.
pub fn Patrol.follow(edit self, briefing: Briefing, ledger: Ledger) {
  sections = ledger.sections_of(ledger.owner)
  @territory = briefing.fence.runs(sections)
  @stretch = briefing.fence.stretch(sections) else standby_for(briefing.drones[ledger.owner])
  @left = find_neighbor(briefing, ledger, @stretch, :left)
  @right = find_neighbor(briefing, ledger, @stretch, :right)
}

fn find_neighbor(briefing: Briefing, ledger: Ledger, stretch: Span, side: Side) -> Neighbor? {
  id = ledger.holder(try briefing.fence.section_beside(stretch.end(side), side))
  theirs = briefing.fence.stretch(ledger.sections_of(id))
  Neighbor { id, lap_seconds: briefing.lap_seconds(id, theirs) }
}

fn Patrol.neighbor(self, side: Side) -> Neighbor? {
  if side is :left { @left } else { @right }
}

fn Patrol.meeting(self, side: Side) -> Int? { @contacts[(try @neighbor(side)).id].meeting }

fn Patrol.is_standing_by(self) -> Bool { @territory.is_empty() }

// Returns the end at which the drone can book meetings with `peer`.
pub fn Patrol.meeting_side(self, peer: Int) -> Side? {
  if @is_standing_by() or @left?.id == @right?.id { return none }
  Side.all.first_where(side => @neighbor(side)?.id == peer)
}

pub fn Patrol.next_action(edit self, now: Int) -> Action {
  action = @choose_action(now)
  @busy_until = action.until
  action
}

fn Patrol.choose_action(edit self, now: Int) -> Action {
  loop {
    end = @stretch.end(@heading)
    @goal = if @heading is :left { max(@goal, end) } else { min(@goal, end) }
    if @aircraft.step_toward(@goal) is some(step) {
      @arrived_at = none
      leg = if step is :fly(flown) { flown } else { none }
      return Action { leg, until: now + @aircraft.model.seconds_for(step) }
    }

    if @goal == end {
      arrived_at = @arrived_at else now
      @arrived_at = arrived_at
      match @choose_at_end(now, arrived_at) {
        :wait(until) => return Action { leg: none, until }
        :move_on => {}
        :stop_waiting_for(peer) => @contacts[peer].meeting = none
      }
    } else if @can_keep_other_meeting(@forecast(now).after_flying_to(end)) {
      // The stretch has grown. If there's no time for the new part now, it waits for the next lap.
      @goal = end
      continue
    }

    @turn_around(now)
    if @is_standing_by() { return Action { leg: none, until: now + meeting_seconds } }
  }
}

fn Patrol.turn_around(edit self, now: Int) {
  @heading = @heading.other()
  @goal = @stretch.end(@heading)
  @set_off_at = now
  @arrived_at = none
}

fn Patrol.choose_at_end(self, now: Int, arrived_at: Int) -> Choice {
  neighbor = @neighbor(@heading) else return :move_on
  contact = @contacts[neighbor.id]
  if contact.has_bargained_since(@set_off_at) { return :move_on }

  if contact.meeting is some(meeting) {
    if now < meeting and @can_leave_before(meeting, now) { return :move_on }
    deadline = max(meeting, arrived_at) + meeting_seconds
    return if now < deadline { :wait(deadline) } else { :stop_waiting_for(neighbor.id) }
  }

  // With no meeting booked, the way to find a neighbor is to sit out one of its laps.
  deadline = arrived_at + neighbor.lap_seconds + meeting_seconds
  if now >= deadline { return :stop_waiting_for(neighbor.id) }
  until = min(now + meeting_seconds, deadline)
  if @can_keep_other_meeting(@forecast(until)) { :wait(until) } else { :move_on }
}

// A drone that's early for a meeting flies on if its other meeting comes first, or if it has time
// for a whole extra lap.
fn Patrol.can_leave_before(self, meeting: Int, now: Int) -> Bool {
  if @meeting(@heading.other()) is some(other) and other < meeting { return true }
  back = @forecast(now).after_flying_to(@stretch.end(@heading.other())).after_flying_to(@goal)
  back.time <= meeting
    and @can_keep_other_meeting(back.after_waiting_until(meeting + meeting_seconds))
}

fn Patrol.can_keep_other_meeting(self, leaving: Forecast) -> Bool {
  meeting = @meeting(@heading.other()) else return true
  leaving.after_flying_to(@stretch.end(@heading.other())).time <= meeting
}

fn Patrol.forecast(self, time: Int) -> Forecast { Forecast { aircraft: @aircraft, time } }

// Returns the earliest time for the next meeting with `peer`, allowing for the one at the other
// end.
pub fn Patrol.next_free_time(self, peer: Int, now: Int) -> Int? {
  side = try @meeting_side(peer)
  var trip = @forecast(max(now, @busy_until))
  if @heading == side { trip = trip.after_flying_to(@stretch.end(side)) }
  trip = trip.after_flying_to(@stretch.end(side.other()))
  if @neighbor(side.other()) is some(neighbor) {
    start = @meeting(side.other()) else (trip.time + neighbor.lap_seconds)
    trip = trip.after_waiting_until(max(trip.time, start) + meeting_seconds)
  }

  trip.after_flying_to(@stretch.end(side)).time
}
