// How long a drone stays at the end of its route, and whom it then counts as missing.
part of patrol

// A drone that's about to leave stays this long for the rest of a bargain that it has begun.
const linger_seconds = 30

// A drone's stay at its route's goal. It lasts through any stops, which the drone spends
// at a charger.
data Stay { place: Int, arrived_at: Int, has_lingered: Bool = false, has_waited: Bool = false }

// What a drone does about the neighbor at the end that it has reached.
type Choice =
  | wait(until: Int)
  | move_on                      // They've met, or the drone will be back for their meeting.
  | break_off(peer: Int)         // It has to leave for its other meeting.
  | came_late(peer: Int)         // A stop may have made it late, so the neighbor isn't to blame.
  | not_due(peer: Int)           // It's a spare, and the neighbor may still be on its way.
  | search(places: List<Int>)    // It's a spare, and has to go and look.
  | stop_waiting_for(peer: Int)  // That's a missed meeting, unless the neighbor was heard.

pub fn Patrol.note_bargaining(edit self, now: Int) { @bargaining_until = now + linger_seconds }

// Returns what a drone that has reached its goal has to do before it leaves.
fn Patrol.reason_to_stay(edit self, now: Int) -> Decision? {
  var stay = @stay else Stay { place: @route.goal, arrived_at: now }
  @stay = stay
  if @assignment.is_spare() { @watch.listen(now) }

  // Nobody is missed during a stop.
  resumes = @aircraft.schedule.next_flying_time(now)
  if now < resumes { return @wait(resumes, now) }

  if not stay.has_lingered and now < @aircraft.end_of_wait(@bargaining_until, now) {
    stay.has_lingered = true
    @stay = stay
    if @has_time_to_linger(now) { return @wait(@bargaining_until, now) }
  }

  if stay.has_waited or @route.goal != @end_ahead() { return none }
  @wait_at_end(stay, now)
}

// A pause on the way can lose a drone the gap between stops that its meeting was booked on.
fn Patrol.has_time_to_linger(self, now: Int) -> Bool {
  end = @end_ahead()
  if @route.goal == end or @meeting(@route.heading) is none { return true }
  arrival = @forecast(now).after_waiting_until(@bargaining_until).after_flying_to(end)
  arrival.time <= @forecast(now).after_flying_to(end).time + linger_seconds
}

// Waits for the neighbor at this end, and then reports the drones that are missing.
fn Patrol.wait_at_end(edit self, stay: Stay, now: Int) -> Decision? {
  var awaited: Int? = none
  match @choose_at_end(stay.arrived_at, now) {
    :wait(until) => return @wait(until, now)
    :move_on => {}
    :break_off(peer) => @contacts[peer].was_wait_broken_off = true
    :came_late(peer) | :not_due(peer) => @contacts[peer].meeting = none
    :search(places) => {
      @watch.begin_search(places, now)
      return @wait(now + 1, now)
    }
    :stop_waiting_for(peer) => awaited = peer
  }

  @stay = Stay { ..stay, has_waited: true }
  @call_roll(awaited)
}

// Reports the drones that should have been heard since this one last turned around, and weren't.
// Those are the ones that it has flown over, and any neighbor that it has waited for.
fn Patrol.call_roll(edit self, awaited: Int?) -> Decision? {
  flown = @route.take_span_flown()
  var expected = @assignment.drones_within(flown), missing = List<Int>()
  if awaited is some(neighbor) { expected.push(neighbor) }
  for peer in expected {
    if @contacts[peer].stop_waiting(@route.set_off_at) { missing.push(peer) }
  }

  if missing.is_empty() { none } else { :report_missing(missing) }
}

fn Patrol.choose_at_end(self, arrived_at: Int, now: Int) -> Choice {
  neighbor = @neighbor(@route.heading) else return :move_on
  contact = @contacts[neighbor.id]
  if contact.last_bargain is some(time) and time >= @route.set_off_at { return :move_on }

  if contact.meeting is some(meeting) {
    if now < meeting and @can_leave_before(meeting, now) { return :move_on }
    deadline = @end_of_meeting(max(meeting, arrived_at))
    if now < deadline { return :wait(deadline) }

    booked_at = contact.last_bargain else panic("a meeting is booked by a bargain")
    is_late = now > @end_of_meeting(meeting)
    if is_late and not @aircraft.schedule.has_room(booked_at, now - booked_at) {
      return :came_late(neighbor.id)
    }

    return @choose_after_wait(neighbor, arrived_at, now)
  }

  deadline = @end_of_meeting(@expected_by(neighbor, arrived_at))
  if now >= deadline { return @choose_after_wait(neighbor, arrived_at, now) }
  until = min(now + meeting_seconds, deadline)

  // A broken-off wait isn't a missed meeting. So it can't happen twice in a row, or a lost neighbor
  // might never be given up on.
  if contact.was_wait_broken_off
      or @can_keep_other_meeting(@forecast(now).after_waiting_until(until)) {
    return :wait(until)
  }

  :break_off(neighbor.id)
}

// Only a spare thinks again when its wait has run out, and not once it has been to look.
fn Patrol.choose_after_wait(self, neighbor: Neighbor, arrived_at: Int, now: Int) -> Choice {
  contact = @contacts[neighbor.id]
  if not @assignment.is_spare()
      or contact.was_heard_since(@route.set_off_at)
      or @watch.has_searched_since(arrived_at) {
    return :stop_waiting_for(neighbor.id)
  }

  match @watch.verdict(@aircraft, neighbor, contact, now) {
    :overdue => :stop_waiting_for(neighbor.id)
    :not_due => :not_due(neighbor.id)
    :search(places) => :search(places)
  }
}

// Returns when a neighbor should have come by, if no meeting is booked with it.
fn Patrol.expected_by(self, neighbor: Neighbor, since: Int) -> Int {
  neighbor.back_by(@patience_with(neighbor), since)
}

fn Patrol.patience_with(self, neighbor: Neighbor) -> Patience {
  if @assignment.meeting_side(neighbor.id) is none { return two_laps }
  if @contacts[neighbor.id].is_unbookable { neighbor.one_slow_lap() } else { one_lap }
}

fn Patrol.end_of_meeting(self, begins: Int) -> Int { end_of_meeting(@aircraft.schedule, begins) }

// A drone that's early for a meeting flies on if its other meeting comes first, or if it has time
// for a whole extra lap.
fn Patrol.can_leave_before(self, meeting: Int, now: Int) -> Bool {
  if @meeting(@route.heading.other()) is some(other) and other < meeting { return true }

  // It would have to sit out the whole of its next wait at the other end.
  if @neighbor(@route.heading.other()) is some(other) and @contacts[other.id].was_wait_broken_off {
    return false
  }

  back = @forecast(now).after_flying_to(@end_behind()).after_flying_to(@route.goal)
  back.time <= meeting and @can_keep_other_meeting(after_meeting(back, meeting))
}
