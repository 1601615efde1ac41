// When two neighbors can both be at their boundary.
import ./flight { Forecast }
import ./schedule { Schedule }

// A drone stays this long at a meeting, which leaves time to repeat an interrupted exchange.
pub const meeting_seconds = 180

// Very short days may never have room for a meeting, so the search for one has to end.
const max_tries = 100

// Stops may put a meeting off by this much flying time, beyond the time for a full charge.
const max_delay_seconds = 6 * 3600

// A stop draws a meeting out, since only flying time counts.
pub fn end_of_meeting(schedule: Schedule, begins: Int) -> Int {
  schedule.after_flying_time(begins, meeting_seconds)
}

pub fn after_meeting(take trip: Forecast, begins: Int) -> Forecast {
  end = end_of_meeting(trip.aircraft.schedule, begins)
  trip.after_waiting_until(end)
}

// Returns the first time for a meeting that both drones can be sure of keeping, given how soon each
// can be back at the boundary. Neither can miss the other before a meeting, and one may sit until
// then. So if stops would put it off for long, they do better to book none.
pub fn first_time_for(ours: Forecast, theirs: Forecast, now: Int) -> Int? {
  if ours.is_shut_in(now) or theirs.is_shut_in(now) { return none }

  // The other drone may not know yet that its stretch has shrunk.
  place = ours.aircraft.position
  their_place = place.clamp(theirs.stretch.from, theirs.stretch.to)

  var time = max(ours.time, theirs.time)
  full_charge = max(ours.aircraft.model.recharge_seconds, theirs.aircraft.model.recharge_seconds)
  latest = ours.aircraft.schedule.after_flying_time(time, full_charge + max_delay_seconds)
  for _ in 0..max_tries {
    next = max(next_chance(ours, place, time, now), next_chance(theirs, their_place, time, now))
    if next == time { return time }
    if next > latest { break }
    time = next
  }

  none
}

// Returns `time` if no stop could keep the drone from a meeting then, or else a later time to try.
fn next_chance(trip: Forecast, place: Int, time: Int, now: Int) -> Int {
  schedule = trip.aircraft.schedule
  drained = trip.aircraft.parked_near(place, is_full: false)
  if drained.position == place { return time }

  // A drone that comes early may be sent to the charger by a stop, and has to fill up there.
  if schedule.last_stop(time) is some(stop) and stop > now {
    back = Forecast { aircraft: drained, time: stop, stretch: trip.stretch }.after_flying_to(place)
    if back.time > time { return back.time }
  }

  stop = schedule.next_stop(time) else return time
  safe_at = time + meeting_seconds + drained.pace.seconds(place, drained.position)
  if safe_at <= stop { time } else { schedule.next_flying_time(stop) }
}
