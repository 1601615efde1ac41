// When two neighbors can both be at their boundary.
import ./flight { Forecast }

// A drone stays this long at a meeting, which leaves time to repeat an interrupted exchange.
pub const meeting_seconds = 180

// Very short days may never have room for a meeting, so the search for one has to end.
const max_tries = 100

// Returns the first time for a meeting that both drones can be sure of keeping, given how soon each
// can be back at the boundary.
pub fn first_time_for(ours: Forecast, theirs: Forecast, now: Int) -> Int? {
  // The other drone may not know yet that its stretch has shrunk.
  place = ours.aircraft.position
  their_place = place.clamp(theirs.stretch.from, theirs.stretch.to)

  var time = max(ours.time, theirs.time)
  for _ in 0..max_tries {
    next = max(next_chance(ours, place, time, now), next_chance(theirs, their_place, time, now))
    if next == time { return time }
    time = next
  }

  none
}

// Returns `time` if no stop could keep the drone from a meeting then, or else a later time to try.
fn next_chance(trip: Forecast, place: Int, time: Int, now: Int) -> Int {
  schedule = trip.aircraft.schedule
  drained = trip.aircraft.parked_near(place, is_full: false)
  if drained.position == place { return time }

  // A drone that comes early may be sent to the charger by a stop, and has to fill up there.
  if schedule.last_stop(time) is some(stop) and stop > now {
    back = Forecast { aircraft: drained, time: stop, stretch: trip.stretch }.after_flying_to(place)
    if back.time > time { return back.time }
  }

  stop = schedule.next_stop(time) else return time
  safe_at = time + meeting_seconds + drained.pace.seconds(place, drained.position)
  if safe_at <= stop { time } else { schedule.next_flying_time(stop) }
}
