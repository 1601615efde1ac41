// What a drone knows of the one beside it, and how long that one could stay away.
import ./fence { Side, Span }
import ./flight { Aircraft, Forecast }
import ./meeting { meeting_seconds }

// The holder of the section just past one end of the stretch, unless it's thought to be lost.
pub data Neighbor {
  id: Int,
  side: Side,
  aircraft: Aircraft,
  stretch: Span,
  lap_seconds: Int,
  end_without_it: Int,  // Where this drone's stretch would end after taking over from it.
  neighbors: List<Neighbor> = [],  // Its own, which only a spare needs to know.
}

// With no meeting booked, the way to find a neighbor is to sit out some of its laps. Each of those
// may take `idle_seconds` longer than its flying and charging do.
pub data Patience { laps: Int, idle_seconds: Int }

// For a neighbor that will book a meeting as soon as it's found.
pub const one_lap = Patience { laps: 1, idle_seconds: 0 }

// For a neighbor that the drone never books meetings with, which may idle for most of a lap. The
// drone is a spare, or is inside that neighbor's stretch, so no section suffers while it sits.
pub const two_laps = Patience { laps: 2, idle_seconds: 2 * meeting_seconds }

// For a neighbor that the stops leave no room to meet. It allows for what a meeting's time would
// have: a wait at the other end, and a battery that's run flat over several laps, if the stretch
// has no charger.
pub fn Neighbor.one_slow_lap(self) -> Patience {
  fence = @aircraft.fence
  is_last = fence.section_beside(@stretch.end(@side), @side) is none
  has_charger = fence.chargers.any(charger => @stretch.from <= charger <= @stretch.to)
  waiting = if is_last { 0 } else { @lap_seconds }
  charging = if has_charger { 0 } else { max(@aircraft.model.recharge_seconds - @lap_seconds, 0) }
  Patience { laps: 1, idle_seconds: waiting + charging }
}

// Returns when the neighbor should have come by a drone that has been at the boundary `since` then.
pub fn Neighbor.back_by(self, patience: Patience, since: Int) -> Int {
  schedule = @aircraft.schedule
  usual = schedule.after_flying_time(since, patience.laps * (@lap_seconds + patience.idle_seconds))
  stop = schedule.next_stop(since) else return usual

  // A stop also keeps the neighbor at a charger beforehand, once its next trip no longer fits.
  // One that's shut in gets no longer for that, or its loss could go unnoticed for weeks.
  back = @after_laps(patience.laps, since)
  if stop < back.time and not back.is_shut_in(since) { max(usual, back.time) } else { usual }
}

// Forecasts these laps for a neighbor that's now fully charged, near the boundary.
fn Neighbor.after_laps(self, laps: Int, now: Int) -> Forecast {
  (near_end, far_end) = (@stretch.end(@side.other()), @stretch.end(@side))
  aircraft = @aircraft.parked_near(near_end, is_full: true)
  var trip = Forecast { aircraft, time: now, stretch: @stretch }
  for _ in 0..laps {
    trip = trip.after_flying_to(far_end).after_flying_to(near_end)
  }

  trip
}
