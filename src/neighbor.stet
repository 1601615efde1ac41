// What a drone knows of the one beside it, and how long that one could stay away.
import ./briefing { Briefing }
import ./deeds { Ledger }
import ./fence { Side, Span, join }
import ./flight { Aircraft, Forecast }
import ./meeting { meeting_seconds }
import ./roll { Roll }

// The holder of the section just past one end of the stretch, unless it's thought to be lost.
pub data Neighbor {
  id: Int,
  side: Side,
  aircraft: Aircraft,
  stretch: Span,
  lap_seconds: Int,
  end_without_it: Int,  // Where this drone's stretch would end after taking over from it.
}

pub data Neighbors { left: Neighbor?, right: Neighbor? }

// Returns the neighbors of a drone that has this stretch.
pub fn Neighbors.new(
  briefing: Briefing,
  ledger: Ledger,
  roll: Roll,
  drone: Int,
  stretch: Span,
) -> Neighbors {
  Neighbors {
    left: find_neighbor(briefing, ledger, roll, drone, stretch, :left),
    right: find_neighbor(briefing, ledger, roll, drone, stretch, :right),
  }
}

fn find_neighbor(
  briefing: Briefing,
  ledger: Ledger,
  roll: Roll,
  drone: Int,
  ours: Span,
  side: Side,
) -> Neighbor? {
  fence = briefing.fence
  id = ledger.holder(try fence.section_beside(ours.end(side), side))
  if roll.is_lost(id) { return none }

  theirs = ledger.sections_of(id)
  stretch = fence.stretch(theirs) else panic("a neighbor holds a section")
  in_reach = fence.stretch(theirs.filter(section => briefing.can_reach(drone, section)))
  Neighbor {
    id,
    side,
    aircraft: briefing.aircraft[id],
    stretch,
    lap_seconds: briefing.lap_seconds(id, stretch),
    end_without_it: (join(ours, in_reach) else ours).end(side),
  }
}

pub fn Neighbors.on(self, side: Side) -> read Neighbor? {
  if side is :left { @left } else { @right }
}

pub fn Neighbors.side_of(self, id: Int) -> Side? {
  Side.all.first_where(side => @on(side)?.id == id)
}

// With no meeting booked, the way to find a neighbor is to sit out some of its laps. Each of those
// may take `idle_seconds` longer than its flying and charging do.
pub data Patience { laps: Int, idle_seconds: Int }

// For a neighbor that will book a meeting as soon as it's found.
pub const one_lap = Patience { laps: 1, idle_seconds: 0 }

// For a neighbor that the drone never books meetings with, which may idle for most of a lap. The
// drone is a spare, or is inside that neighbor's stretch, so no section suffers while it sits.
pub const two_laps = Patience { laps: 2, idle_seconds: 2 * meeting_seconds }

// For a neighbor that the stops leave no room to meet. It allows for what a meeting's time would
// have: a wait at the other end, and a battery that's run flat over several laps, if the stretch
// has no charger.
pub fn Neighbor.one_slow_lap(self) -> Patience {
  fence = @aircraft.fence
  is_last = fence.section_beside(@stretch.end(@side), @side) is none
  has_charger = fence.has_charger_in(@stretch)
  waiting = if is_last { 0 } else { @lap_seconds }
  charging = if has_charger { 0 } else { max(@aircraft.model.recharge_seconds - @lap_seconds, 0) }
  Patience { laps: 1, idle_seconds: waiting + charging }
}

// Returns when the neighbor should have come by a drone that has been at the boundary `since` then.
pub fn Neighbor.back_by(self, patience: Patience, since: Int) -> Int {
  schedule = @aircraft.schedule
  usual = schedule.after_flying_time(since, patience.laps * (@lap_seconds + patience.idle_seconds))
  stop = schedule.next_stop(since) else return usual

  // A stop also keeps the neighbor at a charger beforehand, once its next trip no longer fits.
  // One that's shut in gets no longer for that, or its loss could go unnoticed for weeks.
  back = @after_laps(patience.laps, since)
  if stop < back.time and not back.is_shut_in(since) { max(usual, back.time) } else { usual }
}

// Forecasts these laps for a neighbor that's now fully charged, near the boundary.
fn Neighbor.after_laps(self, laps: Int, now: Int) -> Forecast {
  (near_end, far_end) = (@stretch.end(@side.other()), @stretch.end(@side))
  aircraft = @aircraft.parked_near(near_end, is_full: true)
  var trip = Forecast { aircraft, time: now, stretch: @stretch }
  for _ in 0..laps {
    trip = trip.after_flying_to(far_end).after_flying_to(near_end)
  }

  trip
}
