// How a drone with no sections watches the one that works where it stands by. They book no
// meetings, so the spare has to work out how long that drone could stay away.
part of patrol

// Returns the neighbors of each drone that a spare watches, by that drone's id.
fn next_drones(
  briefing: Briefing,
  ledger: Ledger,
  roll: Roll,
  assignment: Assignment,
) -> Map<Int, Neighbors> {
  var drones = Map<Int, Neighbors>()
  for side in Side.all {
    if assignment.is_spare() and assignment.neighbors.on(side) is some(watched) {
      drones[watched.id] = Neighbors(briefing, ledger, roll, watched.id, watched.stretch)
    }
  }

  drones
}

// Decides what a spare makes of a wait that has run out.
fn Patrol.choose_as_spare(self, now: Int, stay: Stay) -> Choice {
  neighbor = @neighbor(@heading) else panic("it has waited for a neighbor")
  if stay.has_searched or @contacts[neighbor.id].was_heard_since(@set_off_at) {
    return :stop_waiting_for(neighbor.id)
  }

  start = @last_seen(neighbor)
  var back = start
  for heading in Side.all {
    lap = @slowest_lap(neighbor, start, heading)
    if lap.time > back.time { back = lap }
  }

  if now >= back.time { return :stop_waiting_for(neighbor.id) }

  // One that's shut in may not be due for weeks, so the only way to tell if it's lost is to look.
  if not back.is_shut_in(start.time) or not @aircraft.can_reach_a_section() {
    return :excuse(neighbor.id)
  }

  :search(@aircraft.fence.out_to_chargers(neighbor.stretch))
}

// A neighbor that hasn't been by yet may still be on its way from its base.
fn Patrol.last_seen(self, neighbor: Neighbor) -> Forecast {
  since = @watching_since else panic("the spare has arrived")
  var seen = Forecast { aircraft: neighbor.aircraft, time: since, stretch: neighbor.stretch }
  if @contacts[neighbor.id].last_heard is some(time) and time >= since {
    seen.aircraft = neighbor.aircraft.parked_near(@goal, is_full: @aircraft.fence.is_charger(@goal))
    seen.time = time
  }

  seen
}

// Forecasts a neighbor's way round and back to the spare, with its longest wait at each end.
//
// The spare can't tell what the neighbor has arranged with the drone at either end, so it allows
// for both kinds of wait. A booked meeting is no later than the one that the beacon gives. Any
// other wait goes by that next drone's lap, and not by who is waiting, so the spare can work it out
// too. It takes two laps, which only the full charge in `one_slow_lap` can outlast.
fn Patrol.slowest_lap(self, neighbor: Neighbor, take trip: Forecast, heading: Side) -> Forecast {
  for side in [heading, heading.other()] {
    trip = trip.after_flying_to(neighbor.stretch.end(side))
    if @next_drones[neighbor.id].on(side) is some(next) {
      begins =
        max(next.back_by(two_laps, trip.time), @contacts[neighbor.id].busy_until else trip.time)
      trip = trip.after_waiting_until(@end_of_meeting(begins))
    }
  }

  trip.after_flying_to(@goal)
}
