// How a spare, which is a drone with no sections, watches the one that works where it waits. They
// book no meetings, so the spare has to work out how long that drone could stay away.
import ./action { Action, step_or_wait }
import ./assignment { Assignment }
import ./briefing { Briefing }
import ./contact { Contact }
import ./deeds { Ledger }
import ./fence { Side }
import ./flight { Aircraft, Forecast }
import ./meeting { after_meeting }
import ./neighbor { Neighbor, Neighbors, two_laps }
import ./roll { Roll }

// A drone that has sections watches nobody, and never searches.
pub type Watch {
  next_drones: Map<Int, Neighbors>,  // The neighbors of each drone that it watches.
  since: Int? = none,                // When the spare began to listen here for these drones.
  to_search: List<Int> = [],         // The places that it has yet to look at.
  leaving_at: Int = 0,               // When the way to the next of those fits between stops.
  last_search: Int? = none,          // When it last set out to look, for any drone.
}

pub fn Watch.new(briefing: Briefing, ledger: Ledger, roll: Roll, assignment: Assignment) -> Watch {
  Watch { next_drones: next_drones(briefing, ledger, roll, assignment) }
}

// What a spare makes of a drone that it has waited for and not heard.
pub type Verdict = overdue | not_due | search(places: List<Int>)

// Starts again if the drone now waits elsewhere, or for other drones.
pub fn Watch.follow(
  edit self,
  briefing: Briefing,
  ledger: Ledger,
  roll: Roll,
  before: Assignment,
  after: Assignment,
) {
  @next_drones = next_drones(briefing, ledger, roll, after)
  if not after.has_same_surroundings(before) {
    @since = none
    @to_search = []
  }
}

// Returns the neighbors of each drone that a spare watches, by that drone's id.
fn next_drones(
  briefing: Briefing,
  ledger: Ledger,
  roll: Roll,
  assignment: Assignment,
) -> Map<Int, Neighbors> {
  var drones = Map<Int, Neighbors>()
  for side in Side.all {
    if assignment.is_spare() and assignment.neighbors.on(side) is some(watched) {
      drones[watched.id] = Neighbors(briefing, ledger, roll, watched.id, watched.stretch)
    }
  }

  drones
}

// Notes that the spare is where it waits.
pub fn Watch.listen(edit self, now: Int) { @since = @since else now }

pub fn Watch.verdict(
  self,
  spare: Aircraft,
  neighbor: Neighbor,
  contact: Contact,
  now: Int,
) -> Verdict {
  start = @last_seen(spare, neighbor, contact)
  var back = start
  for heading in Side.all {
    lap = @slowest_lap(neighbor, contact, start, heading).after_flying_to(spare.position)
    if lap.time > back.time { back = lap }
  }

  if now >= back.time { return :overdue }

  // One that's shut in may not be due for weeks, so the only way to tell if it's lost is to look.
  if not back.is_shut_in(start.time) or not spare.can_reach_a_section() { return :not_due }
  :search(spare.farthest_places(spare.fence.out_to_chargers(neighbor.stretch)))
}

// A neighbor that hasn't been by yet may still be on its way from its base.
fn Watch.last_seen(self, spare: Aircraft, neighbor: Neighbor, contact: Contact) -> Forecast {
  since = @since else panic("the spare has arrived")
  var seen = Forecast { aircraft: neighbor.aircraft, time: since, stretch: neighbor.stretch }
  if contact.last_heard is some(time) and time >= since {
    here = spare.position
    seen.aircraft = neighbor.aircraft.parked_near(here, is_full: spare.fence.is_charger(here))
    seen.time = time
  }

  seen
}

// Forecasts a neighbor's way to both ends of its stretch, with its longest wait at each.
//
// The spare can't tell what the neighbor has arranged with the drone at either end, so it allows
// for both kinds of wait. A booked meeting is no later than the one that the beacon gives. Any
// other wait goes by that next drone's lap, and not by who is waiting, so the spare can work it out
// too. It takes two laps, which only the full charge in `one_slow_lap` can outlast.
fn Watch.slowest_lap(
  self,
  neighbor: Neighbor,
  contact: Contact,
  take trip: Forecast,
  heading: Side,
) -> Forecast {
  for side in [heading, heading.other()] {
    trip = trip.after_flying_to(neighbor.stretch.end(side))
    if @next_drones[neighbor.id].on(side) is some(next) {
      begins = max(next.back_by(two_laps, trip.time), contact.latest_booking else trip.time)
      trip = after_meeting(trip, begins)
    }
  }

  trip
}

pub fn Watch.begin_search(edit self, take places: List<Int>, now: Int) {
  @to_search = places
  @leaving_at = now
  @last_search = now
  @since = none
}

pub fn Watch.has_searched_since(self, time: Int) -> Bool {
  @last_search is some(last) and last >= time
}

// Returns the next action of a search, if the spare is on one.
pub fn Watch.search(edit self, edit spare: Aircraft, now: Int) -> Action? {
  claim match result {
    some(action) =>
      action.accounts_for(old spare, spare, now) and action.keeps_to_schedule(old spare, spare, now)
    none => identical(spare, old spare)
  }

  @to_search.retain(each => each != spare.position)
  place = try @to_search.first()
  if now >= @leaving_at { @leaving_at = spare.departure(place, place, now) }
  step_or_wait(edit spare, place, @leaving_at, now)
}
