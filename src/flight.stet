// How an aircraft gets along the fence without running flat, or being caught out by a stop. Charge
// is measured in the metres that it will fly, and time in seconds.
import ./fence { Fence, Span, distance, first_on_way }
import ./pace { Pace, first_leg_is_counted }
import ./schedule { Schedule, day_seconds }

pub data Model { speed_kmh: Int, range: Int, recharge_seconds: Int }
  where speed_kmh > 0 and range > 0 and recharge_seconds >= 0

pub fn Model.seconds_to_fly(self, metres: Int) -> Int { (metres * 18).ceil_div(@speed_kmh * 5) }

pub fn Model.seconds_to_charge(self, metres: Int) -> Int {
  (metres * @recharge_seconds).ceil_div(@range)
}

pub spec fn Model.leg_time(self, metres: Int) -> Int { (metres * 18).ceil_div(@speed_kmh * 5) }

pub spec fn Model.can_fly(self, metres: Int, seconds: Int) -> Bool {
  seconds >= 0 and metres * 3600 <= seconds * @speed_kmh * 1000
}

pub spec fn Model.can_charge(self, metres: Int, seconds: Int) -> Bool {
  metres * @recharge_seconds <= seconds * @range
}

// One straight flight, which passes no post and no charger.
pub data Leg { from: Int, to: Int }

pub fn Leg.span(self) -> Span { Span { from: min(@from, @to), to: max(@from, @to) } }

pub spec fn Leg.length(self) -> Int { (@to - @from).abs() }

// A leg that was flown to its end, and when.
pub data Landing { leg: Leg, time: Int }

pub type Step = fly(Leg) | charge(Int)

pub fn Model.seconds_for(self, step: Step) -> Int {
  match step {
    :fly(leg) => @seconds_to_fly(distance(leg.from, leg.to))
    :charge(metres) => @seconds_to_charge(metres)
  }
}

// An aircraft as it will be once the last step that it accepted is over.
pub type Aircraft {
  pub readonly fence: Frozen<Fence>,
  pub readonly model: Model,
  pub readonly schedule: Frozen<Schedule>,
  pub readonly pace: Frozen<Pace>,
  pub readonly position: Int,
  pub readonly charge: Int,
  pub readonly reach: Span,  // Where it can get to, by trips that each fit a battery and a day.
  refuge: Int,               // The charger that it makes for if it can't go on.
}
  // An aircraft is never stranded.
  claim @fence.chargers.has(@refuge) and (@refuge - @position).abs() <= @charge
  claim @charge <= @model.range
  claim @pace.fence == @fence and @pace.model == @model

// Whether the aircraft could leave now and be at a charger before the next stop.
pub spec fn Aircraft.is_in_time(self, now: Int) -> Bool {
  @position == @refuge or @schedule.is_clear(now, now + @pace.time(@position, @refuge))
}

// Whether a leg that begins now is flown in flying time, and leaves the aircraft in time.
pub spec fn Aircraft.flew_in_time(self, leg: Leg, now: Int) -> Bool {
  landing = now + @model.leg_time(leg.length())
  @schedule.is_clear(now, landing) and @is_in_time(landing)
}

// Starts fully charged, at the charger that's nearest to `base`.
pub fn Aircraft.new(
  take fence: Frozen<Fence>,
  model: Model,
  base: Int,
  take schedule: Frozen<Schedule> = Frozen.of(Schedule()),
) -> Aircraft {
  position = fence.nearest_charger(base)
  pace = Frozen.of(Pace(fence, model))
  reach = pace.reach(position, schedule.longest_trip())
  Aircraft { fence, model, schedule, position, charge: model.range, refuge: position, pace, reach }
}

// Returns the same aircraft, full or empty, at the nearest charger to `place` that it can use.
pub fn Aircraft.parked_near(self, place: Int, is_full: Bool) -> Aircraft {
  var charger = @fence.nearest_charger(place)
  if not @reach.has(charger) {
    charger = @fence.far_charger(place) else panic("the place is within the aircraft's reach")
  }

  Aircraft {
    ..self,
    position: charger,
    refuge: charger,
    charge: if is_full { @model.range } else { 0 },
  }
}

pub fn Aircraft.can_reach_a_section(self) -> Bool {
  @fence.posts.count(post => @reach.has(post)) >= 2
}

// Returns the nearest post that's within reach, if any is.
pub fn Aircraft.nearest_post(self) -> Int? {
  @fence.posts.filter(post => @reach.has(post)).min_by(post => distance(post, @position))
}

// Returns the first and last of the posts and chargers in `span` that the aircraft can reach.
pub fn Aircraft.farthest_places(self, span: Span) -> List<Int> {
  places = (@fence.posts + @fence.chargers).filter(
    place => max(span.from, @reach.from) <= place <= min(span.to, @reach.to)
  )
  [places.min(), places.max()].filter_map(place => place)
}

// Whether the aircraft can fly this leg from where it is, and then go on to a charger.
pub spec fn Aircraft.can_afford(self, leg: Leg) -> Bool {
  leg.from == @position and any charger in @fence.chargers {
    (leg.to - leg.from).abs() + (charger - leg.to).abs() <= @charge
  }
}

// Takes the next step toward `goal`, which has to be within the aircraft's reach. Returns none once
// it's there. It fills up at every charger, since a minute of charging buys the same distance
// whenever it's spent. `now` has to be a time that `departure` allows.
pub fn Aircraft.step_toward(edit self, goal: Int, now: Int) -> Step? {
  claim @fence == old @fence and @model == old @model and @schedule == old @schedule
  claim if result is some(:fly(leg)) and (old self).is_in_time(now) { @flew_in_time(leg, now) }
  claim if result is some(:charge(_)) { @position == @refuge }
  claim match result {
    some(:fly(leg)) => (old self).can_afford(leg)
      and @position == leg.to
      and @charge == old @charge - (leg.to - leg.from).abs()
    some(:charge(metres)) => @fence.chargers.has(@position)
      and @position == old @position
      and @charge == old @charge + metres
    none => @position == goal and identical(self, old self)
  }

  if @position == @refuge and @charge < @model.range {
    added = @model.range - @charge
    @charge = @model.range
    return :charge(added)
  }

  if @position == goal { return none }

  ahead = first_on_way(@fence.chargers, @position, goal)
  next = first_on_way(@fence.posts, @position, ahead)
  time_left = @schedule.next_stop(now).map(stop => stop - now)
  if @refuge_after(ahead, time_left) is not none
      and @refuge_after(next, time_left) is some(refuge) {
    leg = Leg { from: @position, to: next }
    @charge -= distance(leg.from, leg.to)
    @position = next
    @refuge = refuge
    return :fly(leg)
  }

  if @position == @refuge { panic("the goal is within reach, and it's time to leave") }
  :fly(@retreat())
}

// Flies the next leg toward the refuge.
pub fn Aircraft.retreat(edit self) -> Leg {
  claim every now: Int {
    if (old self).is_in_time(now) { @flew_in_time(result, now) }
  }

  proof first_leg_is_counted(@pace, @position, @refuge)
  leg = Leg { from: @position, to: first_on_way(@fence.posts, @position, @refuge) }
  @charge -= distance(leg.from, leg.to)
  @position = leg.to
  leg
}

// Returns a charger that the aircraft could go on to from `place`. Legs are rounded up, so the one
// on the far side may be in time when the nearest isn't.
fn Aircraft.refuge_after(self, place: Int, time_left: Int?) -> Int? {
  claim if result is some(charger) {
    @fence.chargers.has(charger)
      and (place - @position).abs() + (charger - place).abs() <= @charge
      and if time_left is some(limit) {
        @pace.time(@position, place) + @pace.time(place, charger) <= limit
      }
  }

  nearest = @fence.nearest_charger(place)
  if @can_fly_through([place, nearest], time_left) { return nearest }

  other = try @fence.far_charger(place)
  if @can_fly_through([place, other], time_left) { other } else { none }
}

fn Aircraft.can_fly_through(self, route: [Int], time_left: Int?) -> Bool {
  var metres = 0, from = @position
  for to in route {
    metres += distance(from, to)
    from = to
  }

  if metres > @charge { return false }
  limit = time_left else return true
  @seconds_through(route) <= limit
}

fn Aircraft.seconds_through(self, route: [Int]) -> Int {
  var seconds = 0, from = @position
  for to in route {
    seconds += @pace.seconds(from, to)
    from = to
  }

  seconds
}

// Returns the first second from now on at which the aircraft may take its next step toward `goal`,
// where it means to turn for `onward`. That's only later if it's ready to leave a charger.
pub fn Aircraft.departure(self, goal: Int, onward: Int, now: Int) -> Int {
  is_leaving = @position == @refuge and @charge == @model.range and @position != goal
  if not is_leaving or @schedule.next_stop(now) is none { return now }
  usual = @schedule.first_room(now, @seconds_through(@route_to_charger(goal, onward)))
  if usual <= now + day_seconds { return usual }

  // Groundings may leave no room to turn back from the goal, but enough to go on to a charger.
  direct = @schedule.first_room(now, @seconds_through(@route_to_charger(goal, goal)))
  if usual <= direct + day_seconds { usual } else { direct }
}

// Returns the way that the aircraft would go to its next charger, if it had a whole day. If it
// could fly several laps first, this has one.
fn Aircraft.route_to_charger(self, goal: Int, onward: Int) -> List<Int> {
  ahead = first_on_way(@fence.chargers, @position, goal)
  if @fence.is_charger(ahead) { return [ahead] }

  day = @schedule.longest_trip()
  back = first_on_way(@fence.chargers, goal, onward)
  lap: List<Int> = [goal, back, @fence.nearest_charger(back)]
  if @can_fly_through(lap, day) { return lap }
  [goal, @refuge_after(goal, day) else panic("the goal is within the aircraft's reach")]
}

// Returns `until`, or else when the aircraft has to leave for its refuge, if that's sooner.
pub fn Aircraft.end_of_wait(self, until: Int, now: Int) -> Int {
  if @position == @refuge { return until }
  stop = @schedule.next_stop(now) else return until
  min(until, stop - @pace.seconds(@position, @refuge))
}

// Where an aircraft would be, and when. It takes the same steps as the real one, so it's exact.
pub data Forecast {
  aircraft: Aircraft,
  time: Int,
  stretch: Span,
  seconds_flown: Int = 0,
  seconds_passed_up: Int = 0,  // The flying time in which it was ready, but its trip didn't fit.
}

// Whether the gaps between groundings have been too short for the aircraft's trips, for days on
// end. Nights alone can't do that, since each costs it less flying time than its next trip takes.
pub fn Forecast.is_shut_in(self, since: Int) -> Bool {
  @time > since + 2 * day_seconds and @seconds_passed_up > 3 * @seconds_flown
}

pub fn Forecast.after_flying_to(take self, goal: Int) -> Forecast {
  onward = if goal <= @stretch.from { @stretch.to } else { @stretch.from }
  loop {
    leaving = @aircraft.departure(goal, onward, @time)
    if leaving > @time {
      schedule = @aircraft.schedule
      @seconds_passed_up += schedule.flying_time(leaving) - schedule.flying_time(@time)
      @time = leaving
    }

    step = @aircraft.step_toward(goal, @time) else return self
    seconds = @aircraft.model.seconds_for(step)
    if step is :fly(_) { @seconds_flown += seconds }
    @time += seconds
  }
}

// A wait can span millions of short days, so only this much of its end is worked through. The rest
// makes no difference to an aircraft that fills up overnight.
const longest_forecast_wait = 7 * day_seconds

// The result is later than `until` if a stop has the aircraft away at a charger then.
pub fn Forecast.after_waiting_until(take self, until: Int) -> Forecast {
  place = @aircraft.position
  while @time < until {
    @time = @aircraft.end_of_wait(until, @time)
    if @time == until { break }

    while @aircraft.position != @aircraft.refuge {
      leg = @aircraft.retreat()
      @time += @aircraft.model.seconds_for(:fly(leg))
    }

    @time = max(@time, until - longest_forecast_wait)
    self = @after_flying_to(place)
  }

  self
}
