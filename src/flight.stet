// How an aircraft gets along the fence without running flat. Charge is measured in the metres that
// it will fly, and time in seconds.
import ./fence { Fence, Span, distance, first_on_way }

pub data Model { speed_kmh: Int, range: Int, recharge_seconds: Int }
  where speed_kmh > 0 and range > 0 and recharge_seconds >= 0

pub fn Model.seconds_to_fly(self, metres: Int) -> Int { (metres * 18).ceil_div(@speed_kmh * 5) }

pub fn Model.seconds_to_charge(self, metres: Int) -> Int {
  (metres * @recharge_seconds).ceil_div(@range)
}

pub spec fn Model.can_fly(self, metres: Int, seconds: Int) -> Bool {
  seconds >= 0 and metres * 3600 <= seconds * @speed_kmh * 1000
}

pub spec fn Model.can_charge(self, metres: Int, seconds: Int) -> Bool {
  metres * @recharge_seconds <= seconds * @range
}

// One straight flight, which passes no post and no charger.
pub data Leg { from: Int, to: Int }

pub fn Leg.span(self) -> Span { Span { from: min(@from, @to), to: max(@from, @to) } }

pub spec fn Leg.length(self) -> Int { (@to - @from).abs() }

// A leg that was flown to its end, and when.
pub data Landing { leg: Leg, time: Int }

pub type Step = fly(Leg) | charge(Int)

pub fn Model.seconds_for(self, step: Step) -> Int {
  match step {
    :fly(leg) => @seconds_to_fly(distance(leg.from, leg.to))
    :charge(metres) => @seconds_to_charge(metres)
  }
}

// An aircraft as it will be once the last step that it accepted is over.
pub type Aircraft {
  pub readonly fence: Frozen<Fence>,
  pub readonly model: Model,
  pub readonly position: Int,
  pub readonly charge: Int,
}
  // An aircraft is never stranded.
  claim any charger in @fence.chargers { (charger - @position).abs() <= @charge }
  claim @charge <= @model.range

// Starts fully charged, at the charger that's nearest to `base`.
pub fn Aircraft.new(take fence: Frozen<Fence>, model: Model, base: Int) -> Aircraft {
  position = fence.nearest_charger(base)
  Aircraft { fence, model, position, charge: model.range }
}

// Whether the aircraft can fly this leg from where it is, and then go on to a charger.
pub spec fn Aircraft.can_afford(self, leg: Leg) -> Bool {
  leg.from == @position and any charger in @fence.chargers {
    (leg.to - leg.from).abs() + (charger - leg.to).abs() <= @charge
  }
}

// Takes the next step toward `goal`, which has to be within the aircraft's reach. Returns none once
// it's there. It fills up at every charger, since a minute of charging buys the same distance
// whenever it's spent.
pub fn Aircraft.step_toward(edit self, goal: Int) -> Step? {
  claim @fence == old @fence and @model == old @model
  claim match result {
    some(:fly(leg)) => (old self).can_afford(leg)
      and @position == leg.to
      and @charge == old @charge - (leg.to - leg.from).abs()
    some(:charge(metres)) => @fence.chargers.has(@position)
      and @position == old @position
      and @charge == old @charge + metres
    none => @position == goal and identical(self, old self)
  }

  refuge = @fence.nearest_charger(@position)
  if refuge == @position and @charge < @model.range {
    added = @model.range - @charge
    @charge = @model.range
    return :charge(added)
  }

  if @position == goal { return none }

  ahead = first_on_way(@fence.chargers, @position, goal)
  can_go_on = distance(@position, ahead) + @fence.distance_to_charger(ahead) <= @charge
  target = if can_go_on { ahead } else { refuge }
  if target == @position { panic("the goal is within the aircraft's reach") }

  leg = Leg { from: @position, to: first_on_way(@fence.posts, @position, target) }
  @charge -= distance(leg.from, leg.to)
  @position = leg.to
  :fly(leg)
}

// Where an aircraft would be, and when. It takes the same steps as the real one, so it's exact.
pub data Forecast { aircraft: Aircraft, time: Int }

pub fn Forecast.after_flying_to(take self, goal: Int) -> Forecast {
  var aircraft = take @aircraft, time = @time
  while aircraft.step_toward(goal) is some(step) { time += aircraft.model.seconds_for(step) }
  Forecast { aircraft, time }
}

pub fn Forecast.after_waiting_until(take self, time: Int) -> Forecast {
  Forecast { ..self, time: max(@time, time) }
}
