// One thing that a drone does: it flies a leg, charges or waits.
import ./flight { Aircraft, Leg }

// A drone is on the ground until the action's end, unless it has a leg to fly.
pub data Action { leg: Leg?, until: Int }

// Whether an action that begins now is within the aircraft's means, and leaves it as `after`.
pub spec fn Action.accounts_for(self, before: Aircraft, after: Aircraft, now: Int) -> Bool {
  after.fence == before.fence and after.model == before.model and now <= @until and match @leg {
    some(leg) => before.can_afford(leg)
      and before.model.can_fly(leg.length(), @until - now)
      and after.position == leg.to
      and after.charge == before.charge - leg.length()
    none => after.position == before.position
      and if after.charge != before.charge {
        before.fence.chargers.has(before.position)
          and before.model.can_charge(after.charge - before.charge, @until - now)
      }
  }
}

// Whether an action that begins now is either in flying time or on the ground at a charger, and
// leaves the aircraft with time to reach one, provided that it had that before.
pub spec fn Action.keeps_to_schedule(self, before: Aircraft, after: Aircraft, now: Int) -> Bool {
  is_parked = @leg is none and before.fence.chargers.has(before.position)
  after.schedule == before.schedule
    and if before.is_in_time(now) {
      after.is_in_time(@until) and (is_parked or before.schedule.is_clear(now, @until))
    }
}

// Waits until `leaving_at`, and from then on steps toward the goal. Returns none once it's there.
pub fn step_or_wait(edit aircraft: Aircraft, goal: Int, leaving_at: Int, now: Int) -> Action? {
  claim match result {
    some(action) => action.accounts_for(old aircraft, aircraft, now)
      and action.keeps_to_schedule(old aircraft, aircraft, now)
    none => identical(aircraft, old aircraft)
  }

  // A message may change the route, so in flying time it waits a second at a time.
  if now < leaving_at {
    return wait_or_retreat(edit aircraft, aircraft.schedule.next_flying_time(now + 1), now)
  }

  step = try aircraft.step_toward(goal, now)
  leg = if step is :fly(flown) { flown } else { none }
  Action { leg, until: now + aircraft.model.seconds_for(step) }
}

// A drone breaks off a wait in time to reach a charger before a stop.
pub fn wait_or_retreat(edit aircraft: Aircraft, until: Int, now: Int) -> Action {
  claim result.accounts_for(old aircraft, aircraft, now)
  claim result.keeps_to_schedule(old aircraft, aircraft, now)

  end = aircraft.end_of_wait(until, now)
  if now < end { return Action { leg: none, until: end } }
  leg = aircraft.retreat()
  Action { leg, until: now + aircraft.model.seconds_for(:fly(leg)) }
}
