// What a drone is physically doing, whatever it believes.
import ./action { Action }
import ./fence { Fence, distance }
import ./flight { Aircraft, Landing, Leg, Model }

// On the ground, a body's leg starts and ends at the same place.
pub type Body {
  pub readonly leg: Leg,
  pub readonly since: Int = 0,
  pub readonly until: Int = 0,
  pub readonly is_lost: Bool = false,
  pub readonly chargers: ProofOnly<List<Int>>,
  pub readonly model: ProofOnly<Model>,
  pub readonly charge: ProofOnly<Int>,  // What was really in the battery at `since`.
  pub readonly landings: ProofOnly<List<Landing>> = proof_only([]),
}
  // Every leg that's played out begins with the charge to fly it, and then to reach a charger.
  claim any charger in @chargers { @leg.length() + (charger - @leg.to).abs() <= @charge }
  claim @charge <= @model.range
  claim @model.can_fly(@leg.length(), @until - @since)

// Flying drains the battery, and only time on the ground at a charger fills it.
pub spec fn Body.charge_at_end(self) -> Int {
  if @is_flying() or not @chargers.has(@leg.to) { return @charge - @leg.length() }
  if @model.recharge_seconds == 0 { return @model.range }
  min(@model.range, @charge + (@until - @since) * @model.range / @model.recharge_seconds)
}

// Whether a drone's own reckoning is safe to go by, once this action is over.
pub spec fn Body.bears_out(self, aircraft: Aircraft) -> Bool {
  aircraft.fence.chargers == @chargers
    and aircraft.model == @model
    and aircraft.position == @leg.to
    and aircraft.charge <= @charge_at_end()
}

// Starts fully charged, at the charger that's nearest to `base`.
pub fn Body.new(fence: Fence, model: Model, base: Int) -> Body {
  Body {
    leg: on_ground(fence.nearest_charger(base)),
    chargers: proof_only(fence.chargers),
    model: proof_only(model),
    charge: proof_only(model.range),
  }
}

fn on_ground(position: Int) -> Leg { Leg { from: position, to: position } }

// An action begins where the last one ended, and doesn't cut it short.
pub fn Body.begin(edit self, action: Action, now: Int) {
  proved require not @is_lost and not @is_flying() and @until <= now <= action.until
  proved require if action.leg is some(leg) {
    leg.from == @leg.to
      and @model.can_fly(leg.length(), action.until - now)
      and any charger in @chargers { leg.length() + (charger - leg.to).abs() <= @charge_at_end() }
  }

  claim @chargers == old @chargers and @model == old @model and not @is_lost
  claim @landings == old @landings
  claim if action.leg is none { @leg == old @leg }
  claim @charge == (old self).charge_at_end() and @since == now and @until == action.until
  claim every before: Aircraft, after: Aircraft {
    if (old self).bears_out(before) and action.accounts_for(before, after, now) {
      @bears_out(after)
    }
  }

  @charge = proof_only(@charge_at_end())
  @leg = action.leg else on_ground(@leg.to)
  @since = now
  @until = action.until
}

// Returns the leg, which a drone that's lost or still on its way can't do.
pub fn Body.land(edit self, now: Int) -> Landing {
  proved require not @is_lost and @is_flying() and @until <= now

  claim result.leg == old @leg and result.time == now and @landings == old @landings + [result]
  claim @chargers == old @chargers and @model == old @model and not @is_lost
  claim @leg.from == @leg.to == old @leg.to and @until == now
  claim @charge_at_end() >= (old self).charge_at_end()

  landing = Landing { leg: @leg, time: now }
  @landings = proof_only(@landings + [landing])
  @charge = proof_only(@charge - @leg.length())
  @leg = on_ground(@leg.to)
  @since = now
  @until = now
  landing
}

pub fn Body.lose(edit self) { @is_lost = true }

pub fn Body.is_flying(self) -> Bool { @leg.from != @leg.to }

pub spec fn Body.is_parked(self) -> Bool { @leg.from == @leg.to and @chargers.has(@leg.to) }

// A drone moves along its leg at a steady speed.
pub spec fn Body.place(self, now: Int) -> Int {
  duration = @until - @since
  if duration <= 0 or now >= @until { return @leg.to }
  @leg.from + (@leg.to - @leg.from) * (now - @since) / duration
}

pub fn Body.position(self, now: Int) -> Int {
  claim result == @place(now)

  if now >= @until { return @leg.to }
  @leg.from + (@leg.to - @leg.from) * (now - @since) / (@until - @since)
}

// Returns when a drone in flight is over a position, if its leg goes there.
pub fn Body.time_over(self, position: Int) -> Int? {
  span = @leg.span()
  if not (span.from <= position <= span.to) { return none }
  @since + (@until - @since) * distance(@leg.from, position) / (span.to - span.from)
}
