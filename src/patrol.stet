// Where a drone goes next: back and forth between the ends of its stretch.
import ./briefing { Briefing }
import ./deeds { Ledger }
import ./fence { Side, Span }
import ./flight { Aircraft, Leg }

const standby_seconds = 180

// A drone is on the ground until the action's end, unless it has a leg to fly.
pub data Action { leg: Leg?, until: Int }

pub type Patrol {
  pub readonly aircraft: Aircraft,
  stretch: Span,  // This is a single point for a drone on standby.
  heading: Side = :right,
}

pub fn Patrol.new(briefing: Frozen<Briefing>, ledger: Ledger) -> Patrol {
  profile = briefing.drones[ledger.owner]
  Patrol {
    aircraft: Aircraft(briefing.fence, profile.model, profile.base),
    stretch: stretch_for(briefing, ledger),
  }
}

fn stretch_for(briefing: Briefing, ledger: Ledger) -> Span {
  standby = briefing.drones[ledger.owner].standby
  briefing.fence.stretch(ledger.sections_of(ledger.owner)) else Span { from: standby, to: standby }
}

pub fn Patrol.follow(edit self, briefing: Briefing, ledger: Ledger) {
  @stretch = stretch_for(briefing, ledger)
}

pub fn Patrol.next_action(edit self, now: Int) -> Action {
  loop {
    if @aircraft.step_toward(@stretch.end(@heading)) is some(step) {
      leg = if step is :fly(flown) { flown } else { none }
      return Action { leg, until: now + @aircraft.model.seconds_for(step) }
    }

    @heading = @heading.other()
    if @stretch.from == @stretch.to { return Action { leg: none, until: now + standby_seconds } }
  }
}
