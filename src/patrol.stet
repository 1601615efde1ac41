// Where a drone goes next: back and forth between the ends of its stretch.
import ./briefing { Briefing, Profile }
import ./deeds { Ledger }
import ./fence { Side, Span }
import ./flight { Aircraft, Leg }

const standby_seconds = 180

// A drone is on the ground until the action's end, unless it has a leg to fly.
pub data Action { leg: Leg?, until: Int }

pub type Patrol {
  pub readonly aircraft: Aircraft,
  pub readonly territory: List<Span> = [],
  pub readonly stretch: Span,  // This is a single point for a drone on standby.
  heading: Side = :right,
}

pub fn Patrol.new(briefing: Frozen<Briefing>, ledger: Ledger) -> Patrol {
  profile = briefing.drones[ledger.owner]
  var patrol = Patrol {
    aircraft: Aircraft(briefing.fence, profile.model, profile.base),
    stretch: standby_for(profile),
  }

  patrol.follow(briefing, ledger)
  patrol
}

fn standby_for(profile: Profile) -> Span { Span { from: profile.standby, to: profile.standby } }

// Fits the patrol to the sections that the drone now holds.
pub fn Patrol.follow(edit self, briefing: Briefing, ledger: Ledger) {
  sections = ledger.sections_of(ledger.owner)
  @territory = briefing.fence.runs(sections)
  @stretch = briefing.fence.stretch(sections) else standby_for(briefing.drones[ledger.owner])
}

pub fn Patrol.next_action(edit self, now: Int) -> Action {
  loop {
    if @aircraft.step_toward(@stretch.end(@heading)) is some(step) {
      leg = if step is :fly(flown) { flown } else { none }
      return Action { leg, until: now + @aircraft.model.seconds_for(step) }
    }

    @heading = @heading.other()
    if @stretch.from == @stretch.to { return Action { leg: none, until: now + standby_seconds } }
  }
}
