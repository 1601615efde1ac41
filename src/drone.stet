// The rules that each drone follows. A drone knows only its briefing, the time and what it's told.
import ./briefing { Briefing }
import ./deeds { Ledger }
import ./flight { Leg }
import ./inspection { Pass }
import ./patrol { Action, Patrol }

pub type Drone { pub readonly ledger: Ledger, pub readonly patrol: Patrol, pass: Pass }

pub fn Drone.new(briefing: Frozen<Briefing>, id: Int) -> Drone {
  ledger = Ledger(id, briefing.opening_holders)
  patrol = Patrol(briefing, ledger)
  pass = Pass(briefing.fence, patrol.aircraft.position)
  Drone { ledger, patrol, pass }
}

// Decides what to do now that the last action is over.
pub fn Drone.act(edit self, now: Int) -> Action { @patrol.next_action(now) }

// Tells the drone that it has come to the end of a leg. Returns the section that it has inspected.
pub fn Drone.land(edit self, leg: Leg) -> Int? { @pass.add(leg) }
