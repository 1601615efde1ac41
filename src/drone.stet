// The rules that each drone follows. A drone knows only its briefing, the time and what it's told.
//
// A drone that hears another's beacon starts an exchange of three messages:
// 1. hello. The drone that hears it takes the sections that should be its own.
// 2. reply. The first drone lets go of those, and takes its own.
// 3. confirm. The second drone lets go of those.
// Any of them may be lost, late or repeated.
import ./boundary
import ./briefing { Briefing }
import ./contact { Contact }
import ./deeds { Deed, Ledger }
import ./flight { Leg }
import ./inspection { Pass }
import ./patrol { Action, Patrol }

pub type Stage = hello | reply | confirm

pub data Message { stage: Stage, from: Int, deeds: List<Deed> }

pub type Drone {
  pub readonly ledger: Ledger,
  pub readonly patrol: Patrol,
  briefing: Frozen<Briefing>,
  pass: Pass,
  contacts: List<Contact>,
}

pub fn Drone.new(briefing: Frozen<Briefing>, id: Int) -> Drone {
  claim result.ledger.is_opening(id, briefing.opening_holders)

  ledger = Ledger(id, briefing.opening_holders)
  patrol = Patrol(briefing, ledger)
  pass = Pass(briefing.fence, patrol.aircraft.position)
  Drone { ledger, patrol, briefing, pass, contacts: List.filled(briefing.drones.size, Contact {}) }
}

// Decides what to do now that the last action is over.
pub fn Drone.act(edit self, now: Int) -> Action {
  claim @ledger.follows(old @ledger, [])

  @patrol.next_action(now)
}

// Tells the drone that it has come to the end of a leg. Returns the section that it has inspected.
pub fn Drone.land(edit self, leg: Leg) -> Int? {
  claim @ledger == old @ledger

  @pass.add(leg)
}

pub fn Drone.hear_beacon(edit self, peer: Int, now: Int) -> Message? {
  claim @ledger == old @ledger
  claim if result is some(answer) { answer.deeds == @ledger.deeds }

  if @contacts[peer].is_due_for_exchange(now) { @message(:hello, peer) } else { none }
}

// Returns the answer to send back, if there is one.
pub fn Drone.hear(edit self, message: Message, now: Int) -> Message? {
  claim @ledger.follows(old @ledger, message.deeds)
  claim if result is some(answer) { answer.deeds == @ledger.deeds }

  peer = message.from
  @ledger.merge(message.deeds)
  if message.stage is not :confirm {
    @ledger.take_over(boundary.sections_to_take(@briefing, @ledger, peer))
  }

  @patrol.follow(@briefing, @ledger)
  if message.stage is not :hello { @contacts[peer].last_exchange = now }
  match message.stage {
    :hello => @message(:reply, peer)
    :reply => @message(:confirm, peer)
    :confirm => none
  }
}

fn Drone.message(self, stage: Stage, _peer: Int) -> Message {
  Message { stage, from: @ledger.owner, deeds: @ledger.deeds }
}
