// The rules that each drone follows. A drone knows only its briefing, the time and what it's told.
//
// A drone that hears another's beacon starts an exchange of three messages:
// 1. hello. The drone that hears it takes the sections that should be its own.
// 2. reply. The first drone lets go of those, and takes its own and books their next meeting.
// 3. confirm. The second drone lets go of those, and notes the meeting.
// Any of them may be lost, late or repeated.
import ./boundary
import ./briefing { Briefing }
import ./deeds { Deed, Ledger }
import ./flight { Leg }
import ./inspection { Pass }
import ./patrol { Action, Patrol }

pub type Stage = hello | reply | confirm

pub data Message {
  stage: Stage,
  from: Int,
  deeds: List<Deed>,
  meeting: Int?,  // When the sender expects to meet the receiver.
  free_at: Int?,  // The earliest time that it could book a new meeting for.
}

pub type Drone {
  pub readonly ledger: Ledger,
  pub readonly patrol: Patrol,
  briefing: Frozen<Briefing>,
  pass: Pass,
}

pub fn Drone.new(briefing: Frozen<Briefing>, id: Int) -> Drone {
  claim result.ledger.is_opening(id, briefing.opening_holders)

  ledger = Ledger(id, briefing.opening_holders)
  patrol = Patrol(briefing, ledger)
  pass = Pass(briefing.fence, patrol.aircraft.position)
  Drone { ledger, patrol, briefing, pass }
}

// Decides what to do now that the last action is over.
pub fn Drone.act(edit self, now: Int) -> Action {
  claim @ledger.follows(old @ledger, [])

  @patrol.next_action(now)
}

// Tells the drone that it has come to the end of a leg. Returns the section that it has inspected.
pub fn Drone.land(edit self, leg: Leg) -> Int? {
  claim @ledger == old @ledger

  @pass.add(leg)
}

pub fn Drone.hear_beacon(edit self, peer: Int, now: Int) -> Message? {
  claim @ledger == old @ledger
  claim if result is some(answer) { answer.deeds == @ledger.deeds }

  contact = @patrol.contacts[peer]
  needs_meeting = contact.meeting is none and @patrol.meeting_side(peer) is not none
  if needs_meeting or contact.is_due_for_exchange(now) { @message(:hello, peer, now) } else { none }
}

// Returns the answer to send back, if there is one.
pub fn Drone.hear(edit self, message: Message, now: Int) -> Message? {
  claim @ledger.follows(old @ledger, message.deeds)
  claim if result is some(answer) { answer.deeds == @ledger.deeds }

  peer = message.from
  is_bargaining = not @patrol.contacts[peer].expects(message.meeting, now)
  @ledger.merge(message.deeds)
  if is_bargaining and message.stage is not :confirm {
    @ledger.take_over(boundary.sections_to_take(@briefing, @ledger, peer))
  }

  @patrol.follow(@briefing, @ledger)
  if message.stage is :hello { return @message(:reply, peer, now) }

  @patrol.contacts[peer].last_exchange = now
  if is_bargaining {
    proposals = [message.meeting, @proposed_meeting(message, now)]
    @patrol.contacts[peer].settle(proposals, now)
  }

  if message.stage is :reply { @message(:confirm, peer, now) } else { none }
}

// The drone that hears the reply picks the time, since by then both know their new stretches.
fn Drone.proposed_meeting(self, message: Message, now: Int) -> Int? {
  if message.stage is not :reply { return none }
  max(try message.free_at, try @patrol.next_free_time(message.from, now))
}

fn Drone.message(self, stage: Stage, peer: Int, now: Int) -> Message {
  Message {
    stage,
    from: @ledger.owner,
    deeds: @ledger.deeds,
    meeting: @patrol.contacts[peer].meeting,
    free_at: if stage is :reply { @patrol.next_free_time(peer, now) } else { none },
  }
}
