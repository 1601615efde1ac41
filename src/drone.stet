// The rules that each drone follows. A drone knows only its briefing, the time and what it's told.
//
// A drone that hears another's beacon starts an exchange of three messages:
// 1. hello. The drone that hears it takes the sections that should be its own.
// 2. reply. The first drone lets go of those, and takes its own and books their next meeting.
// 3. confirm. The second drone lets go of those, and notes the meeting.
// Any of them may be lost, late or repeated.
//
// A drone whose limit leaves it no room to take before it lets go answers a hello with a hello, so
// that the other takes first. They can't both need that, since either they keep their order, or
// one holds both sides of the other and so has room.
import ./action { Action }
import ./boundary { Outcome, bargain }
import ./briefing { Briefing }
import ./deeds { Deed, Ledger }
import ./flight { Forecast, Landing }
import ./inspection { Pass }
import ./logbook { Finding, Logbook }
import ./meeting { first_time_for }
import ./patrol { Patrol }
import ./roll { Roll, Word }

pub type Stage = hello | reply | confirm

pub data Message {
  stage: Stage,
  from: Int,
  deeds: List<Deed>,
  logbook: Logbook,
  roll: Roll,
  meeting: Int?,           // When the sender expects to meet the receiver.
  next_return: Forecast?,  // How soon it could be back for a new meeting.
}

pub spec fn Message.is_from(self, sender: Drone) -> Bool {
  @from == sender.ledger.owner
    and @deeds == sender.ledger.deeds
    and identical(@logbook, sender.logbook)
}

pub data Miss { peer: Int, count: Int, gave_up: Bool }

pub type Drone {
  pub readonly ledger: Ledger,
  pub readonly patrol: Patrol,
  pub readonly logbook: Logbook,
  pub readonly pass: Pass,
  briefing: Frozen<Briefing>,
  roll: Roll,
}
  claim @patrol.assignment.covers(@ledger, @briefing.fence.posts)

pub spec fn Drone.is_at_launch(self, briefing: Briefing, id: Int) -> Bool {
  profile = briefing.drones.get(id) else return false
  @patrol.aircraft.fence == briefing.fence
    and @patrol.aircraft.model == profile.model
    and @patrol.aircraft.position == briefing.fence.nearest_charger(profile.base)
    and @patrol.aircraft.schedule == briefing.schedule
    and @patrol.aircraft.is_in_time(0)
    and @pass.fence == briefing.fence
    and @pass.landings.is_empty()
    and @pass.inspections.is_empty()
    and every time in @logbook.last_inspected { time is none }
}

pub spec fn Drone.keeps_to_limit(self, before: Drone) -> Bool {
  boundary.keeps_to_limit(@briefing, before.ledger, @ledger)
}

pub spec fn Drone.knows_of_no_loss(self) -> Bool { @roll.has_no_losses() }

pub fn Drone.new(briefing: Frozen<Briefing>, id: Int) -> Drone {
  claim result.is_at_launch(briefing, id)
  claim result.ledger.is_opening(id, briefing.opening_holders)

  ledger = Ledger(id, briefing.opening_holders)
  roll = Roll(briefing.drones.size)
  patrol = Patrol(briefing, ledger, roll)
  pass = Pass(briefing.fence, patrol.aircraft.position)
  logbook = Logbook(briefing.fence.section_count())
  Drone { ledger, patrol, logbook, briefing, pass, roll }
}

// Decides what to do now that the last action is over, and adds any missed meetings to `misses`.
pub fn Drone.act(edit self, now: Int, edit misses: List<Miss>) -> Action {
  claim identical(@pass, old @pass) and identical(@logbook, old @logbook)
  claim @ledger.follows(old @ledger, [])
  claim result.accounts_for(old @patrol.aircraft, @patrol.aircraft, now)
  claim result.keeps_to_schedule(old @patrol.aircraft, @patrol.aircraft, now)

  loop {
    match @patrol.decide(now) {
      :act(action) => return action
      :report_missing(peers) => for peer in peers { misses.push(@note_miss(peer, now)) }
    }
  }
}

fn Drone.note_miss(edit self, peer: Int, now: Int) -> Miss {
  require 0 <= peer < @patrol.contacts.size

  // Giving up on a drone takes over all of its sections that are within reach.
  claim result.gave_up == (old @patrol.contacts[peer].misses >= @briefing.miss_limit)
  claim every section, deed in old @ledger.deeds {
    if result.gave_up and deed.holder == peer and @briefing.can_reach(@ledger.owner, section) {
      @ledger.holds(section)
    }
  }

  claim result.gave_up or @ledger == old @ledger
  claim identical(@pass, old @pass) and identical(@logbook, old @logbook)
  claim @ledger.follows(old @ledger, [])
  claim identical(@patrol.aircraft, old @patrol.aircraft)

  count = @patrol.contacts[peer].misses
  gave_up = count >= @briefing.miss_limit
  if gave_up {
    @roll.give_up_on(peer, now)
    cover_for_losses(@briefing, edit @ledger, @roll)
    @patrol.follow(@briefing, @ledger, @roll)
  }

  Miss { peer, count, gave_up }
}

fn cover_for_losses(briefing: Briefing, edit ledger: Ledger, roll: Roll) {
  ledger.take_over(abandoned_sections(briefing, ledger, roll), is_cover: true)
}

// Returns the sections within reach of the ledger's owner whose holders are thought to be lost.
fn abandoned_sections(briefing: Briefing, ledger: Ledger, roll: Roll) -> List<Int> {
  claim every section, deed in ledger.deeds {
    result.has(section) == (roll.is_lost(deed.holder) and briefing.can_reach(ledger.owner, section))
  }

  claim if roll.has_no_losses() { result.is_empty() }

  var sections = List<Int>()
  for section, deed in ledger.deeds {
    if roll.is_lost(deed.holder) and briefing.can_reach(ledger.owner, section) {
      sections.push(section)
    }
  }

  sections
}

// Tells the drone that it has come to the end of a leg, and what its camera saw on the way. Returns
// the section that it has inspected.
pub fn Drone.land(edit self, landing: Landing, seen: [Finding]) -> Int? {
  claim identical(@patrol.aircraft, old @patrol.aircraft)
  claim @ledger == old @ledger
  claim @pass.follows(old @pass, landing, result)
  claim @logbook.last_inspected.size == old @logbook.last_inspected.size
  claim every section, time in @logbook.last_inspected {
    time == (old @logbook.last_inspected)[section] or (result == section and time == landing.time)
  }

  for finding in seen { @logbook.add_finding(finding) }
  section = try @pass.add(landing)
  @logbook.add_inspection(section, landing.time)
  section
}

pub fn Drone.hear_beacon(edit self, peer: Int, latest_booking: Int?, now: Int) -> Message? {
  claim identical(@pass, old @pass) and identical(@logbook, old @logbook)
  claim identical(@patrol.aircraft, old @patrol.aircraft)
  claim @ledger == old @ledger
  claim if result is some(answer) { answer.is_from(self) }

  @patrol.contacts[peer].hear(now)
  @patrol.contacts[peer].latest_booking = latest_booking
  contact = @patrol.contacts[peer]
  needs_meeting = contact.meeting is none
    and not contact.is_unbookable
    and @patrol.assignment.meeting_side(peer) is not none
  if needs_meeting or contact.is_due_for_exchange(now) { @message(:hello, peer, now) } else { none }
}

// Returns the answer to send back, if there is one.
pub fn Drone.hear(edit self, message: Message, now: Int) -> Message? {
  // Word of a third drone's loss is believed, and acted on at once.
  claim every id: Int {
    if id != @ledger.owner and id != message.from and message.roll.has_news_of_loss(id, old @roll) {
      @roll.is_lost(id)
    }
  }

  claim every section, deed in @ledger.deeds {
    if @roll.is_lost(deed.holder) and @briefing.can_reach(@ledger.owner, section) {
      @ledger.holds(section)
    }
  }

  // Only covering for a lost drone can take this one past its limit.
  claim if @knows_of_no_loss() and (old @ledger).knows_own(message.deeds) {
    @keeps_to_limit(old self)
  }

  claim identical(@pass, old @pass) and @logbook.follows(old @logbook, message.logbook)
  claim identical(@patrol.aircraft, old @patrol.aircraft)
  claim @ledger.follows(old @ledger, message.deeds)
  claim if result is some(answer) { answer.is_from(self) }

  peer = message.from
  is_bargaining = not @patrol.contacts[peer].expects(message.meeting, now)
  is_our_turn = is_bargaining and message.stage is not :confirm
  @merge_records(message, now)
  outcome = @update_sections(message, is_our_turn)
  if is_our_turn { @patrol.note_bargaining(now) }
  if message.stage is :hello {
    return @message(if outcome is :peer_goes_first { :hello } else { :reply }, peer, now)
  }

  @patrol.contacts[peer].last_exchange = now
  if is_bargaining { @book_meeting(message, now) }
  if message.stage is :reply { @message(:confirm, peer, now) } else { none }
}

// Takes in the sender's inspections and its word of losses. Both drones are plainly alive.
fn Drone.merge_records(edit self, message: Message, now: Int) {
  @patrol.contacts[message.from].hear(now)
  @logbook.merge(message.logbook)
  @roll.merge(message.roll)
  for id in [@ledger.owner, message.from] { @roll.note(id, Word { time: now, is_lost: false }) }
}

// Lets go of what others have taken, covers for lost drones, and takes its share of a bargain if
// it's this drone's turn.
fn Drone.update_sections(edit self, message: Message, is_our_turn: Bool) -> Outcome {
  earlier = @ledger
  @ledger.merge(message.deeds)
  cover_for_losses(@briefing, edit @ledger, @roll)
  outcome: Outcome = if is_our_turn {
    bargain(@briefing, edit @ledger, message.from, earlier, @roll)
  } else {
    :nothing_to_take
  }

  @patrol.follow(@briefing, @ledger, @roll)
  outcome
}

// The drone that hears the reply picks the time, since by then both know their new stretches.
fn Drone.book_meeting(edit self, message: Message, now: Int) {
  proposal = if message.stage is :reply { @propose_meeting(message, now) } else { none }
  @patrol.contacts[message.from].settle([message.meeting, proposal], now)
}

fn Drone.propose_meeting(edit self, message: Message, now: Int) -> Int? {
  theirs = try message.next_return
  time = first_time_for(try @patrol.next_return(message.from, now), theirs, now)
  @patrol.contacts[message.from].is_unbookable = time is none
  time
}

fn Drone.message(self, stage: Stage, peer: Int, now: Int) -> Message {
  Message {
    stage,
    from: @ledger.owner,
    deeds: @ledger.deeds,
    logbook: @logbook,
    roll: @roll,
    meeting: @patrol.contacts[peer].meeting,
    next_return: if stage is :reply { @patrol.next_return(peer, now) } else { none },
  }
}
