// All the drones, and the messages between them that haven't arrived yet. The caller decides which
// messages arrive, when and how often, so what's proved here holds on any network.
import ./action { Action }
import ./briefing { Briefing }
import ./deeds { Deed }
import ./drone { Drone, Message, Miss }
import ./flight { Landing }
import ./logbook { Finding, Logbook }

pub data Packet { to: Int, arrives: Int, message: Message }

pub type Fleet {
  pub readonly drones: List<Drone>,
  pub readonly in_air: List<Packet> = [],
  pub readonly section_count: Int,
}
  claim @drones.size > 0
  claim every id, drone in @drones {
    drone.ledger.owner == id and drone.ledger.deeds.size == @section_count
  }
  claim every drone in @drones { are_backed(drone.ledger.deeds, @drones) }
  claim every packet in @in_air { are_backed(packet.message.deeds, @drones) }
  claim every drone in @drones { is_truthful(drone.logbook, @drones) }
  claim every packet in @in_air { is_truthful(packet.message.logbook, @drones) }

// Whether one drone finished flying the section's whole length at this time.
pub spec fn was_inspected(drones: [Drone], section: Int, time: Int) -> Bool {
  any drone in drones {
    any inspection in drone.pass.inspections {
      inspection.section == section and inspection.time == time
    }
  }
}

pub spec fn inspection_count(drones: [Drone], section: Int) -> Int {
  drones.sum(drone => drone.pass.inspections.count(inspection => inspection.section == section))
}

pub spec fn is_truthful(logbook: Logbook, drones: [Drone]) -> Bool {
  every section, last in logbook.last_inspected {
    if last is some(time) { was_inspected(drones, section, time) }
  }
}

// Whether each deed's holder has seen that deed, or a higher one.
spec fn are_backed(deeds: [Deed], drones: [Drone]) -> Bool {
  every section, deed in deeds {
    0 <= deed.holder < drones.size
      and section < drones[deed.holder].ledger.deeds.size
      and not deed.outranks(drones[deed.holder].ledger.deeds[section])
  }
}

// No section is ever unassigned: some drone's own ledger says that it holds the section.
pub proof fn every_section_is_held(fleet: Fleet, section: Int) {
  require 0 <= section < fleet.section_count
  claim any drone in fleet.drones { drone.ledger.holds(section) }

  highest = fleet.drones[best_informed(fleet, section, fleet.drones.size)].ledger.deeds[section]
  prove fleet.drones[highest.holder].ledger.holds(section)
}

// Returns the drone that knows the section's highest deed, among the first `count`.
spec fn best_informed(fleet: Fleet, section: Int, count: Int) -> Int {
  require 0 <= section < fleet.section_count and 1 <= count <= fleet.drones.size
  claim 0 <= result < count
  claim every id in 0..count {
    not fleet.drones[id].ledger.deeds[section].outranks(fleet.drones[result].ledger.deeds[section])
  }

  if count == 1 { return 0 }
  best = best_informed(fleet, section, count - 1)
  last = fleet.drones[count - 1].ledger.deeds[section]
  if last.outranks(fleet.drones[best].ledger.deeds[section]) { count - 1 } else { best }
}

pub fn Fleet.new(briefing: Frozen<Briefing>) -> Fleet {
  claim result.section_count == briefing.fence.section_count()
  claim result.drones.size == briefing.drones.size
  claim every id, drone in result.drones { drone.is_at_launch(briefing, id) }

  var drones = List<Drone>()
  for id in 0..briefing.drones.size {
    invariant drones.size == id
    invariant every earlier, drone in drones {
      drone.ledger.is_opening(earlier, briefing.opening_holders)
        and drone.is_at_launch(briefing, earlier)
    }

    drones.push(Drone(briefing, id))
  }

  Fleet { drones, section_count: briefing.fence.section_count() }
}

pub spec fn Fleet.differs_only_in(self, id: Int, before: Fleet) -> Bool {
  @drones.size == before.drones.size
    and @section_count == before.section_count
    and every other, drone in @drones { other == id or identical(drone, before.drones[other]) }
}

pub fn Fleet.act(edit self, id: Int, now: Int, edit misses: List<Miss>) -> Action {
  require 0 <= id < @drones.size
  claim @differs_only_in(id, old self)
  claim identical(@drones[id].pass, old @drones[id].pass)
  claim result.accounts_for(old @drones[id].patrol.aircraft, @drones[id].patrol.aircraft, now)
  claim result.keeps_to_schedule(old @drones[id].patrol.aircraft, @drones[id].patrol.aircraft, now)

  @drones[id].act(now, edit misses)
}

pub fn Fleet.land(edit self, id: Int, landing: Landing, seen: [Finding]) -> Int? {
  require 0 <= id < @drones.size
  claim @differs_only_in(id, old self)
  claim identical(@drones[id].patrol.aircraft, old @drones[id].patrol.aircraft)
  claim @drones[id].pass.follows(old @drones[id].pass, landing, result)

  @drones[id].land(landing, seen)
}

// Any answer arrives at each of the times in `answer_arrivals`, so an empty list loses it.
pub fn Fleet.deliver_beacon(edit self, from: Int, to: Int, now: Int, answer_arrivals: [Int]) {
  latest_booking = @drones[from].patrol.latest_booking()
  answer = @drones[to].hear_beacon(from, latest_booking, now) else return
  @send(answer, from, answer_arrivals)
}

pub fn Fleet.deliver(edit self, index: Int, now: Int, answer_arrivals: [Int]) {
  // No message takes a drone past its limit, unless it thinks that another is lost.
  claim every id, drone in @drones {
    if drone.knows_of_no_loss() { drone.keeps_to_limit((old @drones)[id]) }
  }

  packet = @in_air.swap_remove(index)
  answer = @drones[packet.to].hear(packet.message, now) else return
  @send(answer, packet.message.from, answer_arrivals)
}

pub fn Fleet.lose(edit self, index: Int) { _ = @in_air.swap_remove(index) }

fn Fleet.send(edit self, message: Message, to: Int, arrivals: [Int]) {
  proved require are_backed(message.deeds, @drones) and is_truthful(message.logbook, @drones)

  for arrives in arrivals { @in_air.push(Packet { to, arrives, message }) }
}
