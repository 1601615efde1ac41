// Plays out exchanges between a fleet's drones, with no world around them.
import ./fleet { Fleet }

// `starter` hears `peer`'s beacon, and then each message arrives once. Returns how many there were.
// `check` sees the fleet after each, since the exchange could be cut off there.
pub fn exchange_checking(
  edit fleet: Fleet,
  starter: Int,
  peer: Int,
  now: Int,
  check: fn(Fleet),
) -> Int {
  fleet.deliver_beacon(peer, starter, now, [now])
  var messages = 0
  while not fleet.in_air.is_empty() {
    fleet.deliver(0, now, [now])
    check(fleet)
    messages += 1
  }

  messages
}

pub fn exchange(edit fleet: Fleet, starter: Int, peer: Int, now: Int) {
  _ = exchange_checking(edit fleet, starter, peer, now, _ => {})
}
