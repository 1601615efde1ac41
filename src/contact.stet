// What a drone remembers about another.

// Drones that stay within range don't swap the same records more often than this.
const quiet_seconds = 600

pub data Contact {
  meeting: Int? = none,               // When the two are next due at their boundary.
  misses: Int = 0,                    // Meetings that it has missed in a row.
  was_wait_broken_off: Bool = false,  // Whether the last wait for it gave way to another meeting.
  is_unbookable: Bool = false,        // Whether the stops left no room for a meeting, last time.
  last_heard: Int? = none,
  latest_booking: Int? = none,  // The latest meeting that it has booked with anyone.
  last_exchange: Int? = none,
  last_bargain: Int? = none,  // The last exchange that settled their boundary and next meeting.
}

pub fn Contact.is_due_for_exchange(self, now: Int) -> Bool {
  if @meeting is some(time) and time <= now { return true }
  last = @last_exchange else return true
  now - last >= quiet_seconds
}

// Two drones that expect the same meeting only swap records, and leave their boundary until then.
pub fn Contact.expects(self, meeting: Int?, now: Int) -> Bool {
  meeting is some(time) and time > now and @meeting == time
}

// Books the latest time that's proposed or already booked, so that both drones end up with the same
// one, even if two exchanges cross.
pub fn Contact.settle(edit self, proposals: [Int?], now: Int) {
  @meeting = (proposals + [@meeting]).filter_map(time => time).filter(time => time > now).max()
  @last_bargain = now
}

pub fn Contact.hear(edit self, now: Int) {
  @last_heard = now
  @misses = 0
  @was_wait_broken_off = false
}

pub fn Contact.was_heard_since(self, time: Int) -> Bool {
  @last_heard is some(last) and last >= time
}

// Ends a meeting that settled nothing. It counts as missed, and this returns true, only if there
// has been no sound from the other drone.
pub fn Contact.stop_waiting(edit self, listening_since: Int) -> Bool {
  @meeting = none
  @was_wait_broken_off = false
  if @was_heard_since(listening_since) { return false }
  @misses += 1
  true
}

test "a drone that was heard hasn't missed the meeting, and its earlier misses are forgiven" {
  var contact = Contact {}
  expect contact.stop_waiting(0) and contact.stop_waiting(10) and contact.misses == 2
  contact.hear(25)
  expect not contact.stop_waiting(20) and contact.misses == 0
}

test "crossed exchanges book the same meeting in either order" {
  var first = Contact { meeting: 5 }, second = Contact {}
  first.settle([70], 10)
  first.settle([80], 11)
  second.settle([80], 10)
  second.settle([70], 11)
  expect first.expects(second.meeting, 79) and not first.expects(second.meeting, 80)
}
