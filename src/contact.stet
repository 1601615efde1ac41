// What a drone remembers about another.

// Drones that stay within range don't swap the same records more often than this.
const quiet_seconds = 600

pub data Contact { last_exchange: Int? = none }

pub fn Contact.is_due_for_exchange(self, now: Int) -> Bool {
  last = @last_exchange else return true
  now - last >= quiet_seconds
}
