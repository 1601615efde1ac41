// Which drones are thought to be lost. The word spreads with each exchange, so that a drone further
// off can take the sections that a lost drone's neighbor can't reach.

// The latest word wins, so a drone that was only out of touch is believed in again once it's heard.
pub data Word { time: Int, is_lost: Bool }

pub type Roll { words: List<Word> }

pub fn Roll.new(drone_count: Int) -> Roll {
  Roll { words: List.filled(drone_count, Word { time: 0, is_lost: false }) }
}

pub fn Roll.is_lost(self, drone: Int) -> Bool { @words[drone].is_lost }

pub spec fn Roll.has_no_losses(self) -> Bool {
  every word in @words { not word.is_lost }
}

pub fn Roll.note(edit self, drone: Int, word: Word) {
  known = @words[drone]
  if word.time > known.time or (word.time == known.time and not word.is_lost) {
    @words[drone] = word
  }
}

// A drone's own verdict stands even against word from the same second.
pub fn Roll.give_up_on(edit self, drone: Int, now: Int) {
  @words[drone] = Word { time: now, is_lost: true }
}

// Whether this roll has word of a drone's loss that's later than anything in the other.
pub spec fn Roll.has_news_of_loss(self, drone: Int, other: Roll) -> Bool {
  word = @words.get(drone) else return false
  known = other.words.get(drone) else return false
  word.is_lost and word.time > known.time
}

pub fn Roll.merge(edit self, heard: Roll) {
  claim every drone: Int {
    if heard.has_news_of_loss(drone, old self) { @is_lost(drone) }
  }

  for drone, word in heard.words { @note(drone, word) }
}

test "old news of a loss doesn't outweigh a later sighting" {
  var ours = Roll(1), theirs = Roll(1)
  theirs.note(0, Word { time: 5, is_lost: true })
  ours.merge(theirs)
  expect ours.is_lost(0)

  ours.note(0, Word { time: 6, is_lost: false })
  ours.merge(theirs)
  expect not ours.is_lost(0)
}
