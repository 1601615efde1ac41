// How the territories changed during a run.
import ./drone { Miss }
import ./fence { Span }

pub type Happening = lost(position: Int) | noticed(Miss)

pub data Event { drone: Int, happening: Happening }

// What one drone believes that it holds. A lost drone's territory stays as it last was.
pub data Territory { spans: List<Span>, is_lost: Bool }

pub data Entry { time: Int, territories: List<Territory>, events: List<Event> }

pub type Timeline { pub readonly entries: List<Entry> = [], pub readonly pending: List<Event> = [] }

pub fn Timeline.new() -> Timeline { Timeline {} }

pub fn Timeline.note(edit self, drone: Int, happening: Happening) {
  @pending.push(Event { drone, happening })
}

// Adds an entry if anything has happened since the last one.
pub fn Timeline.observe(edit self, time: Int, take territories: List<Territory>) {
  is_same = @entries.last() is some(last) and last.territories == territories
  if is_same and @pending.is_empty() { return }
  @entries.push(Entry { time, territories, events: replace(edit @pending, []) })
}
