// The simulated network. It only carries a message between drones that are close, and may lose,
// delay or repeat it.
import random
import ./fence { distance }
import ./station { RadioEntry, metres }

pub type Radio { pub readonly settings: RadioEntry, rng: random.Rng }

pub fn Radio.new(settings: RadioEntry, seed: Int) -> Radio {
  Radio { settings, rng: random.new(seed) }
}

pub fn Radio.spans(self, a: Int, b: Int) -> Bool { distance(a, b) <= metres(@settings.range_km) }

pub fn Radio.gets_through(edit self) -> Bool { @rng.below(100) >= @settings.loss_percent }

// Returns the times at which a message that's sent now will arrive: none, one or two.
pub fn Radio.arrivals(edit self, now: Int) -> List<Int> {
  if not @gets_through() { return [] }
  copies = if @rng.below(100) < @settings.repeat_percent { 2 } else { 1 }
  List.filled_by(copies, _ => now + @rng.between(1, @settings.max_delay_seconds))
}

test "a message is lost, repeated and delayed as the settings say" {
  settings = RadioEntry { range_km: 1, loss_percent: 25, repeat_percent: 50, max_delay_seconds: 4 }
  var radio = Radio(settings, 1)
  expect radio.spans(1500, 500) and not radio.spans(499, 1500)

  sent = List.filled_by(8000, _ => radio.arrivals(100))
  expect 1800 < sent.count(times => times.is_empty()) < 2200
  expect 2800 < sent.count(times => times.size == 2) < 3200
  expect Set.of(sent.flat_map(times => times)) == Set.of([101, 102, 103, 104])
}
