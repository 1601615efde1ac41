import ./briefing { OutOfReach, Profile }
import ./fence { Fence }
import ./flight { Model }

const ordinary = Model { speed_kmh: 60, range: 60_000, recharge_seconds: 0 }

// A fence of twelve 1 km sections, with these drones at its first charger.
fn briefing_for(models: [Model], chargers: [Int] = [0, 4000, 8000, 12_000]) -> Briefing {
  fence = Fence(List.filled(12, 1000), chargers)
  Briefing(fence, models.map(model => Profile(fence, "", model, chargers[0])), 2)
}

// Holders are written as one digit for each section. Returns them after drones 0 and 1 have met.
fn after_meeting(briefing: Briefing, before: Str) -> Text {
  holders = before.bytes.map(digit => Int(digit - '0'))
  var first = Ledger(0, holders), second = Ledger(1, holders)
  first.take_over(sections_to_take(briefing, first, 1))
  second.take_over(sections_to_take(briefing, second, 0))
  first.merge(second.deeds)
  first.deeds.map(deed => "{deed.holder}").join("")
}

test "equal drones get equal stretches, and keep their order" {
  briefing = briefing_for([ordinary, ordinary])
  expect after_meeting(briefing, "001111111111") == "000000111111"
  expect after_meeting(briefing, "111111111100") == "111111000000"
  expect after_meeting(briefing, "000000000000") == "000000111111"
}

test "a faster drone gets more" {
  briefing = briefing_for([Model { ..ordinary, speed_kmh: 120 }, ordinary])
  expect after_meeting(briefing, "000000111111") == "000000001111"
}

test "a drone that spends longer charging gets less" {
  briefing = briefing_for([Model { ..ordinary, recharge_seconds: 3600 }, ordinary])
  expect after_meeting(briefing, "000000111111") == "000011111111"
}

test "a drone gets nothing that's beyond its battery" {
  briefing = briefing_for([Model { ..ordinary, range: 6000 }, ordinary], [0, 12_000])
  expect after_meeting(briefing, "011111111111") == "000111111111"
}

test "a boundary stays where it is when moving it gains nothing" {
  briefing = briefing_for([ordinary, ordinary, ordinary])
  before = each("000001111112", "000000111112")
  expect after_meeting(briefing, before) == before
}

test "drones that aren't neighbors don't bargain" {
  briefing = briefing_for([ordinary, ordinary, ordinary])
  expect after_meeting(briefing, "022111111111") == "022111111111"
}

test "a section that nobody can reach is refused" {
  expect briefing_for([Model { ..ordinary, range: 6000 }], [0, 12_000]) fails OutOfReach {
    section: 3,
  }
}

test "a drone isn't given a stretch whose lap takes it past the end to charge" {
  // Drone 0 can't get back from km 6, so it would fly on to km 10: a lap of 20 km, and not 12.
  briefing = briefing_for([Model { ..ordinary, range: 10_000 }, ordinary], [0, 10_000])
  expect after_meeting(briefing, "001111111111") == "000001111111"
}
