test "a section overlaps until its old holder hears that it was taken" {
  var giver = Ledger(0, [0, 0, 1]), taker = Ledger(1, [0, 0, 1])
  taker.take_over([1])
  expect giver.holds(1) and taker.holds(1)

  giver.merge(taker.deeds)
  expect giver.sections_of(0) == [0] and giver.sections_of(1) == [1, 2]
}

test "a late message doesn't undo a later handover" {
  var first = Ledger(0, [0]), second = Ledger(1, [0])
  second.take_over([0])
  late = copy second.deeds
  first.merge(late)
  first.take_over([0])
  second.merge(first.deeds)

  first.merge(late)
  expect first.holds(0) and not second.holds(0)
}

test "when two drones take a section at once, exactly one keeps it" {
  var left = Ledger(0, [1]), right = Ledger(2, [1])
  left.take_over([0])
  right.take_over([0])
  from_left = copy left.deeds
  left.merge(right.deeds)
  right.merge(from_left)
  expect left.holds(0) != right.holds(0)
}

test "drones that gave up on each other keep their sections, even those of a lost third" {
  var left = Ledger(0, [2, 0, 1, 2]), right = Ledger(1, [2, 0, 1, 2])
  left.take_over([0], is_cover: true)
  right.take_over([3], is_cover: true)
  left.merge(right.deeds)
  right.merge(left.deeds)

  left.take_over([2, 3], is_cover: true)
  right.take_over([0, 1], is_cover: true)
  left.merge(right.deeds)
  right.merge(left.deeds)
  left.merge(right.deeds)
  expect left.sections_of(0) == [0, 1] and right.sections_of(1) == [2, 3]
}

test "when two drones cover for the same one, only one keeps its section" {
  var left = Ledger(0, [1]), right = Ledger(2, [1])
  left.take_over([0], is_cover: true)
  right.take_over([0], is_cover: true)
  left.merge(right.deeds)
  right.merge(left.deeds)
  expect left.holds(0) != right.holds(0)
}
