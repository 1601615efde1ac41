// Flies from stop to stop, along a fence with posts at 0, 10 and 20.
fn sections_inspected(stops: [Int]) -> List<Int> {
  var pass = Pass(Frozen.of(Fence([10, 10], [5])), stops[0]), sections = List<Int>()
  for stop in stops[1..] {
    leg = Leg { from: pass.position, to: stop }
    if pass.add(Landing { leg, time: 0 }) is some(section) { sections.push(section) }
  }

  sections
}

expect sections_inspected([0, 10, 20, 10]) == [0, 1, 1]
expect sections_inspected([0, 5, 10]) == [0]
expect sections_inspected([5, 10, 20]) == [1]
expect sections_inspected([0, 9, 0]) == []
expect sections_inspected([5, 0, 5, 10]) == [0]
