import ./schedule { Period }

fn aircraft_on(lengths: [Int], chargers: [Int], range: Int) -> Aircraft {
  model = Model { speed_kmh: 36, range, recharge_seconds: 600 }
  Aircraft(Frozen.of(Fence(lengths, chargers)), model, chargers[0])
}

fn Aircraft.steps_to(edit self, goal: Int) -> List<Step> {
  var steps = List<Step>()
  while @step_toward(goal, 0) is some(step) {
    steps.push(step)
    expect steps.size < 1000
  }

  steps
}

fn leg(from: Int, to: Int) -> Step { :fly(Leg { from, to }) }

test "an aircraft stops at each post, and fills up at each charger" {
  var aircraft = aircraft_on([10, 10], [0, 15], 20)
  expect aircraft.steps_to(20) == [leg(0, 10), leg(10, 15), :charge(15), leg(15, 20)]
}

test "an aircraft goes back to charge when the next charger is too far" {
  var aircraft = aircraft_on([10, 20], [0, 30], 30)
  expect aircraft.steps_to(10) == [leg(0, 10)]
  expect aircraft.steps_to(30) == [leg(10, 30), :charge(30)]
  expect aircraft.steps_to(10) == [leg(30, 10)]
  expect aircraft.steps_to(30) == [leg(10, 0), :charge(30), leg(0, 10), leg(10, 30), :charge(30)]
}

test "times are rounded up to a second" {
  model = Model { speed_kmh: 36, range: 1000, recharge_seconds: 600 }
  expect model.seconds_for(leg(101, 0)) == 11
  expect model.seconds_for(:charge(500)) == 300
  expect model.seconds_for(:charge(1)) == 1
}

type Short = Int where 1 <= it <= 30

test "an aircraft gets to any goal within its reach" (
  lengths: [Short; 5],
  base: u8,
  others: List<u8>,
  range: Short,
  goals: List<u8>,
) {
  length = lengths.sum(each => Int(each))
  chargers = ([base] + others).map(each => Int(each) % (length + 1))
  var aircraft = aircraft_on(lengths.map(each => Int(each)), chargers, range)
  reach = aircraft.fence.reach(chargers[0], range)
  for choice in goals {
    goal = reach.from + Int(choice) % (reach.to - reach.from + 1)
    _ = aircraft.steps_to(goal)
    expect aircraft.position == goal
  }
}

test "an aircraft doesn't count on a charger that's near, but too many legs away for a day" {
  fence = Frozen.of(Fence([20] + List.filled(10, 1), [0, 30]))
  model = Model { speed_kmh: 36, range: 100, recharge_seconds: 0 }
  var aircraft = Aircraft(fence, model, 0, Frozen.of(Schedule(Period { from: 0, to: 5 })))
  expect aircraft.parked_near(20, is_full: true).position == 0
  expect aircraft.steps_to(20) == [leg(0, 20)] and aircraft.end_of_wait(100, 2) == 3
  expect aircraft.retreat() == Leg { from: 20, to: 0 }
}
