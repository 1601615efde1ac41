import ./fence { Fence, Span }
import ./flight { Aircraft, Model }
import ./schedule { Period, Schedule }

// A drone that flies a km a minute, and could be back at its boundary at km 4 by `time`.
fn back_by(time: Int, schedule: Schedule) -> Forecast {
  model = Model { speed_kmh: 60, range: 10_000, recharge_seconds: 1000 }
  aircraft = Aircraft(Frozen.of(Fence([4000, 6000], [0, 10_000])), model, 0, Frozen.of(schedule))
  launch = Forecast { aircraft, time: 0, stretch: Span { from: 0, to: 4000 } }
  Forecast { ..launch.after_flying_to(4000), time }
}

fn first_time(earliest: Int, schedule: Schedule) -> Int? {
  first_time_for(back_by(300, schedule), back_by(earliest, schedule), 0)
}

test "a meeting leaves time to reach a charger by dusk, or waits for the morning" {
  schedule = Schedule(Period { from: 0, to: 3600 })
  expect first_time(3600 - 240 - 180, schedule) == 3180
  expect first_time(3181, schedule) == 86_400 + 240
}

test "a meeting after a short grounding leaves time to fill up" {
  schedule = Schedule(groundings: [Period { from: 5000, to: 5010 }])
  expect first_time(5100, schedule) == 5000 + 1000 + 240
}

test "no meeting is booked if no day has room for one" {
  expect first_time(300, Schedule(Period { from: 0, to: 660 })) == 86_400 + 240
  expect first_time(300, Schedule(Period { from: 0, to: 659 })) is none
}
