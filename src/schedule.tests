const hour = 3600

fn hours(from: Int, to: Int) -> Period { Period { from: from * hour, to: to * hour } }

test "a trip may end just as a stop begins, and no later" {
  schedule = Schedule(hours(6, 18))
  expect schedule.first_room(17 * hour, hour) == 17 * hour
  expect schedule.first_room(17 * hour + 1, hour) == 30 * hour
}

test "neither midnight with no night nor a grounding of no length is a stop" {
  schedule = Schedule(hours(0, 24), [hours(5, 5)])
  expect schedule.next_stop(0) is none and schedule.longest_trip() is none
}

type HourOfDay = Int where 0 <= it <= 23
type Hour = Int where 0 <= it <= 72

test "a schedule agrees with a plain list of the hours that can be flown" (
  light: [HourOfDay; 2],
  musters: List<(Hour, HourOfDay)>,
  trip: HourOfDay,
) {
  daylight = hours(min(light[0], light[1]), max(light[0], light[1]) + 1)
  groundings = musters.map(((from, lasts)) => hours(from, from + lasts))
  schedule = Schedule(daylight, groundings)
  can_fly = List.filled_by(40 * 24, n => {
    daylight.from <= n % 24 * hour < daylight.to
      and not groundings.any(grounding => grounding.from <= n * hour < grounding.to)
  })

  for now in 0..100 {
    ahead = can_fly[now..]
    expect schedule.next_stop(now * hour) == ahead.find(false).map(n => (now + n) * hour)
    expect schedule.flying_time(now * hour) == can_fly[..now].count(each => each) * hour
    expect schedule.has_room(now * hour, trip * hour) == not ahead[..trip].has(false)
    if ahead[0] {
      stopped = can_fly[..now].find_last_where(each => not each) else 0
      last_flown = can_fly[..stopped].find_last_where(each => each)
      expect schedule.last_stop(now * hour) == last_flown.map(n => (n + 1) * hour)
    }

    var passed = 0, flown = 0
    while flown <= trip {
      if ahead[passed] { flown += 1 }
      passed += 1
    }

    expect schedule.after_flying_time(now * hour, flown * hour) == (now + passed) * hour
    if trip * hour > daylight.to - daylight.from { continue }

    var wait = 0
    while ahead[wait..wait + trip].has(false) { wait += 1 }
    expect schedule.first_room(now * hour, trip * hour) == (now + wait) * hour
  }
}
