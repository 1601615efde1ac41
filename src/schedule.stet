// When drones may fly. Flying time is daylight outside every grounding, and the rest is a stop.

pub const day_seconds = 86_400

// The seconds from `from` up to, but not including, `to`.
pub data Period { from: Int, to: Int }

pub spec fn any_covers(periods: [Period], time: Int) -> Bool {
  any period in periods { period.from <= time < period.to }
}

spec fn are_apart(periods: [Period]) -> Bool {
  every later, period in periods {
    period.from < period.to and every earlier in 0..later { periods[earlier].to < period.from }
  }
}

pub const all_day = Period { from: 0, to: day_seconds }

pub type Schedule {
  daylight: Period,  // This counts from each midnight.
  groundings: List<Period>,
  daylight_lost: List<Int>,  // How much the first n groundings take, for each n.
} where 0 <= daylight.from < daylight.to <= day_seconds
  claim are_apart(@groundings)

pub spec fn Schedule.is_flying_time(self, time: Int) -> Bool {
  @daylight.from <= time.floor_mod(day_seconds) < @daylight.to and not any_covers(@groundings, time)
}

pub spec fn Schedule.is_clear(self, from: Int, to: Int) -> Bool {
  every time in from..to { @is_flying_time(time) }
}

pub fn Schedule.new(daylight: Period = all_day, groundings: [Period] = []) -> Schedule {
  claim every time: Int {
    result.is_flying_time(time)
      == (daylight.from <= time.floor_mod(day_seconds) < daylight.to
        and not any_covers(groundings, time))
  }

  apart = merged(groundings)
  var daylight_lost: List<Int> = [0], total = 0
  for grounding in apart {
    total += daylight_before(daylight, grounding.to) - daylight_before(daylight, grounding.from)
    daylight_lost.push(total)
  }

  Schedule { daylight, groundings: apart, daylight_lost }
}

// Returns the same seconds, as periods that are in order and don't touch.
fn merged(periods: [Period]) -> List<Period> {
  claim are_apart(result)
  claim every time: Int { any_covers(result, time) == any_covers(periods, time) }

  var apart = List<Period>()
  in_order = periods.sorted_by(each => each.from)
  for index, period in in_order {
    invariant if apart.last() is some(last) {
      every later in in_order[index..] { last.from <= later.from }
    }

    invariant every time: Int {
      any_covers(apart, time) == any_covers(in_order[..index], time)
    }

    if period.from >= period.to { continue }
    if apart.last() is some(last) and period.from <= last.to {
      apart[apart.size - 1].to = max(last.to, period.to)
    } else {
      apart.push(period)
    }
  }

  apart
}

fn daylight_before(daylight: Period, time: Int) -> Int {
  today = (time % day_seconds).clamp(daylight.from, daylight.to) - daylight.from
  time / day_seconds * (daylight.to - daylight.from) + today
}

// Returns the length of a day's daylight, or none if there's no night.
pub fn Schedule.longest_trip(self) -> Int? {
  if @daylight == all_day { none } else { @daylight.to - @daylight.from }
}

fn Schedule.groundings_over(self, now: Int) -> Int {
  @groundings.partition_point(grounding => grounding.to <= now)
}

// Returns the first grounding that isn't over.
fn Schedule.next_grounding(self, now: Int) -> Period? { @groundings.get(@groundings_over(now)) }

fn Schedule.next_dark(self, now: Int) -> Int? {
  if @daylight == all_day { return none }
  time_of_day = now.floor_mod(day_seconds)
  if @daylight.from <= time_of_day < @daylight.to { now - time_of_day + @daylight.to } else { now }
}

// Returns the first second from now on that's in a stop, if any is.
pub fn Schedule.next_stop(self, now: Int) -> Int? {
  claim if result is some(stop) { now <= stop and not @is_flying_time(stop) }
  claim every time: Int {
    if now <= time < (result else (time + 1)) { @is_flying_time(time) }
  }

  dark = @next_dark(now)
  grounding = @next_grounding(now) else return dark
  grounded = max(grounding.from, now)
  min(dark else grounded, grounded)
}

// Whether something that starts now and takes this long is over by the time that a stop begins.
pub fn Schedule.has_room(self, now: Int, seconds: Int) -> Bool {
  stop = @next_stop(now) else return true
  now + seconds <= stop
}

// Returns the first second from now on that has room for a trip this long.
pub fn Schedule.first_room(self, now: Int, seconds: Int) -> Int {
  require seconds <= (@longest_trip() else seconds)

  var time = now
  while @next_stop(time) is some(stop) and stop < time + seconds {
    time = if @next_grounding(stop) is some(grounding) and grounding.from <= stop {
      grounding.to
    } else {
      stop + (@daylight.from - stop).floor_mod(day_seconds)
    }
  }

  time
}

// Returns the first second from now on that's flying time.
pub fn Schedule.next_flying_time(self, now: Int) -> Int { @first_room(now, 1) }

// Returns how much flying time there has been since the run began.
pub fn Schedule.flying_time(self, now: Int) -> Int {
  over = @groundings_over(now)
  until = min(@groundings.get(over)?.from else now, now)
  daylight_before(@daylight, until) - @daylight_lost[over]
}

// Returns when this much more flying time will have passed.
pub fn Schedule.after_flying_time(self, now: Int, seconds: Int) -> Int {
  require seconds > 0

  @end_of_flying_second(@flying_time(now) + seconds - 1)
}

// Returns when the latest stop that's over began, unless the run began with it.
pub fn Schedule.last_stop(self, now: Int) -> Int? {
  dawn = if @daylight == all_day { 0 } else { now - (now - @daylight.from).floor_mod(day_seconds) }
  cleared = @groundings.get(@groundings_over(now) - 1)?.to else 0
  flown = @flying_time(max(dawn, cleared))
  if flown == 0 { none } else { @end_of_flying_second(flown - 1) }
}

// Seconds of flying time are numbered from 0.
fn Schedule.end_of_flying_second(self, second: Int) -> Int {
  over = @groundings.partition_point(grounding => @flying_time(grounding.from) <= second)
  lit = second + @daylight_lost[over]
  each_day = @daylight.to - @daylight.from
  lit / each_day * day_seconds + @daylight.from + lit % each_day + 1
}
