// How long one model takes to get along the fence. Each leg is rounded up to a second, so that
// depends on the posts that it passes as well as the distance.
import ./fence { Fence, Span, first_on_way }
import ./flight { Model }

pub type Pace {
  pub readonly fence: Frozen<Fence>,
  pub readonly model: Model,
  seconds_to_post: List<Int>,  // From the fence's start.
}
  claim @seconds_to_post.size == @fence.posts.size and @seconds_to_post.is_sorted()
  claim every post in 1..@fence.posts.size {
    @seconds_to_post[post] - @seconds_to_post[post - 1]
      == @model.leg_time(@fence.posts[post] - @fence.posts[post - 1])
  }

fn count_before(posts: [Int], place: Int) -> Int {
  claim 0 <= result <= posts.size
  claim if posts.is_sorted() {
    every index, post in posts { (index < result) == (post < place) }
  }

  posts.partition_point(post => post < place)
}

fn count_up_to(posts: [Int], place: Int) -> Int {
  claim 0 <= result <= posts.size
  claim if posts.is_sorted() {
    every index, post in posts { (index < result) == (post <= place) }
  }

  posts.partition_point(post => post <= place)
}

pub spec fn Pace.time(self, a: Int, b: Int) -> Int {
  claim result >= 0

  (from, to) = (min(a, b), max(a, b))
  posts = @fence.posts
  first = count_up_to(posts, from)
  last = count_before(posts, to) - 1
  if first > last { return @model.leg_time(to - from) }

  @model.leg_time(posts[first] - from)
    + (@seconds_to_post[last] - @seconds_to_post[first])
    + @model.leg_time(to - posts[last])
}

// A flight's time allows for its first leg, and for all the rest.
pub proof fn first_leg_is_counted(pace: Pace, from: Int, to: Int) {
  spec next = first_on_way(pace.fence.posts, from, to)
  claim pace.model.leg_time((next - from).abs()) + pace.time(next, to) <= pace.time(from, to)
}

pub fn Pace.new(take fence: Frozen<Fence>, model: Model) -> Pace {
  var seconds_to_post: List<Int> = [0]
  for section in 0..fence.section_count() {
    span = fence.section(section)
    seconds_to_post.push(seconds_to_post[section] + model.seconds_to_fly(span.to - span.from))
  }

  Pace { fence, model, seconds_to_post }
}

// Returns the flying time between two places that have no charger between them.
pub fn Pace.seconds(self, a: Int, b: Int) -> Int {
  claim result == @time(a, b)

  (from, to) = (min(a, b), max(a, b))
  posts = @fence.posts
  first = count_up_to(posts, from)
  last = count_before(posts, to) - 1
  if first > last { return @model.seconds_to_fly(to - from) }

  @model.seconds_to_fly(posts[first] - from)
    + (@seconds_to_post[last] - @seconds_to_post[first])
    + @model.seconds_to_fly(to - posts[last])
}

// Narrows the battery's reach from `base` to what needs no trip of over `longest_trip` seconds.
pub fn Pace.reach(self, base: Int, longest_trip: Int?) -> Span {
  span = @fence.reach(base, @model.range)
  seconds = longest_trip else return span
  Span { from: @farthest(base, span.from, seconds), to: @farthest(base, span.to, seconds) }
}

// Hops from charger to charger toward `limit`, and then goes out to the last post that it can come
// back from.
fn Pace.farthest(self, base: Int, limit: Int, longest_trip: Int) -> Int {
  var charger = base
  while charger != limit {
    next = first_on_way(@fence.chargers, charger, limit)
    if not @fence.is_charger(next) or @seconds(charger, next) > longest_trip { break }
    charger = next
  }

  var place = charger
  while place != limit {
    next = first_on_way(@fence.posts, place, limit)
    if 2 * @seconds(charger, next) > longest_trip { break }
    place = next
  }

  place
}
