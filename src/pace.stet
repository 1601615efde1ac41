// How long one model takes to get along the fence. Each leg is rounded up to a second, so that
// depends on the posts that it passes as well as the distance.
import ./fence { Fence, Span, first_on_way }
import ./flight { Model }

pub type Pace {
  pub readonly fence: Frozen<Fence>,
  pub readonly model: Model,
  seconds_to_post: List<Int>,  // From the fence's start.
}

pub fn Pace.new(take fence: Frozen<Fence>, model: Model) -> Pace {
  var seconds_to_post: List<Int> = [0]
  for section in 0..fence.section_count() {
    span = fence.section(section)
    seconds_to_post.push(seconds_to_post[section] + model.seconds_to_fly(span.to - span.from))
  }

  Pace { fence, model, seconds_to_post }
}

// Returns the flying time between two places that have no charger between them.
pub fn Pace.seconds(self, a: Int, b: Int) -> Int {
  (from, to) = (min(a, b), max(a, b))
  posts = @fence.posts
  first = posts.partition_point(post => post <= from)
  last = posts.partition_point(post => post < to) - 1
  if first > last { return @model.seconds_to_fly(to - from) }

  @model.seconds_to_fly(posts[first] - from)
    + (@seconds_to_post[last] - @seconds_to_post[first])
    + @model.seconds_to_fly(to - posts[last])
}

// Narrows the battery's reach from `base` to what needs no trip of over `longest_trip` seconds.
pub fn Pace.reach(self, base: Int, longest_trip: Int?) -> Span {
  span = @fence.reach(base, @model.range)
  seconds = longest_trip else return span
  Span { from: @farthest(base, span.from, seconds), to: @farthest(base, span.to, seconds) }
}

// Hops from charger to charger toward `limit`, and then goes out to the last post that it can come
// back from.
fn Pace.farthest(self, base: Int, limit: Int, longest_trip: Int) -> Int {
  var charger = base
  while charger != limit {
    next = first_on_way(@fence.chargers, charger, limit)
    if not @fence.is_charger(next) or @seconds(charger, next) > longest_trip { break }
    charger = next
  }

  var place = charger
  while place != limit {
    next = first_on_way(@fence.posts, place, limit)
    if 2 * @seconds(charger, next) > longest_trip { break }
    place = next
  }

  place
}
