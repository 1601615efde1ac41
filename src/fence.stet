// The fence and its chargers. A position is a number of metres from the fence's start.

// The positions from `from` to `to`, including both.
pub data Span { from: Int, to: Int }

pub fn Span.has(self, position: Int) -> Bool { @from <= position <= @to }

pub fn Span.covers(self, other: Span) -> Bool { @from <= other.from and other.to <= @to }

// Left is toward the fence's start.
pub type Side = left | right

pub fn Side.other(self) -> Side {
  if self is :left { :right } else { :left }
}

pub fn Span.end(self, side: Side) -> Int {
  if side is :left { @from } else { @to }
}

pub fn Span.middle(self) -> Int { (@from + @to) / 2 }

// Returns the shortest span that covers both.
pub fn join(a: Span?, b: Span?) -> Span? {
  first = a else return b
  second = b else return a
  Span { from: min(first.from, second.from), to: max(first.to, second.to) }
}

pub fn distance(a: Int, b: Int) -> Int { (a - b).abs() }

// Section n runs from post n to post n + 1. A charger may stand anywhere along the fence.
pub type Fence { pub readonly posts: List<Int>, pub readonly chargers: List<Int> }
  where posts.size >= 2 and chargers.size >= 1 and posts.is_sorted() and chargers.is_sorted()

pub fn Fence.new(section_lengths: [Int], chargers: [Int]) -> Fence {
  var posts: List<Int> = [0], end = 0
  for length in section_lengths {
    end += length
    posts.push(end)
  }

  Fence { posts, chargers: chargers.sorted() }
}

pub fn Fence.section_count(self) -> Int { @posts.size - 1 }

pub fn Fence.length(self) -> Int { @posts[@posts.size - 1] }

pub fn Fence.section(self, section: Int) -> Span {
  Span { from: @posts[section], to: @posts[section + 1] }
}

// Returns the span from the first of these sections to the last. They have to be in order.
pub fn Fence.stretch(self, sections: [Int]) -> Span? {
  claim if sections.is_sorted() {
    every section in sections {
      result is some(span) and span.from <= @posts[section] and @posts[section + 1] <= span.to
    }
  }

  Span { from: @posts[try sections.first()], to: @posts[(try sections.last()) + 1] }
}

// Returns a span for each unbroken run of these sections, which have to be in order.
pub fn Fence.runs(self, sections: [Int]) -> List<Span> {
  claim every section in sections {
    any span in result {
      span.from <= @posts[section] and @posts[section + 1] <= span.to
    }
  }

  var spans = List<Span>()
  for section in sections {
    invariant every run in spans { run.from <= run.to }

    span = @section(section)
    if spans.last()?.to == span.from {
      spans[spans.size - 1].to = span.to
    } else {
      spans.push(span)
    }
  }

  spans
}

// Returns the section that a drone would be over if it moved a little to one side.
pub fn Fence.section_beside(self, position: Int, side: Side) -> Int? {
  section =
    @posts.partition_point(post => post < position or (post == position and side is :right)) - 1
  if 0 <= section < @section_count() { section } else { none }
}

pub fn Fence.post_at(self, position: Int) -> Int? {
  claim if result is some(post) { 0 <= post < @posts.size and @posts[post] == position }

  post = @posts.partition_point(each => each < position)
  if @posts.get(post) == position { post } else { none }
}

pub fn Fence.nearest_charger(self, position: Int) -> Int {
  claim @chargers.has(result)
  claim every charger in @chargers { (result - position).abs() <= (charger - position).abs() }

  next = @chargers.partition_point(each => each < position)
  if next == 0 { return @chargers[0] }
  before = @chargers[next - 1]
  after = @chargers.get(next) else return before
  if position - before <= after - position { before } else { after }
}

pub fn Fence.is_charger(self, position: Int) -> Bool { @nearest_charger(position) == position }

pub fn Fence.has_charger_in(self, span: Span) -> Bool {
  next = @chargers.partition_point(each => each < span.from)
  @chargers.get(next) is some(charger) and charger <= span.to
}

// Returns the first charger on the other side of a position from the nearest.
pub fn Fence.far_charger(self, position: Int) -> Int? {
  end = if @nearest_charger(position) < position { @length() } else { 0 }
  place = first_on_way(@chargers, position, end)
  if @is_charger(place) { place } else { none }
}

// Widens a stretch to the next charger past each end, which is as far as its drone may stray.
pub fn Fence.out_to_chargers(self, stretch: Span) -> Span {
  Span {
    from: @chargers.last_where(charger => charger <= stretch.from) else stretch.from,
    to: @chargers.first_where(charger => charger >= stretch.to) else stretch.to,
  }
}

pub fn Fence.distance_to_charger(self, position: Int) -> Int {
  distance(position, @nearest_charger(position))
}

// Returns the first of the sorted `stops` that comes after `from` on the way to `to`, or else `to`.
pub fn first_on_way(stops: [Int], from: Int, to: Int) -> Int {
  claim min(from, to) <= result <= max(from, to)
  claim result == to or (result != from and stops.has(result))
  claim if stops.is_sorted() {
    every stop in stops { not (min(from, result) < stop < max(from, result)) }
  }

  next = if from < to {
    stops.partition_point(stop => stop <= from)
  } else {
    stops.partition_point(stop => stop < from) - 1
  }

  stop = stops.get(next) else return to
  if min(from, to) < stop < max(from, to) { stop } else { to }
}

// Returns the part of the fence that a drone can fly and come back from, if it starts at the
// charger `base`. It hops between chargers that are within its range, and goes half of its range
// past the last one.
pub fn Fence.reach(self, base: Int, range: Int) -> Span {
  var from = base, to = base
  for charger in @chargers {
    if to < charger <= to + range { to = charger }
  }

  for _, charger in reverse @chargers {
    if from - range <= charger < from { from = charger }
  }

  Span { from: max(from - range / 2, 0), to: min(to + range / 2, @length()) }
}

test "reach stops at a gap between chargers that's longer than the range" {
  fence = Fence([100], [70, 10, 30])
  expect fence.reach(30, 19) == Span { from: 21, to: 39 }
  expect fence.reach(30, 20) == Span { from: 0, to: 40 }
  expect fence.reach(10, 40) == Span { from: 0, to: 90 }
  expect fence.reach(70, 80) == Span { from: 0, to: 100 }
}

expect Fence([1, 2, 3, 4], [0]).runs([0, 1, 3])
  == [Span { from: 0, to: 3 }, Span { from: 6, to: 10 }]

expect first_on_way([0, 10, 20, 30], 10, 25) == 20
expect first_on_way([0, 10, 20, 30], 20, 25) == 25
expect first_on_way([0, 10, 20, 30], 20, 0) == 10
expect first_on_way([10, 20], 10, 0) == 0
