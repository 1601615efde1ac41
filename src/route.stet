// A drone's way toward one end of its stretch, from its launch or its last turn.
import ./fence { Side, Span }

pub type Route {
  pub readonly heading: Side,
  pub readonly goal: Int,  // Where the stretch ended as the drone set off, unless it has shrunk.
  pub readonly set_off_at: Int,
  listening_from: Int,  // Where the drone set off, or has since called the roll.
}

pub fn Route.new(stretch: Span, heading: Side, here: Int, now: Int) -> Route {
  Route { heading, goal: stretch.end(heading), set_off_at: now, listening_from: here }
}

// Keeps the goal within a stretch that has changed. A drone never doubles back to its old end.
pub fn Route.fit_to(edit self, stretch: Span, here: Int) {
  end = stretch.end(@heading)
  @goal = if @heading is :left { max(min(@goal, here), end) } else { min(max(@goal, here), end) }
}

pub fn Route.extend_to(edit self, end: Int) { @goal = end }

// Returns the fence that the drone has flown on the way to its goal, and counts afresh from there.
// A route that began partway along the stretch, as at launch, leaves some of it out.
pub fn Route.take_span_flown(edit self) -> Span {
  from = replace(edit @listening_from, @goal)
  Span { from: min(from, @goal), to: max(from, @goal) }
}
