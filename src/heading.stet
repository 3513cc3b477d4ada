// Whether a point is on the way from another to a rectangle. This is the usual "safe triangle", in
// a form that doesn't need to know which side the rectangle is on, and is exact for any
// coordinates.
import ./geometry { Length, Point, Rect }

// Says that slope * t <= limit, where t is the fraction of the way that has been covered.
data Condition { slope: Span, limit: Span }

spec fn is_met(condition: Condition, done: Int, whole: Int) -> Bool {
  condition.slope * done <= condition.limit * whole
}

type Span = Int where -(1 << 34) <= it <= 1 << 34

// Whether `point` is `done / whole` of the way along the straight line from `from` to `goal`.
pub spec fn is_along(from: Point, point: Point, goal: Point, done: Int, whole: Int) -> Bool {
  0 <= done <= whole
    and whole > 0
    and whole * (point.x - from.x) == done * (goal.x - from.x)
    and whole * (point.y - from.y) == done * (goal.y - from.y)
}

// Whether a move from `from` to `point` would reach the target if it carried straight on.
pub spec fn heads_for(from: Point, point: Point, target: Rect) -> Bool {
  any goal: Point, done: Int, whole: Int {
    target.contains(goal) and is_along(from, point, goal, done, whole)
  }
}

// A move that points at a target from outside it gets closer, however short it is.
pub proof fn heading_gets_closer(from: Point, point: Point, target: Rect) {
  claim if heads_for(from, point, target) and point != from and not target.contains(from) {
    target.distance(point) < target.distance(from)
  }

  // From inside, it stays inside.
  claim if heads_for(from, point, target) and target.contains(from) { target.contains(point) }
}

// Whether `point` is within `slack`, on each axis, of some straight path from `from` into `target`.
pub fn is_on_way(from: Point, point: Point, target: Rect, slack: Length) -> Bool {
  claim if heads_for(from, point, target) { result }

  if target.width == 0 or target.height == 0 { return false }

  // Part of the way along, those paths fill a smaller copy of the target. So look for a t from 0 to
  // 1 at which the point is inside all four edges of that copy.
  dx = point.x - from.x
  dy = point.y - from.y
  conditions = [
    Condition { slope: -1, limit: 0 },
    Condition { slope: 1, limit: 1 },
    Condition { slope: target.x - from.x, limit: slack + dx },
    Condition { slope: target.y - from.y, limit: slack + dy },
    Condition { slope: from.x - (target.x + target.width - 1), limit: slack - dx },
    Condition { slope: from.y - (target.y + target.height - 1), limit: slack - dy },
  ]

  prove every goal: Point, done: Int, whole: Int {
    if target.contains(goal) and is_along(from, point, goal, done, whole) {
      every condition in conditions { is_met(condition, done, whole) }
    }
  }

  conditions.all(upper => conditions.all(lower => leaves_room(upper, lower)))
}

// A positive slope puts an upper bound on t, and a negative one a lower bound. There's a t that
// meets every condition unless some lower bound is above some upper one.
fn leaves_room(upper: Condition, lower: Condition) -> Bool {
  claim every done: Int, whole: Int {
    if whole > 0 and is_met(upper, done, whole) and is_met(lower, done, whole) { result }
  }

  if upper.slope <= 0 or lower.slope > 0 { return true }
  i128(lower.limit) * i128(upper.slope) >= i128(upper.limit) * i128(lower.slope)
}
