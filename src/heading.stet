// Whether a point is on the way from another to a rectangle. This is the usual "safe triangle", in
// a form that doesn't need to know which side the rectangle is on, and is exact for any
// coordinates.
import ./geometry { Length, Point, Rect }

// Says that slope * t <= limit, where t is the fraction of the way that has been covered.
data Condition { slope: Span, limit: Span }

type Span = Int where -(1 << 34) <= it <= 1 << 34

// Whether `point` is within `slack`, on each axis, of some straight path from `from` into `target`.
pub fn is_on_way(from: Point, point: Point, target: Rect, slack: Length) -> Bool {
  if target.width == 0 or target.height == 0 { return false }

  // Part of the way along, those paths fill a smaller copy of the target. So look for a t from 0 to
  // 1 at which the point is inside all four edges of that copy.
  dx = point.x - from.x
  dy = point.y - from.y
  conditions = [
    Condition { slope: -1, limit: 0 },
    Condition { slope: 1, limit: 1 },
    Condition { slope: target.x - from.x, limit: slack + dx },
    Condition { slope: target.y - from.y, limit: slack + dy },
    Condition { slope: from.x - (target.x + target.width - 1), limit: slack - dx },
    Condition { slope: from.y - (target.y + target.height - 1), limit: slack - dy },
  ]

  conditions.all(upper => conditions.all(lower => leaves_room(upper, lower)))
}

// A positive slope puts an upper bound on t, and a negative one a lower bound. There's a t that
// meets every condition unless some lower bound is above some upper one.
fn leaves_room(upper: Condition, lower: Condition) -> Bool {
  if upper.slope <= 0 or lower.slope > 0 { return true }
  i128(lower.limit) * i128(upper.slope) >= i128(upper.limit) * i128(lower.slope)
}
