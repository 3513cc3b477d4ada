// Points and rectangles, in whole pixels or any other unit.

// These are the numbers that fit in 32 bits, as window systems use.
pub type Coordinate = Int where -(1 << 31) <= it < 1 << 31
pub type Length = Int where 0 <= it < 1 << 31

pub data Point { x: Coordinate, y: Coordinate }

// Whether two points are at most this far apart on each axis.
pub fn Point.is_within(self, distance: Length, other: Point) -> Bool {
  (@x - other.x).abs() <= distance and (@y - other.y).abs() <= distance
}

// It covers x up to but not including x + width, so rows that touch don't overlap.
pub data Rect { x: Coordinate, y: Coordinate, width: Length, height: Length }

pub fn Rect.contains(self, point: Point) -> Bool {
  @x <= point.x < @x + @width and @y <= point.y < @y + @height
}

expect Rect { x: -1, y: 5, width: 2, height: 1 }.contains(Point { x: -1, y: 5 })
expect not Rect { x: -1, y: 5, width: 2, height: 1 }.contains(Point { x: 1, y: 5 })
expect not Rect { x: -1, y: 5, width: 2, height: 1 }.contains(Point { x: 0, y: 6 })
