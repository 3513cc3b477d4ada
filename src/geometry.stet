// Points and rectangles, in whole pixels or any other unit.

// These are the numbers that fit in 32 bits, as window systems use.
pub type Coordinate = Int where -(1 << 31) <= it < 1 << 31
pub type Length = Int where 0 <= it < 1 << 31

pub data Point { x: Coordinate, y: Coordinate }

// The distance on the axis where it's greater.
pub fn Point.distance(self, other: Point) -> Int { max((@x - other.x).abs(), (@y - other.y).abs()) }

// It covers x up to but not including x + width, so rows that touch don't overlap.
pub data Rect { x: Coordinate, y: Coordinate, width: Length, height: Length }

pub fn Rect.contains(self, point: Point) -> Bool {
  @x <= point.x < @x + @width and @y <= point.y < @y + @height
}

// The distance across plus the distance up or down, which is 0 for a point inside.
pub fn Rect.distance(self, point: Point) -> Int {
  gap(point.x, @x, @width) + gap(point.y, @y, @height)
}

fn gap(at: Coordinate, start: Coordinate, length: Length) -> Int {
  max(0, max(start - at, at - (start + length - 1)))
}

expect Rect { x: 0, y: 0, width: 2, height: 2 }.distance(Point { x: 4, y: -5 }) == 8
expect Rect { x: -1, y: 5, width: 2, height: 1 }.contains(Point { x: -1, y: 5 })
expect not Rect { x: -1, y: 5, width: 2, height: 1 }.contains(Point { x: 1, y: 5 })
expect not Rect { x: -1, y: 5, width: 2, height: 1 }.contains(Point { x: 0, y: 6 })
