// Twice the signed area of a triangle.
fn turn(a: Point, b: Point, c: Point) -> Int {
  (b.x - a.x) * (c.y - a.y) - (b.y - a.y) * (c.x - a.x)
}

fn is_in_triangle(point: Point, a: Point, b: Point, c: Point) -> Bool {
  turns = [turn(a, b, point), turn(b, c, point), turn(c, a, point)]
  is_in_box = min(a.x, min(b.x, c.x)) <= point.x <= max(a.x, max(b.x, c.x))
    and min(a.y, min(b.y, c.y)) <= point.y <= max(a.y, max(b.y, c.y))
  is_in_box and (turns.all(t => t >= 0) or turns.all(t => t <= 0))
}

// The plain version: some triangle between a corner of the start and two of the target has the
// point, once both have been grown by the slack.
fn is_in_hull(from: Point, point: Point, target: Rect, slack: Length) -> Bool {
  var corners = List<Point>()
  for rect in [Rect { x: from.x, y: from.y, width: 1, height: 1 }, target] {
    for x in [rect.x - slack, rect.x + rect.width - 1 + slack] {
      for y in [rect.y - slack, rect.y + rect.height - 1 + slack] { corners.push(Point { x, y }) }
    }
  }

  corners.any(b => corners.any(c => is_in_triangle(point, corners[0], b, c)))
}

test "being on the way agrees with the triangles, on every side of a target" {
  target = each(Rect { x: 0, y: -1, width: 2, height: 3 }, Rect { x: 1, y: 1, width: 1, height: 1 })
  slack = each(0, 1)
  grid = List.filled_by(121, i => Point { x: i % 11 - 5, y: i / 11 - 5 })
  for from in grid {
    for point in grid {
      expect is_on_way(from, point, target, slack) == is_in_hull(from, point, target, slack)
    }
  }
}

test "nothing is on the way to an empty rectangle" {
  origin = Point { x: 0, y: 0 }
  expect not is_on_way(origin, origin, Rect { x: 5, y: 0, width: 0, height: 9 }, 2)
  expect not is_on_way(origin, origin, Rect { x: 5, y: 0, width: 9, height: 0 }, 2)
}

test "being on the way is judged exactly at the ends of the coordinates' range" {
  low = -(1 << 31)
  high = (1 << 31) - 1
  target = Rect { x: high, y: high, width: 1, height: 1 }
  expect is_on_way(Point { x: low, y: low }, Point { x: 7, y: 7 }, target, 0)
  expect not is_on_way(Point { x: low, y: low }, Point { x: 7, y: 8 }, target, 0)
}
