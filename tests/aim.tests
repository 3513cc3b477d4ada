// A submenu stays open while the pointer advances toward it, and no longer.
import menus { Point, Rect }
import ./helpers { User, is_recent_open, on_recent, on_recent_with_older_open }

// Moves along a straight line in equal steps, rounded to pixels, and checks after each.
fn glide(edit user: User, from: Point, to: Point, steps: Int, check: fn(User) -> Bool) {
  for step in 1..=steps {
    user.moves(from.x + (to.x - from.x) * step / steps, from.y + (to.y - from.y) * step / steps)
    expect check(user)
  }
}

test "a diagonal to any row of the submenu keeps it open, at any speed" {
  from = Point { x: each(2, 50, 90), y: 50 }
  to = Point { x: each(100, 190), y: each(65, 110, 143) }
  var user = on_recent(from.x)
  glide(edit user, from, to, each(3, 20, 300), is_recent_open)
  user.wait(1s)
  expect is_recent_open(user)
}

test "a slow advance is never taken for a rest" {
  var user = on_recent()
  for step in 1..80 {
    user.moves(20 + step, 50 + step)
    user.wait(280ms)
    expect is_recent_open(user)
  }
}

test "a slow, steep advance is never taken for a rest, though it seldom gains a pixel across" {
  var user = on_recent(90)
  for step in 1..90 {
    user.moves(90 + step / 9, 50 + step)
    user.wait(280ms)
    expect is_recent_open(user)
  }
}

test "a move that points at the submenu is an advance, even once the drift is used up" {
  var user = on_recent()
  for (x, y) in [(80, 62), (80, 74), (78, 74)] { user.moves(x, y) }
  user.wait(200ms)
  user.moves(79, 76)
  expect is_recent_open(user) and user.menus.deadline() == user.now + 300ms
}

test "slipping back to where an advancing move began isn't turning away" {
  var user = on_recent()
  for (x, y) in [(80, 62), (80, 74), (78, 74), (80, 80), (78, 74)] { user.moves(x, y) }
  expect is_recent_open(user)
}

test "a pointer can turn from one open submenu to another, and its course starts at the turn" {
  var user = on_recent_with_older_open()
  flipped = Rect { x: -100, y: 120, width: 100, height: 200 }
  user.menus.set_layout(user.menus.panels()[3].id, flipped, [flipped])
  for (x, y, ms) in [(80, 62, 1000), (60, 90, 1200), (60, 91, 1400)] {
    _ = user.menus.handle(:move(Point { x, y }), 1ms * ms)
    expect user.sees() == "File > Recent > Older > _"
  }
}

test "edging away from the submenu doesn't put the deadline off" {
  var user = on_recent()
  user.moves(80, 70)
  deadline = user.now + 300ms
  for x in [79, 78, 77] { user.moves(x, 70) }
  expect is_recent_open(user) and user.menus.deadline() == deadline
}

test "a line that starts after a slip backward is an advance like any other" {
  var user = on_recent(70)
  user.moves(80, 62)
  user.moves(77, 62)
  glide(edit user, Point { x: 77, y: 62 }, Point { x: 100, y: 142 }, 80, is_recent_open)
}

test "a slow, steep line that starts after a slip backward keeps the submenu open" {
  var user = on_recent(90)
  user.moves(93, 62)
  user.moves(92, 62)
  for step in 1..=80 {
    user.moves(92 + step / 10, 62 + step)
    user.wait(250ms)
    expect is_recent_open(user)
  }
}

test "creeping back over a slip is a rest, unless it's more than twice the wobble from where it was" {
  y = each(74, 75)
  var user = on_recent()
  for (x, next_y) in [(50, 70), (46, y)] { user.moves(x, next_y) }
  for x in 47..=55 {
    user.wait(100ms)
    user.moves(x, y)
  }

  expect is_recent_open(user) == (y == 75)
}

test "a journey can start from a press that no move came before" {
  var user = User.new()
  _ = user.clicks(30, 10)
  user.moves(95, 65)
  _ = user.presses(20, 50)
  user.moves(50, 70)
  expect is_recent_open(user)
}

test "a submenu that's redrawn elsewhere is no longer protected where it was" {
  var user = on_recent()
  user.moves(50, 70)
  flipped = Rect { x: -100, y: 40, width: 100, height: 100 }
  user.menus.set_layout(user.menus.panels()[2].id, flipped, List.filled(5, flipped))
  user.moves(70, 75)
  expect user.sees() == "File > Save"
}

test "heading anywhere but toward the open submenu switches at once" {
  var user = on_recent()
  user.moves(each(5, 20, 25), 70)
  expect user.sees() == "File > Save"

  user = on_recent()
  user.moves(60, 30)
  expect user.sees() == "File > New"
}

test "turning away partway switches without waiting" {
  var user = on_recent()
  user.moves(80, 62)
  glide(edit user, Point { x: 80, y: 62 }, Point { x: 80, y: 74 }, 12, is_recent_open)
  if each(true, false) { user.moves(80, 75) } else { user.moves(60, 70) }
  expect user.sees() == "File > Save"
}

test "backing off from the submenu by more than twice the wobble switches at once" {
  x = each(76, 75)
  var user = on_recent()
  user.moves(80, 70)
  user.moves(x, 70)
  expect is_recent_open(user) == (x == 76)
}

test "a submenu that was flipped to the left is protected on that side" {
  x = each(10, 70)
  var user = on_recent(40)
  flipped = Rect { x: -100, y: 40, width: 100, height: 100 }
  user.menus.set_layout(user.menus.panels()[2].id, flipped, List.filled(5, flipped))
  user.moves(x, 70)
  expect is_recent_open(user) == (x == 10)
}

test "cutting across a title keeps a drop-down open, but running along the bar doesn't" {
  var user = User.new()
  _ = user.clicks(50, 5)
  glide(
    edit user,
    Point { x: 50, y: 5 },
    Point { x: 90, y: 25 },
    40,
    now => now.sees().starts_with("File"),
  )
  expect user.sees() == "File > New"

  user = User.new()
  _ = user.clicks(50, 5)
  glide(edit user, Point { x: 50, y: 5 }, Point { x: 72, y: 5 }, 22, _ => true)
  expect user.sees() == "Edit > _"
}

test "crossing a panel further up the chain keeps the deepest submenu open" {
  var user = on_recent()
  tall = Rect { x: 100, y: 0, width: 100, height: 10 }
  user.menus.set_layout(user.menus.panels()[2].id, tall, List.filled(5, tall))
  user.moves(90, 13)
  expect is_recent_open(user)
}

type Side = right | left | below
type Offset = Int where 0 <= it < 100
type Steps = Int where 1 <= it <= 200

// The submenu is on the right, on the left or below, and the line ends anywhere inside it.
test "any straight line into the submenu keeps it open" (
  start: Offset,
  end: (Offset, Offset),
  side: Side,
  steps: Steps,
) {
  bounds = match side {
    :right => Rect { x: 110, y: -20, width: 100, height: 100 }
    :left => Rect { x: -110, y: 60, width: 100, height: 100 }
    :below => Rect { x: 30, y: 150, width: 100, height: 100 }
  }

  var user = on_recent(start)
  user.menus.set_layout(user.menus.panels()[2].id, bounds, List.filled(5, Rect {
    ..bounds,
    width: 0,
  }))

  for step in 1..=steps {
    x = start + (bounds.x + end.0 - start) * step / steps
    y = 50 + (bounds.y + end.1 - 50) * step / steps
    _ = user.menus.handle(:move(Point { x, y }), 1s + 10ms * step)
    expect is_recent_open(user)
  }
}
