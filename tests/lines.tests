// Straight lines into a submenu of any shape, on any side, as a mouse would report them.
import menus { Item, Key, Menus, Point, Rect, Row }
import random { Rng }

// The parent panel. Its rows are 200 by 24, and the one in the middle has the submenu.
const parent = Rect { x: 0, y: 0, width: 200, height: 24 * 41 }
const own_row = Rect { x: 0, y: 24 * 20, width: 200, height: 24 }

type Hand { menus: Menus, at: Point, now: Duration = 0s }

// Opens the submenu by pointing at its row, and draws it at `target`, with that many rows.
fn Hand.new(at: Point, target: Rect, row_count: Size = 0) -> Hand {
  var rows = List.filled_by(41, i => Item.command("{i}", "Row"))
  rows[20] = Item.submenu("sub", "Sub", List.filled_by(row_count, i => Item.command("s{i}", "Row")))
  var menus = Menus.new([Item.submenu("menu", "Menu", rows)])
  for key in [Key.menu, :down] { _ = menus.handle(:key(key), 0s) }
  menus.set_layout(menus.panels()[1].id, parent, rows_in(parent, 41))
  _ = menus.handle(:move(at), 0s)
  menus.set_layout(menus.panels()[2].id, target, rows_in(target, row_count))
  Hand { menus, at }
}

fn rows_in(panel: Rect, count: Size) -> List<Rect> {
  List.filled_by(count, i => Rect { ..panel, y: panel.y + 24 * i, height: 24 })
}

fn Hand.has_submenu(self) -> Bool { @menus.panels().size == 3 }

fn Hand.moves(edit self, to: Point, pause: Duration) {
  @now += pause
  @at = to
  _ = @menus.handle(:move(to), @now)
}

type Rounding = down | nearest | up

// Follows a line to the goal, about `stride` pixels at a time. Returns the step at which the
// submenu closes, if it does.
fn Hand.follows(
  edit self,
  goal: Point,
  pause: Duration,
  stride: Int = 1,
  rounding: Rounding = :nearest,
) -> Int? {
  from = @at
  steps = max(1, from.distance(goal) / stride)
  bias = match rounding {
    :down => 0
    :nearest => steps / 2
    :up => steps - 1
  }

  for step in 1..=steps {
    x = from.x + ((goal.x - from.x) * step + bias).floor_div(steps)
    y = from.y + ((goal.y - from.y) * step + bias).floor_div(steps)
    @moves(Point { x, y }, pause)
    if not @has_submenu() { return step }
  }

  none
}

// Expects the submenu to stay open all the way, with any stride and rounding.
fn Hand.glides(edit self, edit rng: Rng, goal: Point, pause: Duration) {
  expect @follows(goal, pause, [1, 1, 2, 7][rng.below(4)], Rounding.all[rng.below(3)]) is none
}

// The submenu is on the right, level with its row, and has 19 rows. The hand is `down` below the
// top of that row. Most steps of a steep line from there point straight down, and not at the
// submenu.
fn beside_tall_submenu(x: Int, down: Int) -> Hand {
  Hand.new(Point { x, y: own_row.y + down }, Rect { ..own_row, x: 200, height: 24 * 19 }, 19)
}

test "a line of up to 12 down for each 1 across keeps the submenu open, however slowly it's drawn" {
  start = beside_tall_submenu(each(175, 190, 199), each(0, 12, 23))
  pause = each(1ms, 299ms)
  from = start.at
  for across in [200 - from.x, 205 - from.x] {
    for down in across..=12 * across {
      var hand = copy start
      expect hand.follows(Point { x: from.x + across, y: from.y + down }, pause) is none
    }
  }
}

test "a line of over 17 down for each 1 across keeps the submenu open" {
  var hand = beside_tall_submenu(190, 12)
  expect hand.follows(Point { x: 205, y: hand.at.y + 264 }, 10ms) is none
}

// Step 11 is the last on the submenu's own row, 432 above its bottom. From x = 190, any line to it
// gains a pixel within 45 more. From x = 150 the drift is the limit, and from x = 20 the wobble.
test "a sweep straight down switches as soon as it can't be a line to the submenu" {
  (x, step) = each((190, 56), (150, 24), (20, 18))
  var hand = beside_tall_submenu(x, 12)
  expect hand.follows(Point { x, y: hand.at.y + 264 }, 10ms) == step
}

// A number below `count`, which is often at or near one end.
fn offset(edit rng: Rng, count: Int) -> Int {
  from_end = rng.below([1, min(count, 16), count][rng.below(3)])
  if rng.below(2) == 0 { from_end } else { count - 1 - from_end }
}

fn point_in(edit rng: Rng, rect: Rect) -> Point {
  Point { x: rect.x + offset(edit rng, rect.width), y: rect.y + offset(edit rng, rect.height) }
}

// Somewhere to the right or left of the parent, or on top of its lower rows.
fn random_target(edit rng: Rng) -> Rect {
  width = 1 + rng.below(300)
  height = 1 + rng.below(450)
  y = own_row.y - offset(edit rng, height)
  match rng.below(3) {
    0 => Rect { x: parent.width + rng.below(4), y, width, height }
    1 => Rect { x: -width - rng.below(4), y, width, height }
    else => Rect { x: rng.below(200), y: own_row.y + 24 + offset(edit rng, 60), width, height }
  }
}

test "a line to any part of the submenu keeps it open, at any angle and any pace" (seed: u32) {
  var rng = random.new(seed)
  target = random_target(edit rng)
  var hand = Hand.new(point_in(edit rng, own_row), target)
  goal = point_in(edit rng, target)
  hand.glides(edit rng, goal, [1ms, 299ms][rng.below(2)])
}

// After a slip the approach is crooked, so the drift limits how steep it may be.
test "a line that starts after the pointer has slipped keeps the submenu open" (seed: u32) {
  var rng = random.new(seed)
  target = Rect { x: 200, y: own_row.y - 450, width: 200, height: 900 }
  var hand = Hand.new(Point { x: rng.below(60), y: own_row.y + 12 }, target)
  hand.moves(Point { x: 120 + rng.below(60), y: hand.at.y + [-40, 40][rng.below(2)] }, 10ms)
  hand.moves(Point { x: hand.at.x - rng.below(5), y: hand.at.y + rng.below(9) - 4 }, 10ms)
  expect hand.has_submenu()

  reach = min(8 * (target.x - hand.at.x), 380)
  goal = Point { x: target.x, y: hand.at.y - reach + offset(edit rng, 2 * reach + 1) }
  hand.glides(edit rng, goal, [1ms, 20ms][rng.below(2)])
}
