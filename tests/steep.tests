// Lines that are rounded to the nearest pixel and reported a pixel at a time, so that most of their
// steps point straight down and not at the submenu.
import menus { Item, Menus, Options, Point, Rect, Row }

fn plain_rows(prefix: Str) -> List<Item> {
  List.filled_by(19, i => Item.command("{prefix}{i}", "Row"))
}

// Draws the deepest panel as a column of rows that are 200 by 24.
fn draw_at(edit bar: Menus, x: Int, y: Int) {
  panel = bar.panels().last() else panic("the bar is always there")
  rows = List.filled_by(panel.rows.size, i => Rect { x, y: y + 24 * i, width: 200, height: 24 })
  bar.set_layout(panel.id, Rect { x, y, width: 200, height: 24 * rows.size }, rows)
}

// Starts on the row that covers y from 52 to 75, whose submenu is at x = 200. Returns the step at
// which that submenu closes, if it does.
fn step_that_loses(from: Point, to: Point, pause: Duration, options: Options = Options {}) -> Int? {
  rows = [Item.command("top", "Top"), Item.submenu("sub", "Sub", plain_rows("s"))] + plain_rows("m")
  var bar = Menus.new([Item.submenu("menu", "Menu", rows)], options)
  for key in [menus.Key.menu, :down] { _ = bar.handle(:key(key), 0s) }
  draw_at(edit bar, 0, 28)
  _ = bar.handle(:move(from), 0s)
  draw_at(edit bar, 200, 52)

  steps = to.y - from.y
  for step in 1..=steps {
    at = Point { x: from.x + ((to.x - from.x) * step + steps / 2) / steps, y: from.y + step }
    _ = bar.handle(:move(at), pause * step)
    if bar.panels().size < 3 { return step }
  }

  none
}

test "a line of up to 12 down for each 1 across keeps the submenu open, however slowly it's drawn" {
  from = Point { x: each(175, 190, 199), y: each(52, 64, 75) }
  pause = each(1ms, 299ms)
  for across in [200 - from.x, 205 - from.x] {
    for down in across..=12 * across {
      to = Point { x: from.x + across, y: from.y + down }
      expect step_that_loses(from, to, pause) is none
    }
  }
}

test "so does a steeper one" {
  expect step_that_loses(Point { x: 190, y: 64 }, Point { x: 205, y: 328 }, 10ms) is none
}

// Step 11 is the last on the submenu's own row, 432 above its bottom. From x = 190, any line to it
// gains a pixel within 45 more. From x = 150 the drift is the limit, and from x = 20 the wobble.
test "a sweep straight down switches as soon as it can't be a line to the submenu" {
  (x, step) = each((190, 56), (150, 24), (20, 18))
  expect step_that_loses(Point { x, y: 64 }, Point { x, y: 328 }, 10ms) == step
}
