import menus { Item, Point, Rect }
import ./helpers { User }

fn holding_file() -> User {
  var user = User.new()
  expect user.presses(30, 10) == :handled
  user
}

fn clicked_on_file() -> User {
  var user = holding_file()
  expect user.releases(30, 10) == :handled
  user
}

test "press, drag and release chooses in one gesture" {
  var user = holding_file()
  expect user.sees() == "File > _"
  user.moves(30, 50)
  user.moves(150, 50)
  user.moves(150, 90)
  expect user.releases(150, 90) == :chosen("plan")
  expect user.sees() == "_"
}

test "a click on a title leaves its menu open, and a second closes it" {
  var user = clicked_on_file()
  expect user.sees() == "File > _"
  expect user.clicks(30, 10) == :handled
  expect user.sees() == "_"
}

test "a click on the row of a submenu that's already open leaves it open" {
  var user = clicked_on_file()
  user.moves(30, 50)
  expect user.clicks(30, 50) == :handled
  expect user.sees() == "File > Recent > _"
}

test "a drag can start from a title that's already open" {
  var user = clicked_on_file()
  _ = user.presses(30, 10)
  user.moves(30, 150)
  expect user.releases(30, 150) == :chosen("quit")
}

test "a drag that comes back to that title closes its menu, like a click" {
  var user = clicked_on_file()
  _ = user.presses(30, 10)
  user.moves(30, 150)
  expect user.releases(30, 10) == :handled and user.sees() == "_"
}

test "a click chooses a row, or a command in the bar" {
  var user = clicked_on_file()
  expect user.clicks(30, 70) == :chosen("save")
  expect user.clicks(200, 10) == :chosen("help")
}

test "a release on a submenu, a disabled row, a separator or a margin chooses nothing" {
  var user = holding_file()
  user.moves(30, 30)
  expect user.releases(30, each(50, 90, 110, 162)) == :handled
  expect user.menus.panels().size >= 2
}

test "a release on a disabled title doesn't choose the row that's highlighted" {
  var user = holding_file()
  user.keys([:down])
  expect user.releases(130, 10) == :handled
}

test "a command that's disabled between the press and the release doesn't fire" {
  var user = clicked_on_file()
  _ = user.presses(30, 70)
  user.menus.set_enabled(each("save", "file"), false)
  expect user.releases(30, 70) == :handled
}

test "dragging away and letting go cancels" {
  var user = holding_file()
  user.moves(30, 70)
  expect user.releases(300, each(10, 300)) == :handled
  expect user.sees() == "_"
}

test "a click elsewhere closes the menus, and only the next reaches the program" {
  y = each(10, 300)
  var user = clicked_on_file()
  expect user.clicks(300, y) == :handled
  expect user.sees() == "_"
  expect user.presses(300, y) == :ignored and user.releases(300, y) == :ignored
}

test "the end of the program's own drag chooses nothing" {
  var user = User.new()
  expect user.presses(300, 300) == :ignored
  user.keys([:menu, :down])
  user.moves(30, 70)
  expect user.releases(30, 70) == :ignored
}

test "closing the menus cancels a press" {
  var user = User.new()
  _ = user.presses(200, 10)
  user.keys([:escape])
  expect user.releases(200, 10) == :handled
}

test "a press whose release was lost with the focus is forgotten" {
  var user = holding_file()
  user.menus.close()
  user.keys([:menu, :down])
  expect user.releases(30, 70) == :ignored
}

test "so is one that's followed by a press of the program's own" {
  var user = holding_file()
  user.keys([:menu])
  expect user.presses(300, 300) == :ignored
  user.keys([:menu, :down])
  expect user.releases(30, 70) == :ignored
}

test "a panel that opens under a click isn't chosen from, unless the pointer is dragged" {
  x = each(32, 33)
  var user = holding_file()
  rows = List.filled_by(7, i => Rect { x: 0, y: 20 * i, width: 100, height: 20 })
  user.menus.set_layout(
    user.menus.panels()[1].id,
    Rect { x: 0, y: 0, width: 100, height: 140 },
    rows,
  )
  outcome = user.menus.handle(:release(Point { x, y: 10 }), 1s)
  expect outcome == if x == 32 { :handled } else { :chosen("new") }
}

test "a click that slips over the edge of a title or a disabled row doesn't choose the next row" {
  var user = User.new()
  _ = user.presses(30, 19)
  expect user.releases(30, 20) == :handled and user.sees() == "File > New"

  _ = user.presses(30, 80)
  expect user.releases(30, 79) == :handled and user.sees() == "File > Save"
}

test "a release beyond the wobble from its press ends a drag, though no move came before it" {
  y = each(24, 25)
  var user = User.with_small_bar()
  _ = user.presses(30, 22)
  expect user.releases(30, y) == if y == 24 { :handled } else { :chosen("New") }
}

test "a second click on a title closes its menu, even if it slips" {
  var user = clicked_on_file()
  _ = user.presses(30, 19)
  expect user.releases(30, 20) == :handled and user.sees() == "_"
}

test "a click doesn't choose from a panel that has taken the place of the one that was pressed" {
  var user = User.new([
    Item.submenu("file", "File", [Item.command("save", "Save")]),
    Item.submenu("edit", "Edit", [Item.command("delete", "Delete")]),
  ])

  _ = user.clicks(30, 10)
  _ = user.presses(70, 30)
  user.keys([:right])
  expect user.releases(70, 30) == :handled
}
