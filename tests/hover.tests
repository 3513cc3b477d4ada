import menus { Point, Rect, WrongRowCount }
import ./helpers { User, among_saves, keyed_into_file }

test "the pointer does nothing to a bar that isn't active" {
  var user = User.new()
  expect user.send(:move(Point { x: 10, y: 10 })) == :ignored
  expect user.sees() == "_"
}

test "pointing at a row highlights it, and opens its submenu" {
  var user = keyed_into_file()
  user.moves(50, 70)
  expect user.sees() == "File > Save"
  user.moves(50, 50)
  expect user.sees() == "File > Recent > _"
  user.moves(150, 70)
  expect user.sees() == "File > Recent > Older > _"
  user.moves(70, 10)
  expect user.sees() == "Edit > _"
}

test "a disabled row or a separator takes no highlight" {
  var user = keyed_into_file()
  user.moves(50, 50)
  user.moves(50, each(90, 110))
  expect user.sees() == "File > _"
  user.moves(130, 10)
  expect user.sees() == "File > _"
}

test "leaving the panels keeps them open" {
  var user = keyed_into_file()
  user.moves(50, 50)
  user.moves(150, 50)
  user.moves(each(50, 300), 50)
  expect user.sees() == "File > Recent > _"
}

test "a title keeps its highlight when the pointer leaves it" {
  var user = User.new()
  user.keys([:menu])
  user.moves(200, 10)
  user.moves(200, 100)
  expect user.sees() == "Help"
}

test "a pointer that's still, or is elsewhere, doesn't undo what a key did" {
  var user = keyed_into_file()
  user.moves(50, 70)
  user.keys([:end])
  user.moves(50, 70)
  expect user.sees() == "File > Quit"
  user.moves(300, 300)
  user.moves(310, 300)
  expect user.sees() == "File > Quit"
}

test "a move to where the pointer already is doesn't undo a key, even if it's no nudge" {
  var user = keyed_into_file()
  user.moves(50, 30)
  user.keys([:end])

  // An ignored release takes the pointer away from where it was at the key, and highlights nothing.
  expect user.releases(50, 70) == :ignored
  user.moves(50, 70)
  expect user.sees() == "File > Quit"
}

test "nor does a pointer that has been still since before the program closed the menus" {
  var user = keyed_into_file()
  user.moves(50, 70)
  user.menus.close()
  user.keys([:menu, :down])
  user.moves(50, 70)
  expect user.send(:key(:enter)) == :chosen("new")
}

test "keys stay in the parent of a submenu that opened under the pointer" {
  var user = keyed_into_file()
  user.moves(50, 50)
  user.keys([:down])
  expect user.sees() == "File > Save"
  user.moves(53, 50)
  user.keys([:right])
  expect user.sees() == "File > Recent > Notes"
}

test "pointing at another row ends a search" {
  var user = keyed_into_file()
  user.types("q")
  user.moves(50, 70)
  expect user.send(:key(:char(' '))) == :chosen("save")
}

test "so does pointing at the row with the same number in another panel" {
  var user = keyed_into_file()
  user.keys([:down, :right])
  user.types("p")
  expect user.sees() == "File > Recent > Plan"
  user.moves(10, 70)
  expect user.sees() == "File > Save"
  expect user.send(:key(:char(' '))) == :chosen("save")
}

test "a search stays ended when the pointer comes back to its row" {
  var user = keyed_into_file()
  user.types("q")
  if each(true, false) {
    user.moves(50, 70)
  } else {
    user.menus.close()
    _ = user.clicks(30, 10)
  }

  user.moves(50, 150)
  expect user.send(:key(:char(' '))) == :chosen("quit")
}

test "a search goes on while the pointer stays on its row" {
  var user = keyed_into_file()
  user.moves(50, 70)
  user.keys([:home])
  user.types("s")
  user.moves(53, 71)
  user.types("h")
  expect user.sees() == "File > Share"
}

test "a Space is still part of a search after the pointer has moved within its row" {
  var user = among_saves(y: 60)
  user.keys([:home])
  user.types("save")
  user.moves(40, 60)
  expect user.send(:key(:char(' '))) == :handled and user.sees() == "File > Save As"
}

test "a row that's scrolled out of its panel can't be reached" {
  var user = keyed_into_file()
  rows = List.filled_by(7, i => Rect { x: 0, y: 20 * i - 20, width: 100, height: 20 })
  user.menus.set_layout(
    user.menus.panels()[1].id,
    Rect { x: 0, y: 20, width: 100, height: 40 },
    rows,
  )
  _ = user.menus.handle(:move(Point { x: 50, y: 25 }), 1s)
  expect user.sees() == "File > Save"
  _ = user.menus.handle(:move(Point { x: 50, y: 110 }), 2s)
  expect user.sees() == "File > _"
}

test "a layout needs a rectangle for each row, and doesn't outlast its panel" {
  var user = keyed_into_file()
  file = user.menus.panels()[1].id
  bounds = Rect { x: 0, y: 20, width: 100, height: 140 }
  expect user.menus.set_layout(file, bounds, [bounds]) fails WrongRowCount { expected: 7, given: 1 }

  user.keys([:escape])
  user.menus.set_layout(file, bounds, List.filled(7, bounds))
  _ = user.menus.handle(:key(:up), 1s)
  _ = user.menus.handle(:move(Point { x: 50, y: 70 }), 2s)
  expect user.sees() == "File > Quit"
}
