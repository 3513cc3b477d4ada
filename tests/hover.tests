// What pointing at a row highlights and opens.
import menus { Point }
import ./helpers { User, keyed_into_file }

test "the pointer does nothing to a bar that isn't active" {
  var user = User.new()
  expect user.send(:move(Point { x: 10, y: 10 })) == :ignored
  expect user.sees() == "_"
}

test "pointing at a row highlights it, and opens its submenu" {
  var user = keyed_into_file()
  user.moves(50, 70)
  expect user.sees() == "File > Save"
  user.moves(50, 50)
  expect user.sees() == "File > Recent > _"
  user.moves(150, 70)
  expect user.sees() == "File > Recent > Older > _"
  user.moves(70, 10)
  expect user.sees() == "Edit > _"
}

test "a disabled row or a separator takes no highlight" {
  var user = keyed_into_file()
  user.moves(50, 50)
  user.moves(50, each(90, 110))
  expect user.sees() == "File > _"
  user.moves(130, 10)
  expect user.sees() == "File > _"
}

test "leaving the panels keeps them open" {
  var user = keyed_into_file()
  user.moves(50, 50)
  user.moves(150, 50)
  user.moves(each(50, 300), 50)
  expect user.sees() == "File > Recent > _"
}

test "a title keeps its highlight when the pointer leaves it" {
  var user = User.new()
  user.keys([:menu])
  user.moves(200, 10)
  user.moves(200, 100)
  expect user.sees() == "Help"
}

test "a pointer that's still, or is elsewhere, doesn't undo what a key did" {
  var user = keyed_into_file()
  user.moves(50, 70)
  user.keys([:end])
  user.moves(50, 70)
  expect user.sees() == "File > Quit"
  user.moves(300, 300)
  user.moves(310, 300)
  expect user.sees() == "File > Quit"
}

test "a move to where the pointer already is doesn't undo a key, even if it's no nudge" {
  var user = keyed_into_file()
  user.moves(50, 30)
  user.keys([:end])

  // An ignored release takes the pointer away from where it was at the key, and highlights nothing.
  expect user.releases(50, 70) == :ignored
  user.moves(50, 70)
  expect user.sees() == "File > Quit"
}

test "a pointer that has been still since before the program closed the menus doesn't undo a key" {
  var user = keyed_into_file()
  user.moves(50, 70)
  user.menus.close()
  user.keys([:menu, :down])
  user.moves(50, 70)
  expect user.send(:key(:enter)) == :chosen("new")
}
