// Going back to a row whose submenu is open, while further panels are open beyond that.
import menus { Item }
import ./helpers { Look, User }

// File's panel is at (0, 24), Recent's at (200, 48) and Older's at (400, 72).
fn in_file_menu() -> User {
  older = Item.submenu("older", "Older", [Item.command("b", "b.txt"), Item.command("c", "c.txt")])
  file = Item.submenu("file", "File", [
    Item.command("new", "New"),
    Item.submenu("recent", "Recent", [Item.command("a", "a.txt"), older]),
    Item.command("quit", "Quit"),
  ])

  var user = User.new([file], Look { width: 200, height: 24, margin: 0 })
  _ = user.clicks(30, 10)
  user
}

fn in_older_menu() -> User {
  var user = in_file_menu()
  for (x, y) in [(100, 60), (300, 84), (500, 84)] { user.moves(x, y) }
  expect user.sees() == "File > Recent > Older > b.txt"
  user
}

// The pointer has come onto Recent from outside the panels, and points at its submenu.
fn crossing_recent() -> User {
  var user = in_older_menu()
  user.moves(100, 120)
  user.moves(190, 66)
  expect user.sees() == "File > Recent > Older > _" and user.menus.deadline() == user.now + 300ms
  user
}

test "going back to a row closes the panels beyond its own submenu at once" {
  var user = in_older_menu()
  user.moves(100, 60)
  expect user.sees() == "File > Recent > _" and user.menus.deadline() is none
  user.keys([:enter])
  expect user.sees() == "File > Recent > a.txt"
}

test "so does going back to a title" {
  var user = in_older_menu()
  user.moves(30, 10)
  expect user.sees() == "File > _" and user.menus.deadline() is none
}

test "a row that's crossed on the way to a submenu takes over after a rest" {
  var user = crossing_recent()
  user.wait(299ms)
  expect user.sees() == "File > Recent > Older > _"
  user.wait(1ms)
  expect user.sees() == "File > Recent > _" and user.menus.deadline() is none
}

test "moving within a row leaves open what keys opened while the pointer was on it" {
  var user = in_file_menu()
  user.keys([:down, :down, :right])
  user.moves(31, 10)
  expect user.menus.deadline() is none
  expect user.menus.handle(:tick, user.now + 1s) == :ignored
  expect user.sees() == "File > Recent > a.txt"
}
