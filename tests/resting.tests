// What does and doesn't end the wait for a row that the pointer has stopped on.
import menus { Event, Item, Key, Point, Rect }
import ./helpers { User, on_recent }

// Recent's submenu is open, and the pointer has stopped on Save on its way there.
fn stopped_on_save() -> User {
  var user = on_recent()
  user.moves(50, 70)
  expect user.sees() == "File > Recent > _" and user.menus.deadline() == user.now + 300ms
  user
}

test "an event that does nothing else leaves the row to take over on time" {
  at = Point { x: 50, y: 70 }
  event: Event = each(:release(at), :key(:char('z')), :key(:char('\u{301}')), :move(at), :tick)
  var user = stopped_on_save()
  deadline = user.menus.deadline()
  expect user.send(event) == if event is :release(_) | :tick { :ignored } else { :handled }
  expect user.sees() == "File > Recent > _" and user.menus.deadline() == deadline
  user.wait(290ms)
  expect user.sees() == "File > Save"
}

test "so does a key that has no row to act on" {
  var user = User.new([Item.submenu("a", "A", [Item.separator()]), Item.command("b", "B")])
  _ = user.clicks(50, 5)
  user.moves(70, 15)
  user.keys([each(Key.enter, Key.char(' '), Key.down, Key.up, Key.home, Key.end)])
  expect user.sees() == "A > _"
  user.wait(290ms)
  expect user.sees() == "B"
}

test "and the release of a click that a panel has covered" {
  var user = User.new()
  _ = user.clicks(30, 10)
  _ = user.presses(20, 59)
  cover = Rect { x: 0, y: 40, width: 100, height: 20 }
  user.menus.set_layout(user.menus.panels()[2].id, cover, List.filled(5, cover))
  _ = user.menus.handle(:move(Point { x: 20, y: 60 }), user.now)
  expect user.releases(20, 60) == :handled and user.sees() == "File > Recent > _"
  user.wait(290ms)
  expect user.sees() == "File > Save"
}

test "if an ignored release is somewhere else, the row there is the one that takes over" {
  var user = stopped_on_save()
  expect user.releases(50, 150) == :ignored
  user.wait(290ms)
  expect user.sees() == "File > Quit"
}

test "a key that moves a highlight, or opens or closes a panel, ends the wait" {
  (key, seen) = each(
    (Key.up, "File > New"),
    (Key.char('q'), "File > Quit"),
    (Key.char('r'), "File > Recent"),
    (Key.enter, "File > Recent > Notes"),
    (Key.escape, "File > Recent"),
    (Key.menu, "_"),
  )

  var user = stopped_on_save()
  user.keys([key])
  expect user.menus.deadline() is none and user.sees() == seen
}

test "so does a key that changes a mark and leaves the menu open" {
  var user = User.new([Item.submenu("a", "A", [Item.checkbox("c", "C")]), Item.command("b", "B")])
  _ = user.clicks(50, 5)
  user.keys([:down])
  user.moves(70, 15)
  expect user.menus.deadline() is not none
  expect user.send(:key(:char(' '))) == :chosen("c")
  expect user.menus.deadline() is none and user.sees() == "A > C"
}

test "a press gives the row the highlight at once, and ends the wait" {
  var user = stopped_on_save()
  expect user.presses(50, 70) == :handled
  expect user.menus.deadline() is none and user.sees() == "File > Save"
}

test "so does the release of a drag" {
  var user = User.new()
  _ = user.presses(30, 10)
  user.moves(20, 50)
  user.moves(95, 125)
  expect user.sees() == "File > Recent > _"
  expect user.releases(95, 125) == :handled
  expect user.menus.deadline() is none and user.sees() == "File > Share > _"
}
