// Which panel the keys act on, when a nested submenu has no highlight.
import menus { Item, Key }
import ./helpers { User, commands, keyed_into_file, keyed_to_b, submenu }

// The highlight was on b, which has been removed or disabled.
fn lose_b(edit user: User) {
  if each(true, false) { user.replace_items("Recent", commands("a c")) } else { user.disable("b") }

  expect user.sees() == "File > Recent > _"
}

fn pointing_at_recent() -> User {
  var user = User.with_small_bar()
  _ = user.clicks(30, 10)
  user.moves(100, 60)
  user
}

test "a submenu that loses its highlight keeps the keys" {
  (key, seen) = each(
    (Key.down, "File > Recent > a"),
    (Key.home, "File > Recent > a"),
    (Key.up, "File > Recent > c"),
    (Key.end, "File > Recent > c"),
    (Key.char('c'), "File > Recent > c"),
    (Key.char('q'), "File > Recent > _"),
    (Key.char(' '), "File > Recent > _"),
    (Key.enter, "File > Recent > _"),
    (Key.left, "File > Recent"),
    (Key.escape, "File > Recent"),
    (Key.right, "View > Ruler"),
  )

  var user = keyed_to_b()
  lose_b(edit user)
  user.keys([key])
  expect user.sees() == seen
}

test "Enter chooses in a submenu that kept the keys, once a row is highlighted" {
  (key, id) = each((Key.down, "a"), (Key.up, "c"))
  var user = keyed_to_b()
  lose_b(edit user)
  user.keys([:enter, key])
  expect user.send(:key(:enter)) == :chosen(id)
}

test "a submenu keeps the keys when the row that it lost is enabled again" {
  var user = keyed_to_b()
  user.disable("b")
  user.menus.set_enabled("b", true)
  expect user.sees() == "File > Recent > _"
  user.keys([:enter])
  expect user.sees() == "File > Recent > _"
  user.types("b")
  expect user.send(:key(:enter)) == :chosen("b")
}

test "a submenu keeps the keys if the highlight that it lost was the pointer's, or had a panel open" {
  var user = pointing_at_recent()
  if each(true, false) {
    user.replace_items("Recent", commands("a") + [submenu("b", commands("d"))])
  }

  user.moves(300, 84)
  lose_b(edit user)
  user.keys([:down])
  expect user.sees() == "File > Recent > a"
}

test "a submenu that a key entered keeps the keys, though it has no enabled row" {
  var user = User.with_small_bar()
  if each(true, false) { user.keys([:menu, :down, :down]) } else { user = pointing_at_recent() }
  user.replace_items("Recent", [Item.command("Loading", "Loading").disabled()])
  user.keys([each(Key.right, Key.enter, Key.char(' ')), :down])
  expect user.sees() == "File > Recent > _"
  user.replace_items("Recent", commands("a b c"))
  user.keys([:down])
  expect user.send(:key(:enter)) == :chosen("a")
}

test "a submenu that has only opened under the pointer doesn't take the keys when its items change" {
  var user = pointing_at_recent()
  lose_b(edit user)
  user.keys([:down])
  expect user.sees() == "File > Quit"
}

test "keys stay in the parent of a submenu that opened under the pointer" {
  var user = keyed_into_file()
  user.moves(50, 50)
  user.keys([:down])
  expect user.sees() == "File > Save"
  user.moves(53, 50)
  user.keys([:right])
  expect user.sees() == "File > Recent > Notes"
}

test "a press or a move on a row gives a submenu's keys back to its parent" {
  var user = pointing_at_recent()
  user.keys([:right, :down])
  lose_b(edit user)
  match each(0..3) {
    0 => _ = user.presses(100, 60)
    1 => user.moves(103, 60)
    else => user.moves(150, 75)
  }

  expect user.sees() == "File > Recent > _"
  user.keys([:down])
  expect user.sees() == "File > Quit"
}

test "a submenu keeps the keys through a nudge, a move outside the panels or a click on a margin" {
  var user = pointing_at_recent()
  user.look.margin = 4
  user.keys([:right, :down])
  lose_b(edit user)
  match each(0..3) {
    0 => user.moves(102, 60)
    1 => user.moves(100, 300)
    else => _ = user.clicks(100, 98)
  }

  user.keys([:down])
  expect user.sees() == "File > Recent > a"
}
