import menus { Item, Key }
import ./helpers { User }

fn seen_after(keys: [Key]) -> Text {
  var user = User.new()
  user.keys([:menu])
  user.keys(keys)
  user.sees()
}

test "keys belong to the program until the menu key is pressed" {
  var user = User.new()
  expect user.send(:key(each(Key.down, Key.right, Key.enter, Key.escape))) == :ignored
  expect user.sees() == "_" and not user.menus.is_active()
}

test "the menu key enters the bar, and leaves from any depth" {
  expect seen_after([]) == "File"
  expect seen_after([:down, :down, :right, :menu]) == "_"
}

test "up and down skip separators and disabled rows, and go around" {
  expect seen_after([:down]) == "File > New"
  expect seen_after([:up]) == "File > Quit"
  expect seen_after([:down, :down, :down, :down]) == "File > Share"
  expect seen_after([:up, :up, :up]) == "File > Save"
  expect seen_after([:down, :up]) == "File > Quit"
  expect seen_after([:up, :down]) == "File > New"
}

test "home and end go to the first and last enabled rows" {
  expect seen_after([:down, :end]) == "File > Quit"
  expect seen_after([:right, :up, :home]) == "Edit > Cut"
  expect seen_after([:end]) == "Help"
  expect seen_after([:up, :up, :home]) == "File > New"
}

test "left and right move along the bar, and keep a drop-down open" {
  expect seen_after([:right, :right]) == "Help"
  expect seen_after([:left]) == "Help"
  expect seen_after([:down, :right]) == "Edit > Cut"
  expect seen_after([:down, :right, :left]) == "File > New"
  expect seen_after([:down, :down, :right, :right]) == "Edit > Cut"
}

test "left and right open no drop-down if none was open, and stop on a command in the bar" {
  expect seen_after([:right]) == "Edit"
  expect seen_after([:down, :right, :right]) == "Help"
}

test "right and enter go into a submenu, and left and escape come back one level" {
  into = each(Key.right, Key.enter)
  expect seen_after([:down, :down, into, :down, into]) == "File > Recent > Older > Draft"
  expect seen_after([:down, :down, into, :down, into, each(Key.left, Key.escape)])
    == "File > Recent > Older"
  expect seen_after([:down, :down, into, each(Key.left, Key.escape)]) == "File > Recent"
  expect seen_after([:down, :escape]) == "File"
  expect seen_after([:down, :escape, :escape]) == "_"
}

test "enter chooses a command and closes the menus" {
  var user = User.new()
  user.keys([:menu, :down, :down, :right])
  expect user.send(:key(:enter)) == :chosen("notes")
  expect user.sees() == "_"
  user.keys([:menu, :end])
  expect user.send(:key(:enter)) == :chosen("help")
}

test "a command that's disabled while it's highlighted doesn't fire" {
  var user = User.new()
  user.keys([:menu, :down])
  user.menus.set_enabled("new", false)
  user.keys([:enter])
  expect user.sees() == "File > _" and not user.menus.is_enabled("new")
  user.menus.set_enabled("new", true)
  user.keys([:down])
  expect user.send(:key(:enter)) == :chosen("new")
}

test "an unknown id is refused, and a separator has none" {
  var user = User.new()
  expect user.menus.set_enabled("nope", false) fails :unknown("nope")
  expect user.menus.is_enabled("") fails :unknown("")
}

test "an empty bar can't be entered, and an empty submenu doesn't trap the keys" {
  var nobody = User.new([])
  expect nobody.send(:key(:menu)) == :ignored

  var user =
    User.new([Item.submenu("a", "A", [Item.submenu("b", "B", []), Item.command("c", "C")])])
  user.keys([:menu, :down, :enter, :enter])
  expect user.sees() == "A > B > _"
  user.keys([each(Key.left, Key.escape), :down])
  expect user.sees() == "A > C"
}
