// Items that have shortcuts.
import menus { Item, Menus }
import ./helpers { User, commands, crossing_quit, radio, submenu }

fn command(id: Str, shortcut: Str) -> Item { Item.command(id, id).with_shortcut(shortcut) }

fn recent_with_shortcuts() -> Item {
  submenu("Recent", [command("a", "Ctrl+1"), command("b", "Ctrl+2")] + commands("c"))
}

fn file_around(take middle: Item) -> List<Item> {
  [command("New", "Ctrl+N"), middle] + commands("Quit")
}

// The small bar, with a shortcut on most of its items.
fn bar_with_shortcuts() -> List<Item> {
  [
    submenu("File", file_around(recent_with_shortcuts())),
    submenu("View", [
      Item.checkbox("Ruler", "Ruler").with_shortcut("Ctrl+R"),
      radio("One", true).with_shortcut("F1"),
      radio("Two").with_shortcut("F2"),
    ]),
  ]
}

// The shortcuts of the deepest panel.
fn shortcuts(user: User) -> List<Text> {
  panels = user.menus.panels()
  panels[panels.size - 1].rows.map(row => row.shortcut)
}

test "each row gives its shortcut, or none" {
  var user = User.with_small_bar(bar_with_shortcuts())
  user.keys([:menu, :down])
  expect shortcuts(user) == ["Ctrl+N", "", ""]
  user.keys([:right])
  expect shortcuts(user) == ["Ctrl+R", "F1", "F2"]
}

test "a kept row shows the shortcut of its new list, and keeps its highlight and layout" {
  var user = User.with_small_bar(bar_with_shortcuts())
  user.keys([:menu, :down, :down, :right, :down])
  user.menus.set_items("Recent", [command("a", "Ctrl+2"), command("b", ""), command("c", "F3")])
  user.menus.set_label("c", "Chart")
  expect shortcuts(user) == ["Ctrl+2", "", "F3"] and user.sees() == "File > Recent > b"
  expect user.clicks(300, 108) == :chosen("c")
}

test "new menus can't give two items one shortcut, even if one is disabled or far from the other" {
  second =
    each(command("b", "F1"), command("b", "F1").disabled(), submenu("s", [command("b", "F1")]))
  expect Menus.new([command("a", "F1"), second]) fails :duplicate_shortcut("F1")
}

test "new menus can't give a shortcut to a submenu or a separator" {
  item = each(submenu("s", []), Item.separator())
  expect Menus.new([submenu("File", [item.with_shortcut("F1")])]) fails :misplaced_shortcut("F1")
}

test "any number of items may have no shortcut, and two that differ at all aren't shared" {
  menus = Menus.new([
    command("a", ""),
    command("b", ""),
    submenu("s", []).with_shortcut(""),
    command("c", "Ctrl+N"),
    command("d", "ctrl+n"),
    command("e", " "),
  ])

  expect menus.panels()[0].rows.map(row => row.shortcut) == ["", "", "", "Ctrl+N", "ctrl+n", " "]
}

test "a list is refused if it takes a shortcut from elsewhere in the tree, or puts one on a submenu" {
  var user = User.with_small_bar(bar_with_shortcuts())
  before = copy user.menus
  expect user.menus.set_items("Recent", [command("d", "Ctrl+N")]) fails :duplicate_shortcut(
    "Ctrl+N"
  )
  expect user.menus.set_items("View", [command("d", "Ctrl+1")]) fails :duplicate_shortcut("Ctrl+1")
  expect user.menus.set_bar(bar_with_shortcuts() + [command("d", "F2")]) fails :duplicate_shortcut(
    "F2"
  )

  misplaced = file_around(recent_with_shortcuts().with_shortcut("Ctrl+O"))
  expect user.menus.set_items("File", misplaced) fails :misplaced_shortcut("Ctrl+O")
  expect user.menus == before
  expect user.send(:shortcut("Ctrl+N")) == :chosen("New")
  expect user.send(:shortcut("Ctrl+1")) == :chosen("a")
  expect user.send(:shortcut("Ctrl+O")) == :ignored
}

test "a list may take any shortcut of the part that it replaces, and frees those that it doesn't" {
  var user = User.with_small_bar(bar_with_shortcuts())
  user.menus.set_items("File", [command("d", "Ctrl+1")])
  user.menus.set_items("View", [command("e", "Ctrl+N"), command("f", "Ctrl+2")])
  expect user.menus.set_items("View", [command("e", "Ctrl+1")]) fails :duplicate_shortcut("Ctrl+1")
}

test "a shortcut chooses its item at any depth, and the menus stay closed" {
  var user = User.with_small_bar(bar_with_shortcuts())
  expect user.send(:shortcut("Ctrl+N")) == :chosen("New") and user.sees() == "_"
  expect user.send(:shortcut("Ctrl+2")) == :chosen("b") and user.sees() == "_"
  expect user.send(:shortcut(each("Ctrl+Q", "ctrl+n", "", "New"))) == :ignored
}

test "a shortcut changes marks as Enter does" {
  var user = User.with_small_bar(bar_with_shortcuts())
  expect user.send(:shortcut("Ctrl+R")) == :chosen("Ruler") and user.menus.is_checked("Ruler")
  expect user.send(:shortcut("Ctrl+R")) == :chosen("Ruler") and not user.menus.is_checked("Ruler")
  for _ in 0..2 {
    expect user.send(:shortcut("F2")) == :chosen("Two")
    expect user.menus.is_checked("Two") and not user.menus.is_checked("One")
  }
}

test "in the menus, a shortcut that chooses nothing is handled, and one that chooses closes them" {
  var user = User.with_small_bar(bar_with_shortcuts())
  user.keys([:menu])
  expect user.send(:shortcut("")) == :handled and user.sees() == "File"
  user.keys([:down])
  expect user.send(:shortcut("Ctrl+Q")) == :handled and user.sees() == "File > New"
  expect user.send(:shortcut("Ctrl+R")) == :chosen("Ruler") and user.sees() == "_"
}

test "a shortcut only ends the wait if it chooses" {
  var user = crossing_quit(bar_with_shortcuts())
  deadline = user.menus.deadline()
  expect user.send(:shortcut("Ctrl+Q")) == :handled
  expect user.sees() == "File > Recent > _" and user.menus.deadline() == deadline

  var resting = copy user
  resting.wait(290ms)
  expect resting.sees() == "File > Quit"

  expect user.send(:shortcut("Ctrl+1")) == :chosen("a")
  expect user.sees() == "_" and user.menus.deadline() is none
}

test "a rest that no tick reported takes effect before the shortcut does" {
  var user = crossing_quit(bar_with_shortcuts())
  user.now += 300ms
  expect user.send(:shortcut("Ctrl+Q")) == :handled and user.sees() == "File > Quit"
}

test "a shortcut that chooses nothing ends a search" {
  var user = User.with_small_bar(bar_with_shortcuts())
  user.keys([:menu, :down])
  user.types("q")
  expect user.send(:shortcut("Ctrl+Q")) == :handled
  expect user.send(:key(:char(' '))) == :chosen("Quit")
}

test "the release of a drag chooses nothing once a shortcut has chosen" {
  var user = User.with_small_bar(bar_with_shortcuts())
  _ = user.presses(30, 10)
  user.moves(100, 36)
  expect user.sees() == "File > New"

  var unmoved = copy user
  expect unmoved.send(:shortcut("Ctrl+Q")) == :handled
  expect unmoved.releases(100, 36) == :chosen("New")

  expect user.send(:shortcut("Ctrl+R")) == :chosen("Ruler")
  expect user.releases(100, 36) == :handled and user.sees() == "_"
}

test "a shortcut doesn't choose a disabled item, or one inside a disabled submenu or title" {
  id = each("a", "Recent", "File")
  var user = User.with_small_bar(bar_with_shortcuts())
  user.menus.set_enabled(id, false)
  expect user.send(:shortcut("Ctrl+1")) == :ignored
  user.keys([:menu])
  expect user.send(:shortcut("Ctrl+1")) == :handled and user.menus.is_active()
  user.menus.set_enabled(id, true)
  expect user.send(:shortcut("Ctrl+1")) == :chosen("a")
}

test "a shortcut doesn't change the mark of an item inside a disabled submenu" {
  var user = User.with_small_bar(bar_with_shortcuts())
  user.menus.set_enabled("View", false)
  expect user.send(:shortcut(each("Ctrl+R", "F2"))) == :ignored
  expect user.menus.is_checked("One") and not user.menus.is_checked("Ruler")
}

test "a shortcut follows the item that has it through new lists and labels" {
  var user = User.with_small_bar(bar_with_shortcuts())
  user.replace_items("Recent", [command("a", "Ctrl+2"), command("b", "Ctrl+1")] + commands("c"))
  expect user.send(:shortcut("Ctrl+1")) == :chosen("b")
  user.relabel("b", "Budget")
  expect user.send(:shortcut("Ctrl+1")) == :chosen("b")

  user.replace_items("Recent", commands("a"))
  expect user.send(:shortcut("Ctrl+1")) == :ignored and user.send(:shortcut("Ctrl+2")) == :ignored
  user.replace_items("View", [command("Zoom", "Ctrl+1")])
  expect user.send(:shortcut("Ctrl+1")) == :chosen("Zoom")
}

test "a new bar may move a shortcut to a title, and an item into a disabled submenu" {
  var user = User.with_small_bar(bar_with_shortcuts())
  old_menu = submenu("Old", [command("New", "Ctrl+N")]).disabled()
  user.replace_bar([old_menu, command("Help", "F1")])
  expect user.send(:shortcut("F1")) == :chosen("Help")
  expect user.send(:shortcut(each("Ctrl+N", "F2"))) == :ignored
}
