// Items that have shortcuts.
import menus { Item, Menus }
import ./editing { commands, radio, submenu }
import ./helpers { Look, User }

fn command(id: Str, shortcut: Str) -> Item { Item.command(id, id).with_shortcut(shortcut) }

fn recent() -> Item {
  submenu("Recent", [command("a", "Ctrl+1"), command("b", "Ctrl+2")] + commands("c"))
}

fn file_with(take middle: Item) -> List<Item> {
  [command("New", "Ctrl+N"), middle] + commands("Quit")
}

fn titles() -> List<Item> {
  [
    submenu("File", file_with(recent())),
    submenu("View", [
      Item.checkbox("Ruler", "Ruler").with_shortcut("Ctrl+R"),
      radio("One", true).with_shortcut("F1"),
      radio("Two").with_shortcut("F2"),
    ]),
  ]
}

// File's panel is at (0, 24), and Recent's is at (200, 48).
fn start() -> User {
  User.new(titles(), Look { width: 200, height: 24, margin: 0 })
}

// The shortcuts of the deepest panel.
fn shortcuts(user: User) -> List<Text> {
  panels = user.menus.panels()
  panels[panels.size - 1].rows.map(row => row.shortcut)
}

test "each row gives its shortcut, or none" {
  var user = start()
  user.keys([:menu, :down])
  expect shortcuts(user) == ["Ctrl+N", "", ""]
  user.keys([:right])
  expect shortcuts(user) == ["Ctrl+R", "F1", "F2"]
}

test "a kept row shows the shortcut of its new list, and keeps its highlight and layout" {
  var user = start()
  user.keys([:menu, :down, :down, :right, :down])
  user.menus.set_items("Recent", [command("a", "Ctrl+2"), command("b", ""), command("c", "F3")])
  user.menus.set_label("c", "Chart")
  expect shortcuts(user) == ["Ctrl+2", "", "F3"] and user.sees() == "File > Recent > b"
  expect user.clicks(300, 108) == :chosen("c")
}

test "new menus can't give two items one shortcut, even if one is disabled or far from the other" {
  second =
    each(command("b", "F1"), command("b", "F1").disabled(), submenu("s", [command("b", "F1")]))
  expect Menus.new([command("a", "F1"), second]) fails :duplicate_shortcut("F1")
}

test "nor can they give one to a submenu or a separator" {
  item = each(submenu("s", []), Item.separator())
  expect Menus.new([submenu("File", [item.with_shortcut("F1")])]) fails :misplaced_shortcut("F1")
}

test "any number of items may have none, and shortcuts that differ at all aren't shared" {
  menus = Menus.new([
    command("a", ""),
    command("b", ""),
    submenu("s", []).with_shortcut(""),
    command("c", "Ctrl+N"),
    command("d", "ctrl+n"),
    command("e", " "),
  ])

  expect menus.panels()[0].rows.map(row => row.shortcut) == ["", "", "", "Ctrl+N", "ctrl+n", " "]
}

test "a list is refused if it takes a shortcut from elsewhere in the tree, or puts one on a submenu" {
  var user = start()
  before = copy user.menus
  expect user.menus.set_items("Recent", [command("d", "Ctrl+N")]) fails :duplicate_shortcut(
    "Ctrl+N"
  )
  expect user.menus.set_items("View", [command("d", "Ctrl+1")]) fails :duplicate_shortcut("Ctrl+1")
  expect user.menus.set_bar(titles() + [command("d", "F2")]) fails :duplicate_shortcut("F2")

  misplaced = file_with(recent().with_shortcut("Ctrl+O"))
  expect user.menus.set_items("File", misplaced) fails :misplaced_shortcut("Ctrl+O")
  expect user.menus == before
}

test "a list may take any shortcut of the part that it replaces, and frees those that it doesn't" {
  var user = start()
  user.menus.set_items("File", [command("d", "Ctrl+1")])
  user.menus.set_items("View", [command("e", "Ctrl+N"), command("f", "Ctrl+2")])
  expect user.menus.set_items("View", [command("e", "Ctrl+1")]) fails :duplicate_shortcut("Ctrl+1")
}
