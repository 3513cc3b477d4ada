// Items that have shortcuts.
import menus { Item }
import ./editing { commands, radio, submenu }
import ./helpers { Look, User }

fn command(id: Str, shortcut: Str) -> Item { Item.command(id, id).with_shortcut(shortcut) }

fn recent() -> Item {
  submenu("Recent", [command("a", "Ctrl+1"), command("b", "Ctrl+2")] + commands("c"))
}

fn file_with(take middle: Item) -> List<Item> {
  [command("New", "Ctrl+N"), middle] + commands("Quit")
}

fn titles() -> List<Item> {
  [
    submenu("File", file_with(recent())),
    submenu("View", [
      Item.checkbox("Ruler", "Ruler").with_shortcut("Ctrl+R"),
      radio("One", true).with_shortcut("F1"),
      radio("Two").with_shortcut("F2"),
    ]),
  ]
}

// File's panel is at (0, 24), and Recent's is at (200, 48).
fn start() -> User {
  User.new(titles(), Look { width: 200, height: 24, margin: 0 })
}

// The shortcuts of the deepest panel.
fn shortcuts(user: User) -> List<Text> {
  panels = user.menus.panels()
  panels[panels.size - 1].rows.map(row => row.shortcut)
}

test "each row gives its shortcut, or none" {
  var user = start()
  user.keys([:menu, :down])
  expect shortcuts(user) == ["Ctrl+N", "", ""]
  user.keys([:right])
  expect shortcuts(user) == ["Ctrl+R", "F1", "F2"]
}

test "a kept row shows the shortcut of its new list, and keeps its highlight and layout" {
  var user = start()
  user.keys([:menu, :down, :down, :right, :down])
  user.menus.set_items("Recent", [command("a", "Ctrl+2"), command("b", ""), command("c", "F3")])
  user.menus.set_label("c", "Chart")
  expect shortcuts(user) == ["Ctrl+2", "", "F3"] and user.sees() == "File > Recent > b"
  expect user.clicks(300, 108) == :chosen("c")
}
