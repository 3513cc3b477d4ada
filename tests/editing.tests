// The menus that the tests of changes share, and a program that redraws after each change.
import menus { Item, Key, Options }
import ./helpers { Look, User, draw }

// Each word is a command's id and its label.
pub fn commands(ids: Str) -> List<Item> { ids.words().map(id => Item.command(id, id)) }

pub fn submenu(id: Str, take items: List<Item>) -> Item { Item.submenu(id, id, items) }

pub fn radio(id: Str, is_checked: Bool = false) -> Item { Item.radio(id, id, "group", is_checked) }

pub fn recent() -> Item { submenu("Recent", commands("a b c")) }

pub fn file_items() -> List<Item> { commands("New") + [recent()] + commands("Quit") }

pub fn view_items() -> List<Item> {
  [Item.checkbox("Ruler", "Ruler"), radio("One", true), radio("Two")]
}

pub fn titles() -> List<Item> {
  [submenu("File", file_items()), submenu("View", view_items())]
}

// File's panel is at (0, 24), and Recent's is at (200 - overlap, 48).
pub fn start(overlap: Int = 0, options: Options = Options {}) -> User {
  User.new(titles(), Look { width: 200, height: 24, margin: 0, overlap }, options)
}

pub fn keyed_to_b() -> User {
  var user = start()
  user.keys([:menu, :down, :down, :right, :down])
  expect user.sees() == "File > Recent > b"
  user
}

// The pointer is on Quit, and points at Recent's submenu.
pub fn crossing_quit() -> User {
  var user = start()
  _ = user.clicks(30, 10)
  user.moves(100, 60)
  user.moves(150, 75)
  expect user.sees() == "File > Recent > _" and user.menus.deadline() == user.now + 300ms
  user
}

pub fn replace_items(edit user: User, id: Str, take items: List<Item>) {
  user.menus.set_items(id, items)
  draw(edit user.menus, user.look)
}

pub fn replace_bar(edit user: User, take bar: List<Item>) {
  user.menus.set_bar(bar)
  draw(edit user.menus, user.look)
}

pub fn relabel(edit user: User, id: Str, label: Str) {
  user.menus.set_label(id, label)
  draw(edit user.menus, user.look)
}

pub fn disable(edit user: User, id: Str) {
  user.menus.set_enabled(id, false)
  draw(edit user.menus, user.look)
}

// The labels of the deepest panel.
pub fn labels(user: User) -> Text {
  panels = user.menus.panels()
  panels[panels.size - 1].rows.map(row => row.label).join(" ")
}

pub fn expect_idle_release(edit user: User, x: Int, y: Int) {
  before = user.menus.panels()
  expect user.releases(x, y) == :handled
  expect user.menus.panels() == before and user.menus.is_active()
}
