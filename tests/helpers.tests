// What the tests share: two menu bars, a user to work them, and some places to start from. These
// tests see only what the package's callers do.
import menus { Event, Item, Key, Menus, Options, Outcome, Panel, Point, Rect, Row }

pub fn large_bar() -> List<Item> {
  [
    Item.submenu("file", "File", [
      Item.command("new", "New"),
      Item.submenu("recent", "Recent", [
        Item.command("notes", "Notes"),
        Item.submenu("older", "Older", [Item.command("draft", "Draft")]),
        Item.command("plan", "Plan"),
        Item.command("report", "Report"),
        Item.command("taxes", "Taxes"),
      ]),
      Item.command("save", "Save"),
      Item.command("save_all", "Save All").disabled(),
      Item.separator(),
      Item.submenu("share", "Share", [Item.command("mail", "Mail")]),
      Item.command("quit", "Quit"),
    ]),
    Item.submenu("edit", "Edit", [
      Item.command("undo", "Undo").disabled(),
      Item.command("cut", "Cut"),
    ]),
    Item.submenu("tools", "Tools", [Item.command("count", "Count")]).disabled(),
    Item.command("help", "Help"),
  ]
}

pub fn small_bar() -> List<Item> {
  [submenu("File", file_items()), submenu("View", view_items())]
}

pub fn file_items() -> List<Item> { commands("New") + [recent()] + commands("Quit") }

pub fn recent() -> Item { submenu("Recent", commands("a b c")) }

pub fn view_items() -> List<Item> {
  [Item.checkbox("Ruler", "Ruler"), radio("One", true), radio("Two")]
}

// Each word is a command's id and its label.
pub fn commands(ids: Str) -> List<Item> { ids.words().map(id => Item.command(id, id)) }

pub fn submenu(id: Str, take items: List<Item>) -> Item { Item.submenu(id, id, items) }

pub fn radio(id: Str, is_checked: Bool = false) -> Item { Item.radio(id, id, "group", is_checked) }

// The size of a row, the margin below a panel's last one, and how much of its parent a nested
// submenu covers.
pub data Look { width: Int = 100, height: Int = 20, margin: Int = 4, overlap: Int = 0 }

// The bar is 400 wide, with a title every 60, and a submenu opens on the right of its row, level
// with it. So with the usual look, the large bar's File menu has New at y = 20, Recent at 40, Save
// at 60, Save All at 80, the separator at 100, Share at 120 and Quit at 140.
fn lay_out(menus: Menus, look: Look) -> List<Drawn> {
  Look { width, height, margin, overlap } = look
  var drawn = List<Drawn>(), x = 0, y = height
  for depth, panel in menus.panels() {
    count = panel.rows.size
    if depth == 0 {
      rows = List.filled_by(count, i => Rect { x: 60 * i, y: 0, width: 60, height })
      drawn.push(Drawn { panel, bounds: Rect { x: 0, y: 0, width: 400, height }, rows })
      x = 60 * (panel.highlight else break)
    } else {
      bounds = Rect { x, y, width, height: height * count + margin }
      rows = List.filled_by(count, i => Rect { x, y: y + height * i, width, height })
      drawn.push(Drawn { panel, bounds, rows })
      x += width - overlap
      y += height * (panel.highlight else break)
    }
  }

  drawn
}

data Drawn { panel: Panel, bounds: Rect, rows: List<Rect> }

pub fn draw(edit menus: Menus, look: Look = Look {}) {
  for drawn in lay_out(menus, look) { menus.set_layout(drawn.panel.id, drawn.bounds, drawn.rows) }
}

pub data User { menus: Menus, look: Look = Look {}, now: Duration = 0s }

pub fn User.new(
  take bar: List<Item> = large_bar(),
  look: Look = Look {},
  options: Options = Options {},
) -> User {
  var user = User { menus: Menus.new(bar, options), look }
  draw(edit user.menus, look)
  user
}

// Its rows are 200 by 24. So File's panel is at (0, 24), and Recent's is at (200 - overlap, 48).
pub fn User.with_small_bar(
  take bar: List<Item> = small_bar(),
  overlap: Int = 0,
  options: Options = Options {},
) -> User {
  User.new(bar, Look { width: 200, height: 24, margin: 0, overlap }, options)
}

// Each event comes 10 ms after the last, and is followed by a redraw.
pub fn User.send(edit self, event: Event) -> Outcome {
  @now += 10ms
  outcome = @menus.handle(event, @now)
  draw(edit @menus, @look)
  outcome
}

pub fn User.wait(edit self, time: Duration) {
  @now += time
  if @menus.deadline() is some(deadline) and deadline <= @now {
    expect @menus.handle(:tick, deadline) == :handled
    draw(edit @menus, @look)
  }
}

pub fn User.types(edit self, text: Str) { @keys(text.char_list().map(typed => Key.char(typed))) }

// Presses keys that shouldn't choose anything.
pub fn User.keys(edit self, keys: [Key]) {
  for key in keys { expect @send(:key(key)) == :handled }
}

pub fn User.moves(edit self, x: Int, y: Int) { _ = @send(:move(Point { x, y })) }

pub fn User.presses(edit self, x: Int, y: Int) -> Outcome { @send(:press(Point { x, y })) }

pub fn User.releases(edit self, x: Int, y: Int) -> Outcome { @send(:release(Point { x, y })) }

pub fn User.clicks(edit self, x: Int, y: Int) -> Outcome {
  expect @presses(x, y) == :handled
  @releases(x, y)
}

pub fn User.expect_idle_release(edit self, x: Int, y: Int) {
  before = @menus.panels()
  expect @releases(x, y) == :handled
  expect @menus.panels() == before and @menus.is_active()
}

// This and the next three are followed by a redraw. To leave that out, call the menus themselves.
pub fn User.replace_items(edit self, id: Str, take items: List<Item>) {
  @menus.set_items(id, items)
  draw(edit @menus, @look)
}

pub fn User.replace_bar(edit self, take bar: List<Item>) {
  @menus.set_bar(bar)
  draw(edit @menus, @look)
}

pub fn User.relabel(edit self, id: Str, label: Str) {
  @menus.set_label(id, label)
  draw(edit @menus, @look)
}

pub fn User.disable(edit self, id: Str) {
  @menus.set_enabled(id, false)
  draw(edit @menus, @look)
}

// The highlighted label of each open panel, or _ if it has none.
pub fn User.sees(self) -> Text {
  labels: List<Text> = @menus.panels().map(panel => {
    if panel.highlight is some(row) { panel.rows[row].label } else { "_" }
  })

  labels.join(" > ")
}

// The row that's drawn on top at a point.
pub fn User.sees_at(self, at: Point) -> Row? {
  panels = lay_out(@menus, @look)
  drawn = try panels.last_where(other => other.bounds.contains(at))
  drawn.panel.rows[try drawn.rows.find_where(rect => rect.contains(at))]
}

// The labels of the deepest panel.
pub fn User.labels(self) -> Text {
  panels = @menus.panels()
  panels[panels.size - 1].rows.map(row => row.label).join(" ")
}

// Opens a drop-down of these labels, with the first highlighted.
pub fn list_of(labels: [Str]) -> User {
  var user = User.new([Item.submenu("m", "M", labels.map(label => Item.command(label, label)))])
  user.keys([:menu, :down])
  user
}

// Places to start from in the large bar.

pub fn keyed_into_file() -> User {
  var user = User.new()
  user.keys([:menu, :down])
  user
}

// The Recent row covers x from 0 to 99 and y from 40 to 59. Its submenu starts at x = 100, and
// reaches down to y = 143.
pub fn on_recent(x: Int = 20, y: Int = 50, options: Options = Options {}) -> User {
  var user = User.new(options: options)
  _ = user.clicks(30, 10)
  user.moves(x, y)
  expect user.sees() == "File > Recent > _"
  user
}

// An ignored release puts the pointer back on Recent, where a move would close Older's submenu.
pub fn on_recent_with_older_open() -> User {
  var user = on_recent()
  user.moves(150, 70)
  expect user.releases(20, 50) == :ignored and user.sees() == "File > Recent > Older > _"
  user
}

pub fn is_recent_open(user: User) -> Bool { user.sees().starts_with("File > Recent >") }

// Places to start from in the small bar.

pub fn keyed_to_b() -> User {
  var user = User.with_small_bar()
  user.keys([:menu, :down, :down, :right, :down])
  expect user.sees() == "File > Recent > b"
  user
}

// The pointer is on Quit, and points at Recent's submenu.
pub fn crossing_quit(take bar: List<Item> = small_bar()) -> User {
  var user = User.with_small_bar(bar)
  _ = user.clicks(30, 10)
  user.moves(100, 60)
  user.moves(150, 75)
  expect user.sees() == "File > Recent > _" and user.menus.deadline() == user.now + 300ms
  user
}

// File holds Quit, Save and Save As. It has been clicked, and the pointer is now at (30, y).
pub fn among_saves(y: Int, options: Options = Options {}) -> User {
  var user = User.with_small_bar(options: options)
  user.replace_items("File", commands("Quit Save") + [Item.command("Save As", "Save As")])
  _ = user.clicks(30, 10)
  user.moves(30, y)
  user
}
