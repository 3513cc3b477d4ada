// A sample menu bar, and a user to work it. These tests see only what the package's callers do.
import menus { Event, Item, Key, Menus, Options, Outcome, Panel, Point, Rect, Row }

pub fn sample() -> List<Item> {
  [
    Item.submenu("file", "File", [
      Item.command("new", "New"),
      Item.submenu("recent", "Recent", [
        Item.command("notes", "Notes"),
        Item.submenu("older", "Older", [Item.command("draft", "Draft")]),
        Item.command("plan", "Plan"),
        Item.command("report", "Report"),
        Item.command("taxes", "Taxes"),
      ]),
      Item.command("save", "Save"),
      Item.command("save_all", "Save All").disabled(),
      Item.separator(),
      Item.submenu("share", "Share", [Item.command("mail", "Mail")]),
      Item.command("quit", "Quit"),
    ]),
    Item.submenu("edit", "Edit", [
      Item.command("undo", "Undo").disabled(),
      Item.command("cut", "Cut"),
    ]),
    Item.submenu("tools", "Tools", [Item.command("count", "Count")]).disabled(),
    Item.command("help", "Help"),
  ]
}

// The size of a row, the margin below a panel's last one, and how much of its parent a nested
// submenu covers.
pub data Look { width: Int = 100, height: Int = 20, margin: Int = 4, overlap: Int = 0 }

// The bar is 400 wide, with a title every 60, and a submenu opens on the right of its row, level
// with it. So with the usual look, the File menu has New at y = 20, Recent at 40, Save at 60, Save
// All at 80, the separator at 100, Share at 120 and Quit at 140.
fn lay_out(menus: Menus, look: Look) -> List<Drawn> {
  Look { width, height, margin, overlap } = look
  var drawn = List<Drawn>(), x = 0, y = height
  for depth, panel in menus.panels() {
    count = panel.rows.size
    if depth == 0 {
      rows = List.filled_by(count, i => Rect { x: 60 * i, y: 0, width: 60, height })
      drawn.push(Drawn { panel, bounds: Rect { x: 0, y: 0, width: 400, height }, rows })
      x = 60 * (panel.highlight else break)
    } else {
      bounds = Rect { x, y, width, height: height * count + margin }
      rows = List.filled_by(count, i => Rect { x, y: y + height * i, width, height })
      drawn.push(Drawn { panel, bounds, rows })
      x += width - overlap
      y += height * (panel.highlight else break)
    }
  }

  drawn
}

data Drawn { panel: Panel, bounds: Rect, rows: List<Rect> }

pub fn draw(edit menus: Menus, look: Look = Look {}) {
  for drawn in lay_out(menus, look) { menus.set_layout(drawn.panel.id, drawn.bounds, drawn.rows) }
}

pub data User { menus: Menus, look: Look = Look {}, now: Duration = 0s }

pub fn User.new(
  take bar: List<Item> = sample(),
  look: Look = Look {},
  options: Options = Options {},
) -> User {
  var user = User { menus: Menus.new(bar, options), look }
  draw(edit user.menus, look)
  user
}

// Each event comes 10 ms after the last, and is followed by a redraw.
pub fn User.send(edit self, event: Event) -> Outcome {
  @now += 10ms
  outcome = @menus.handle(event, @now)
  draw(edit @menus, @look)
  outcome
}

pub fn User.wait(edit self, time: Duration) {
  @now += time
  if @menus.deadline() is some(deadline) and deadline <= @now {
    expect @menus.handle(:tick, deadline) == :handled
    draw(edit @menus, @look)
  }
}

pub fn User.types(edit self, text: Str) { @keys(text.char_list().map(typed => Key.char(typed))) }

// Presses keys that shouldn't choose anything.
pub fn User.keys(edit self, keys: [Key]) {
  for key in keys { expect @send(:key(key)) == :handled }
}

pub fn User.moves(edit self, x: Int, y: Int) { _ = @send(:move(Point { x, y })) }

pub fn User.presses(edit self, x: Int, y: Int) -> Outcome { @send(:press(Point { x, y })) }

pub fn User.releases(edit self, x: Int, y: Int) -> Outcome { @send(:release(Point { x, y })) }

pub fn User.clicks(edit self, x: Int, y: Int) -> Outcome {
  expect @presses(x, y) == :handled
  @releases(x, y)
}

// The highlighted label of each open panel, or _ if it has none.
pub fn User.sees(self) -> Text {
  labels: List<Text> = @menus.panels().map(panel => {
    if panel.highlight is some(row) { panel.rows[row].label } else { "_" }
  })

  labels.join(" > ")
}

// The row that's drawn on top at a point.
pub fn User.sees_at(self, at: Point) -> Row? {
  panels = lay_out(@menus, @look)
  drawn = try panels.last_where(other => other.bounds.contains(at))
  drawn.panel.rows[try drawn.rows.find_where(rect => rect.contains(at))]
}
