// A sample menu bar, and a user to work it. These tests see only what the package's callers do.
import menus { Event, Item, Key, Menus, Outcome, Point, Rect }

pub fn sample() -> List<Item> {
  [
    Item.submenu("file", "File", [
      Item.command("new", "New"),
      Item.submenu("recent", "Recent", [
        Item.command("notes", "Notes"),
        Item.submenu("older", "Older", [Item.command("draft", "Draft")]),
        Item.command("plan", "Plan"),
        Item.command("report", "Report"),
        Item.command("taxes", "Taxes"),
      ]),
      Item.command("save", "Save"),
      Item.command("save_all", "Save All").disabled(),
      Item.separator(),
      Item.submenu("share", "Share", [Item.command("mail", "Mail")]),
      Item.command("quit", "Quit"),
    ]),
    Item.submenu("edit", "Edit", [
      Item.command("undo", "Undo").disabled(),
      Item.command("cut", "Cut"),
    ]),
    Item.submenu("tools", "Tools", [Item.command("count", "Count")]).disabled(),
    Item.command("help", "Help"),
  ]
}

// The bar is 400 wide, with a title every 60. Its drop-downs start at y = 20. A row is 100 by 20,
// and a submenu opens on its right, level with it. So in the File menu, New is at y = 20, Recent at
// 40, Save at 60, Save All at 80, the separator at 100, Share at 120 and Quit at 140.
pub fn draw(edit menus: Menus) {
  var x = 0, y = 20
  for depth, panel in menus.panels() {
    count = panel.rows.size
    if depth == 0 {
      titles = List.filled_by(count, i => Rect { x: 60 * i, y: 0, width: 60, height: 20 })
      menus.set_layout(panel.id, Rect { x: 0, y: 0, width: 400, height: 20 }, titles)
      x = 60 * (panel.highlight else return)
    } else {
      rows = List.filled_by(count, i => Rect { x, y: y + 20 * i, width: 100, height: 20 })
      menus.set_layout(panel.id, Rect { x, y, width: 100, height: 20 * count + 4 }, rows)
      x += 100
      y += 20 * (panel.highlight else return)
    }
  }
}

pub data User { menus: Menus, now: Duration = 0s }

pub fn User.new(take bar: List<Item> = sample()) -> User {
  var user = User { menus: Menus.new(bar) }
  draw(edit user.menus)
  user
}

// Each event comes 10 ms after the last, and is followed by a redraw.
pub fn User.send(edit self, event: Event) -> Outcome {
  @now += 10ms
  outcome = @menus.handle(event, @now)
  draw(edit @menus)
  outcome
}

pub fn User.wait(edit self, time: Duration) {
  @now += time
  if @menus.deadline() is some(deadline) and deadline <= @now {
    expect @menus.handle(:tick, deadline) == :handled
    draw(edit @menus)
  }
}

pub fn User.types(edit self, text: Str) { @keys(text.char_list().map(typed => Key.char(typed))) }

// Presses keys that shouldn't choose anything.
pub fn User.keys(edit self, keys: [Key]) {
  for key in keys { expect @send(:key(key)) == :handled }
}

pub fn User.moves(edit self, x: Int, y: Int) { _ = @send(:move(Point { x, y })) }

pub fn User.presses(edit self, x: Int, y: Int) -> Outcome { @send(:press(Point { x, y })) }

pub fn User.releases(edit self, x: Int, y: Int) -> Outcome { @send(:release(Point { x, y })) }

pub fn User.clicks(edit self, x: Int, y: Int) -> Outcome {
  expect @presses(x, y) == :handled
  @releases(x, y)
}

// The highlighted label of each open panel, or _ if it has none.
pub fn User.sees(self) -> Text {
  labels: List<Text> = @menus.panels().map(panel => {
    if panel.highlight is some(row) { panel.rows[row].label } else { "_" }
  })

  labels.join(" > ")
}
