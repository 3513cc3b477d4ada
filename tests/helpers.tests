// A sample menu bar, and a user to work it. These tests see only what the package's callers do.
import menus { Event, Item, Key, Menus, Outcome }

pub fn sample() -> List<Item> {
  [
    Item.submenu("file", "File", [
      Item.command("new", "New"),
      Item.submenu("recent", "Recent", [
        Item.command("notes", "Notes"),
        Item.submenu("older", "Older", [Item.command("draft", "Draft")]),
        Item.command("plan", "Plan"),
        Item.command("report", "Report"),
        Item.command("taxes", "Taxes"),
      ]),
      Item.command("save", "Save"),
      Item.command("save_all", "Save All").disabled(),
      Item.separator(),
      Item.submenu("share", "Share", [Item.command("mail", "Mail")]),
      Item.command("quit", "Quit"),
    ]),
    Item.submenu("edit", "Edit", [
      Item.command("undo", "Undo").disabled(),
      Item.command("cut", "Cut"),
    ]),
    Item.submenu("tools", "Tools", [Item.command("count", "Count")]).disabled(),
    Item.command("help", "Help"),
  ]
}

pub data User { menus: Menus, now: Duration = 0s }

pub fn User.new(take bar: List<Item> = sample()) -> User { User { menus: Menus.new(bar) } }

// Each event comes 10 ms after the last.
pub fn User.send(edit self, event: Event) -> Outcome {
  @now += 10ms
  @menus.handle(event, @now)
}

pub fn User.wait(edit self, time: Duration) { @now += time }

pub fn User.types(edit self, text: Str) { @keys(text.char_list().map(typed => Key.char(typed))) }

// Presses keys that shouldn't choose anything.
pub fn User.keys(edit self, keys: [Key]) {
  for key in keys { expect @send(:key(key)) == :handled }
}

// The highlighted label of each open panel, or _ if it has none.
pub fn User.sees(self) -> Text {
  labels: List<Text> = @menus.panels().map(panel => {
    if panel.highlight is some(row) { panel.rows[row].label } else { "_" }
  })

  labels.join(" > ")
}
