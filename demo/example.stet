// The example in README.md.
import menus { Event, Item, Menus, Point, Rect }

// Paint each open panel here, and say where it went. The first is the bar.
fn draw(edit bar: Menus) {
  for depth, panel in bar.panels() {
    count = panel.rows.size
    if depth == 0 {
      titles = List.filled_by(count, i => Rect { x: 60 * i, y: 0, width: 60, height: 20 })
      bar.set_layout(panel.id, Rect { x: 0, y: 0, width: 640, height: 20 }, titles)
    } else {
      x = 120 * (depth - 1)
      rows = List.filled_by(count, i => Rect { x, y: 20 + 20 * i, width: 120, height: 20 })
      bar.set_layout(panel.id, Rect { x, y: 20, width: 120, height: 20 * count }, rows)
    }
  }
}

fn feed(edit bar: Menus, event: Event, now: Duration) {
  if bar.handle(event, now) is :chosen(id) { Console.print("chose {id}") }
  draw(edit bar)
}

fn main() {
  var bar = Menus.new([
    Item.submenu("file", "File", [
      Item.submenu("recent", "Open Recent", [
        Item.command("a", "a.txt"),
        Item.command("b", "b.txt"),
      ]),
      Item.checkbox("autosave", "Autosave"),
      Item.command("revert", "Revert").disabled(),
    ]),
  ])

  draw(edit bar)
  feed(edit bar, :press(Point { x: 20, y: 10 }), 0ms)  // File opens.
  feed(edit bar, :move(Point { x: 20, y: 30 }), 50ms)  // So does Open Recent.

  // It stays open while this crosses Autosave.
  feed(edit bar, :move(Point { x: 90, y: 45 }), 100ms)

  // If nothing happens before the deadline, send a tick. The pointer has come to rest on Autosave.
  if bar.deadline() is some(deadline) { feed(edit bar, :tick, deadline) }
  feed(edit bar, :release(Point { x: 90, y: 45 }), 900ms)  // This prints "chose autosave".
}
