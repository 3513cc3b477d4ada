// Runs menus far wider and deeper than any real ones, in a built program.
import menus { Item, Menus, PanelId, Point, Rect }

const width = 100_000
const depth = 100_000
const replacements = 100_000

data Wrong { step: Text }

fn check(step: Str, is_right: Bool) {
  if not is_right { fail Wrong { step } }
}

fn run_wide() {
  rows = List.filled_by(width, i => Item.command("{i}", "Font {i}").with_shortcut("Alt+{i}"))
  var bar = Menus.new([Item.submenu("fonts", "Fonts", rows)])
  _ = bar.handle(:key(:menu), 0s)
  _ = bar.handle(:key(:down), 0s)
  for typed in "font 99998".chars { _ = bar.handle(:key(:char(typed)), 0s) }
  panel = bar.panels()[1]
  check("typing", panel.highlight == 99_998)

  var spaced = copy bar
  check("ending the search", spaced.handle(:key(:char(' ')), 0s) == :handled)
  check("choosing by Space", spaced.handle(:key(:char(' ')), 0s) == :chosen("99998"))

  var turned = copy bar
  turned.set_items("fonts", rows.reversed())
  turned.set_label("99998", "Serif")
  check(
    "replacing",
    turned.panels()[1].highlight == 1 and turned.panels()[1].rows[1].label == "Serif",
  )

  for i in 0..width {
    check("a shortcut", turned.handle(:shortcut("Alt+{i}"), 0s) == :chosen("{i}"))
  }

  title = Rect { x: 0, y: -20, width: 60, height: 20 }
  bar.set_layout(0, title, [title])
  rects = List.filled_by(width, i => Rect { x: 0, y: 20 * i, width: 100, height: 20 })
  bar.set_layout(panel.id, Rect { x: 0, y: 0, width: 100, height: 20 * width }, rects)
  for i in width - 1000..width { _ = bar.handle(:move(Point { x: 5, y: 20 * i }), 1s) }
  run_held(bar, panel.id, rects)
  check("pointing", bar.handle(:key(:enter), 2s) == :chosen("99999"))
}

// Drags to the last row of a wide panel, which then scrolls back and forth under a trembling hand.
fn run_held(take bar: Menus, panel: PanelId, rects: [Rect]) {
  y = 20 * (width - 1)
  _ = bar.handle(:press(Point { x: 5, y: 5 }), 1s)
  _ = bar.handle(:move(Point { x: 5, y }), 1s)
  _ = bar.handle(:key(:home), 1s)
  for i in 1..=200 {
    scrolled = rects.map(rect => Rect { ..rect, y: rect.y + 20 * (i % 2) })
    bar.set_layout(panel, Rect { x: 0, y: 0, width: 100, height: 20 * width }, scrolled)
    _ = bar.handle(:move(Point { x: 5 + i % 3, y }), 1s)
  }

  check("letting go", bar.handle(:release(Point { x: 5, y }), 1s) == :handled)
  check("nudging", bar.handle(:key(:enter), 1s) == :chosen("0"))
}

fn run_deep() {
  var items: List<Item> = [Item.command("bottom", "Bottom").with_shortcut("F1")]
  for i in 0..depth { items = [Item.submenu("{i}", "Deeper", items)] }
  var bar = Menus.new(items)
  _ = bar.handle(:key(:menu), 0s)
  for _ in 0..depth { _ = bar.handle(:key(:enter), 0s) }
  check("opening", bar.panels().size == depth + 1)

  var keyed = copy bar
  check("a deep shortcut", keyed.handle(:shortcut("F1"), 0s) == :chosen("bottom"))
  keyed.set_enabled("{depth - 1}", false)
  check("a disabled title", keyed.handle(:shortcut("F1"), 0s) == :ignored)

  var emptied = copy bar
  emptied.set_enabled("bottom", false)
  _ = emptied.handle(:key(:down), 0s)
  check("keeping the keys", emptied.panels().size == depth + 1)

  var back = copy bar
  title = Rect { x: 0, y: 0, width: 60, height: 20 }
  back.set_layout(0, title, [title])
  _ = back.handle(:move(Point { x: 5, y: 5 }), 0s)
  check("going back", back.panels().size == 2)

  var changed = copy bar
  changed.set_bar([Item.command("first", "First")] + items)
  check("replacing the bar", changed.panels().size == depth + 1)
  changed.set_items("{depth - 1}", [Item.command("bottom", "Bottom")])
  check("cutting the chain", changed.panels().size == 2)

  check("choosing", bar.handle(:key(:enter), 0s) == :chosen("bottom"))
}

// This would take hours if a replacement had to go through the wide menu beside it.
fn run_all_day() {
  fonts = Item.submenu(
    "fonts",
    "Fonts",
    List.filled_by(width, i => Item.checkbox("{i}", "Font", true).with_shortcut("Alt+{i}")),
  )
  var bar = Menus.new([Item.submenu("recent", "Recent", []), fonts])
  title = Rect { x: 0, y: 0, width: 60, height: 20 }
  bar.set_layout(0, title, [title, title])
  _ = bar.handle(:press(Point { x: 5, y: 5 }), 0s)
  for i in 0..replacements {
    bar.set_items("recent", [
      Item.checkbox("box {i}", "Box", true),
      Item.radio("radio {i}", "Radio", "group {i}", true).disabled(),
      Item.submenu("more {i}", "More", [
        Item.command("file {i}", "File").with_shortcut("Ctrl+{i}"),
      ]),
    ])
    bar.set_label("box {i}", "Box {i}")
  }

  _ = bar.handle(:key(:down), 0s)
  check("the last list", bar.handle(:key(:enter), 0s) == :chosen("box {replacements - 1}"))
  check("a freed shortcut", bar.handle(:shortcut("Ctrl+0"), 0s) == :ignored)
}

fn main() {
  run_wide()
  run_deep()
  run_all_day()
}
