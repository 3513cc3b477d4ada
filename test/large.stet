// Runs menus far wider and deeper than any real ones, in a built program.
import menus { Item, Menus, Point, Rect }

const width = 100_000
const depth = 100_000

data Wrong { step: Text }

fn check(step: Str, is_right: Bool) {
  if not is_right { fail Wrong { step } }
}

fn run_wide() {
  rows = List.filled_by(width, i => Item.command("{i}", "Font {i}"))
  var bar = Menus.new([Item.submenu("fonts", "Fonts", rows)])
  _ = bar.handle(:key(:menu), 0s)
  _ = bar.handle(:key(:down), 0s)
  for typed in "font 99998".chars { _ = bar.handle(:key(:char(typed)), 0s) }
  panel = bar.panels()[1]
  check("typing", panel.highlight == 99_998)

  var spaced = copy bar
  check("ending the search", spaced.handle(:key(:char(' ')), 0s) == :handled)
  check("choosing by Space", spaced.handle(:key(:char(' ')), 0s) == :chosen("99998"))

  rects = List.filled_by(width, i => Rect { x: 0, y: 20 * i, width: 100, height: 20 })
  bar.set_layout(panel.id, Rect { x: 0, y: 0, width: 100, height: 20 * width }, rects)
  for i in width - 1000..width { _ = bar.handle(:move(Point { x: 5, y: 20 * i }), 1s) }
  check("pointing", bar.handle(:key(:enter), 2s) == :chosen("99999"))
}

fn run_deep() {
  var items: List<Item> = [Item.command("bottom", "Bottom")]
  for i in 0..depth { items = [Item.submenu("{i}", "Deeper", items)] }
  var bar = Menus.new(items)
  _ = bar.handle(:key(:menu), 0s)
  for _ in 0..depth { _ = bar.handle(:key(:enter), 0s) }
  check("opening", bar.panels().size == depth + 1)

  var back = copy bar
  title = Rect { x: 0, y: 0, width: 60, height: 20 }
  back.set_layout(0, title, [title])
  _ = back.handle(:move(Point { x: 5, y: 5 }), 0s)
  check("going back", back.panels().size == 2)

  check("choosing", bar.handle(:key(:enter), 0s) == :chosen("bottom"))
}

fn main() {
  run_wide()
  run_deep()
}
