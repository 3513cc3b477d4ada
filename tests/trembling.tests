// A hand that stays within the wobble of one point is resting, wherever the open submenus are.
import menus { Item, Key, Menus, Point, Rect }
import random { Rng }

const other_row = Rect { x: 0, y: 0, width: 100, height: 100 }

// Opens that many submenus, each anywhere on the right, from the first row of a drop-down.
fn with_submenus(edit rng: Rng, count: Int) -> Menus {
  var items: List<Item> = [Item.command("last", "Last")]
  for depth in 0..count { items = [Item.submenu("{depth}", "Sub", items)] }
  items.push(Item.command("other", "Other"))

  var bar = Menus.new([Item.submenu("menu", "Menu", items)])
  for key in [Key.menu] + List.filled(count + 1, Key.enter) { _ = bar.handle(:key(key), 0s) }
  panels = bar.panels()
  bar.set_layout(panels[1].id, other_row, [Rect { ..other_row, height: 0 }, other_row])
  for panel in panels[2..] {
    bounds = Rect { x: 100 + rng.below(100), y: rng.below(300) - 200, width: 100, height: 200 }
    bar.set_layout(panel.id, bounds, [bounds])
  }

  bar
}

test "a row takes over from any submenus, however the hand shakes on it" (seed: u32) {
  var rng = random.new(seed)
  for _ in 0..20 {
    var bar = with_submenus(edit rng, 1 + rng.below(3))
    _ = bar.handle(:move(Point { x: -1, y: rng.below(100) }), 0s)
    shakes =
      List.filled_by(1 + rng.below(12), _ => Point { x: 48 + rng.below(5), y: 48 + rng.below(5) })

    for step in 0..80 {
      _ = bar.handle(:move(shakes[step % shakes.size]), 10ms * step)
    }

    expect bar.panels().size == 2 and bar.panels()[1].highlight == 1
  }
}
