// A click is a press and a release with no more than a wobble between them.
import menus { Item, Key, Point }
import random { Rng }
import ./helpers { User, draw }

// The drop-downs are wider than their titles, so one can open where another was.
fn crowded() -> List<Item> {
  var bar = List.filled_by(3, title => Item.submenu("{title}", "Title", [
    Item.command("{title}a", "A"),
    Item.submenu("{title}b", "B", [Item.command("{title}c", "C"), Item.command("{title}d", "D")]),
    Item.checkbox("{title}e", "E"),
    Item.command("{title}f", "F").disabled(),
    Item.command("{title}g", "G"),
    Item.separator(),
  ]))

  bar.push(Item.command("help", "Help"))
  bar
}

const arrows: List<Key> = [:left, :right, :down, :down, :up]

fn press_arrows(edit user: User, edit rng: Rng, count: Int) {
  for _ in 0..count { _ = user.send(:key(arrows[rng.below(arrows.size)])) }
}

fn near(edit rng: Rng, at: Point) -> Point {
  Point { x: at.x + rng.below(5) - 2, y: at.y + rng.below(5) - 2 }
}

test "whatever happens during a click, it chooses nothing but what was pressed" (seed: u32) {
  var rng = random.new(seed)
  for _ in 0..20 {
    var user = User.new(crowded())
    user.keys([:menu])
    press_arrows(edit user, edit rng, rng.below(6))

    // Every edge is on this grid, and so is the middle of every row.
    at = near(edit rng, Point { x: 10 * rng.below(26), y: 10 * rng.below(15) })
    _ = user.send(:press(at))
    var steady = copy user
    pressed = steady.send(:release(at))

    for _ in 0..rng.below(4) {
      match rng.below(3) {
        0 => press_arrows(edit user, edit rng, 1)
        1 => user.wait(300ms)
        else => _ = user.send(:move(near(edit rng, at)))
      }
    }

    outcome = user.send(:release(near(edit rng, at)))
    expect outcome == pressed or outcome == :handled
  }
}

test "a click that wobbles inside its row chooses it" {
  var user = User.new(crowded())
  _ = user.clicks(30, 10)
  _ = user.presses(30, 22)
  to = Point { x: each(28..=32), y: each(20..=24) }
  if each(true, false) { user.moves(to.x, to.y) }
  expect user.releases(to.x, to.y) == :chosen("0a")
}

// The same items in any order, with some left out.
fn stirred(edit rng: Rng, items: [Item]) -> List<Item> {
  var kept = items.filter(_ => rng.below(8) > 0)
  if rng.below(2) == 0 { rng.shuffle(edit kept) }
  kept.map(item => if item.kind is :submenu(children) {
    Item.submenu(item.id, item.label, stirred(edit rng, children))
  } else {
    item
  })
}

test "whatever changes come, a click or Enter chooses nothing but what it would have" (seed: u32) {
  var rng = random.new(seed)
  for _ in 0..20 {
    var user = User.new(crowded())
    user.keys([:menu])
    press_arrows(edit user, edit rng, rng.below(6))
    at = near(edit rng, Point { x: 10 * rng.below(26), y: 10 * rng.below(15) })
    is_click = rng.below(3) > 0
    if is_click { _ = user.send(:press(at)) }
    var steady = copy user
    meant = steady.send(if is_click { :release(at) } else { :key(:enter) })

    for _ in 0..1 + rng.below(3) {
      user.menus.set_bar(stirred(edit rng, crowded()))
      if rng.below(4) > 0 { draw(edit user.menus) }
      if is_click and rng.below(2) == 0 { _ = user.send(:move(near(edit rng, at))) }
    }

    outcome = user.send(if is_click { :release(near(edit rng, at)) } else { :key(:enter) })
    expect outcome == meant or outcome is not :chosen(_)
  }
}
