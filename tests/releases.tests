// What a press and its release do, and when a release chooses nothing.
import menus { Item, Key, Point, Rect }
import random { Rng }
import ./helpers { User, commands, draw, small_bar, submenu }

fn holding_file() -> User {
  var user = User.new()
  expect user.presses(30, 10) == :handled
  user
}

fn clicked_on_file() -> User {
  var user = holding_file()
  expect user.releases(30, 10) == :handled
  user
}

test "press, drag and release chooses in one gesture" {
  var user = holding_file()
  expect user.sees() == "File > _"
  user.moves(30, 50)
  user.moves(150, 50)
  user.moves(150, 90)
  expect user.releases(150, 90) == :chosen("plan")
  expect user.sees() == "_"
}

test "a click on a title leaves its menu open, and a second closes it" {
  var user = clicked_on_file()
  expect user.sees() == "File > _"
  expect user.clicks(30, 10) == :handled
  expect user.sees() == "_"
}

test "a click on the row of a submenu that's already open leaves it open" {
  var user = clicked_on_file()
  user.moves(30, 50)
  expect user.clicks(30, 50) == :handled
  expect user.sees() == "File > Recent > _"
}

test "a drag can start from a title that's already open" {
  var user = clicked_on_file()
  _ = user.presses(30, 10)
  user.moves(30, 150)
  expect user.releases(30, 150) == :chosen("quit")
}

test "a drag from an open title that comes back to it closes its menu, like a click" {
  var user = clicked_on_file()
  _ = user.presses(30, 10)
  user.moves(30, 150)
  expect user.releases(30, 10) == :handled and user.sees() == "_"
}

test "a click chooses a row, or a command in the bar" {
  var user = clicked_on_file()
  expect user.clicks(30, 70) == :chosen("save")
  expect user.clicks(200, 10) == :chosen("help")
}

test "a release on a submenu, a disabled row, a separator or a margin chooses nothing" {
  var user = holding_file()
  user.moves(30, 30)
  expect user.releases(30, each(50, 90, 110, 162)) == :handled
  expect user.menus.panels().size >= 2
}

test "a release on a disabled title doesn't choose the row that's highlighted" {
  var user = holding_file()
  user.keys([:down])
  expect user.releases(130, 10) == :handled
}

test "a command that's disabled between the press and the release doesn't fire" {
  var user = clicked_on_file()
  _ = user.presses(30, 70)
  user.menus.set_enabled(each("save", "file"), false)
  expect user.releases(30, 70) == :handled
}

test "dragging away and letting go cancels" {
  var user = holding_file()
  user.moves(30, 70)
  expect user.releases(300, each(10, 300)) == :handled
  expect user.sees() == "_"
}

test "a click elsewhere closes the menus, and only the next reaches the program" {
  y = each(10, 300)
  var user = clicked_on_file()
  expect user.clicks(300, y) == :handled
  expect user.sees() == "_"
  expect user.presses(300, y) == :ignored and user.releases(300, y) == :ignored
}

test "the end of the program's own drag chooses nothing" {
  var user = User.new()
  expect user.presses(300, 300) == :ignored
  user.keys([:menu, :down])
  user.moves(30, 70)
  expect user.releases(30, 70) == :ignored
}

test "closing the menus cancels a press" {
  var user = User.new()
  _ = user.presses(200, 10)
  user.keys([:escape])
  expect user.releases(200, 10) == :handled
}

test "a press whose release was lost with the focus is forgotten" {
  var user = holding_file()
  user.menus.close()
  user.keys([:menu, :down])
  expect user.releases(30, 70) == :ignored
}

test "a press is forgotten if it's followed by a press of the program's own" {
  var user = holding_file()
  user.keys([:menu])
  expect user.presses(300, 300) == :ignored
  user.keys([:menu, :down])
  expect user.releases(30, 70) == :ignored
}

// A click is a press and a release with no more than a wobble between them.

// The drop-downs are wider than their titles, so one can open where another was.
fn crowded() -> List<Item> {
  var bar = List.filled_by(3, title => Item.submenu("{title}", "Title", [
    Item.command("{title}a", "A"),
    Item.submenu("{title}b", "B", [Item.command("{title}c", "C"), Item.command("{title}d", "D")]),
    Item.checkbox("{title}e", "E"),
    Item.command("{title}f", "F").disabled(),
    Item.command("{title}g", "G"),
    Item.separator(),
  ]))

  bar.push(Item.command("help", "Help"))
  bar
}

test "a click that wobbles inside its row chooses it" {
  var user = User.new(crowded())
  _ = user.clicks(30, 10)
  _ = user.presses(30, 22)
  to = Point { x: each(28..=32), y: each(20..=24) }
  if each(true, false) { user.moves(to.x, to.y) }
  expect user.releases(to.x, to.y) == :chosen("0a")
}

test "a click that slips over the edge of a title or a disabled row doesn't choose the next row" {
  var user = User.new()
  _ = user.presses(30, 19)
  expect user.releases(30, 20) == :handled and user.sees() == "File > New"

  _ = user.presses(30, 80)
  expect user.releases(30, 79) == :handled and user.sees() == "File > Save"
}

test "a release beyond the wobble from its press ends a drag, though no move came before it" {
  y = each(24, 25)
  var user = User.with_small_bar()
  _ = user.presses(30, 22)
  expect user.releases(30, y) == if y == 24 { :handled } else { :chosen("New") }
}

test "a second click on a title closes its menu, even if it slips" {
  var user = clicked_on_file()
  _ = user.presses(30, 19)
  expect user.releases(30, 20) == :handled and user.sees() == "_"
}

test "a panel that opens under a click isn't chosen from, unless the pointer is dragged" {
  x = each(32, 33)
  var user = holding_file()
  rows = List.filled_by(7, i => Rect { x: 0, y: 20 * i, width: 100, height: 20 })
  user.menus.set_layout(
    user.menus.panels()[1].id,
    Rect { x: 0, y: 0, width: 100, height: 140 },
    rows,
  )
  outcome = user.menus.handle(:release(Point { x, y: 10 }), 1s)
  expect outcome == if x == 32 { :handled } else { :chosen("new") }
}

test "a click doesn't choose from a panel that has taken the place of the one that was pressed" {
  var user = User.new([
    Item.submenu("file", "File", [Item.command("save", "Save")]),
    Item.submenu("edit", "Edit", [Item.command("delete", "Delete")]),
  ])

  _ = user.clicks(30, 10)
  _ = user.presses(70, 30)
  user.keys([:right])
  expect user.releases(70, 30) == :handled
}

// The items change while the button is down.

fn pressing_b() -> User {
  var user = User.with_small_bar()
  _ = user.clicks(30, 10)
  user.moves(100, 60)
  user.moves(300, 84)
  _ = user.presses(300, 84)
  user
}

fn dragging_to_b() -> User {
  var user = User.with_small_bar()
  _ = user.presses(30, 10)
  user.moves(100, 60)
  user.moves(300, 84)
  user
}

fn holding_b() -> User {
  if each(true, false) { pressing_b() } else { dragging_to_b() }
}

test "a release doesn't choose an item that a change has put under the pointer" {
  var user = holding_b()
  user.replace_items("Recent", commands("d a b"))
  user.expect_idle_release(each(298..=302), 84)
  expect user.clicks(300, 84) == :chosen("a")
}

test "a release chooses an item that has stayed under the pointer through a change" {
  var user = holding_b()
  user.replace_items("Recent", commands("a b d"))
  expect user.releases(300, 84) == :chosen("b")
}

test "a release chooses again once the pointer has moved by more than the wobble since a change" {
  var user = holding_b()
  user.replace_items("Recent", commands("d a b"))
  x = each(303, 310)
  user.moves(x, 84)
  expect user.sees() == "File > Recent > a"
  expect user.releases(each(x, 300), 84) == :chosen("a")
}

test "a release does nothing if the pointer has only wobbled since a change put an item under it" {
  var user = holding_b()
  user.replace_items("Recent", commands("d a b"))
  for x in [302, 298, 301] { user.moves(x, 84) }
  user.expect_idle_release(301, 84)
}

test "a release's wobble is measured from where the pointer was at the change" {
  var user = pressing_b()
  user.moves(302, 84)
  user.replace_items("Recent", commands("d a b"))

  // The first is no longer a click, and the second still is.
  user.expect_idle_release(each(304, 298), 84)
}

test "a release is measured from each change on its own, and only from one that moved its item" {
  var user = dragging_to_b()
  user.replace_items("Recent", commands("d a b"))
  user.moves(302, 84)
  var again = copy user
  user.replace_items("Recent", commands("d a b e"))
  expect user.releases(304, 84) == :chosen("a")
  again.replace_items("Recent", commands("e d a b"))
  again.expect_idle_release(304, 84)
}

test "a release judges changes together if no redraw came between them" {
  var user = holding_b()
  user.menus.set_items("Recent", commands("d a b"))
  var back = copy user
  user.relabel("a", "A")
  user.expect_idle_release(300, 84)
  back.replace_items("Recent", commands("a b"))
  expect back.releases(300, 84) == :chosen("b")
}

test "a release does nothing if its item was drawn elsewhere, though a later change puts it back" {
  var user = holding_b()
  user.replace_items("Recent", commands("d a b"))
  user.replace_items("Recent", commands("a b c"))
  user.expect_idle_release(300, 84)
}

test "a release doesn't choose an item that was removed and given again, or changed its kind" {
  var user = holding_b()
  var other = copy user
  user.menus.set_items("Recent", [])
  user.replace_items("Recent", commands("a b c"))
  user.expect_idle_release(300, 84)
  other.replace_items("Recent", commands("a") + [Item.checkbox("b", "b")])
  other.expect_idle_release(300, 84)
}

test "a release chooses an item that has changed rows, if it's drawn where it was" {
  var user = holding_b()
  user.menus.set_items("Recent", commands("d a b"))
  rows = List.filled_by(3, i => Rect { x: 200, y: 24 + 24 * i, width: 200, height: 24 })
  user.menus.set_layout(user.menus.panels()[2].id, Rect { ..rows[0], height: 72 }, rows)
  expect user.releases(300, 84) == :chosen("b")
}

test "a release does nothing if a change elsewhere, or a label, slides a panel under it" {
  var user = holding_b()
  if each(true, false) {
    user.replace_items("File", commands("Open New") + [submenu("Recent", commands("a b c"))])
  } else {
    user.look.width = 301
    user.relabel("Quit", "Quit and close all windows")
  }

  user.expect_idle_release(300, 84)
}

test "a release leaves the menus open if a panel has shrunk from under it, or grown under it" {
  var user = holding_b()
  user.replace_items("Recent", commands("a"))
  var grown = copy user
  user.expect_idle_release(300, 84)
  grown.moves(310, 84)
  grown.replace_items("Recent", commands("a d"))
  grown.expect_idle_release(310, 84)
}

test "a title that slides under a second click doesn't close the menus" {
  var user = User.with_small_bar()
  _ = user.clicks(30, 10)
  _ = user.presses(30, 10)
  user.replace_bar(commands("Help") + small_bar())
  user.expect_idle_release(30, 10)
}

test "the same list or label is no change, so a drag still chooses its row" {
  var user = User.with_small_bar()
  _ = user.presses(30, 10)
  user.moves(100, 36)
  before = copy user.menus
  user.replace_bar(small_bar())
  user.relabel("New", "New")
  expect user.menus == before
  var keyed = copy user
  expect user.releases(100, 36) == :chosen("New")
  keyed.keys([:right])
  keyed.expect_idle_release(100, 36)
}

test "a wobble between a change and its redraw doesn't lose an item that has stayed there" {
  var user = holding_b()
  user.menus.set_items("Recent", commands("a b d"))
  user.moves(301, 84)
  expect user.releases(301, 84) == :chosen("b")
}

// A panel opens, closes or moves while the button is down.

// Recent's panel is at (150, 48), so Quit is hidden beneath b.
fn dragging_to_b_over_quit() -> User {
  var user = User.with_small_bar(overlap: 50)
  _ = user.presses(30, 10)
  user.moves(100, 60)
  user.moves(175, 84)
  expect user.sees() == "File > Recent > b"
  user
}

fn close_recent(edit user: User) {
  if each(true, false) { user.disable("Recent") } else { user.keys([:escape]) }
}

test "a release doesn't choose the row that a closed submenu was hiding" {
  var user = dragging_to_b_over_quit()
  close_recent(edit user)
  user.expect_idle_release(each(175, 173, 177), 84)
}

test "a release chooses the row that a closed submenu was hiding, after more than a wobble" {
  var user = dragging_to_b_over_quit()
  close_recent(edit user)
  user.moves(170, 84)
  expect user.releases(170, 84) == :chosen("Quit")
}

test "a release doesn't choose from a submenu that opened under it, until it's dragged on" {
  var user = User.with_small_bar(overlap: 50)
  _ = user.presses(30, 10)
  user.moves(175, 60)
  var further = copy user
  user.expect_idle_release(175, 60)
  expect user.sees() == "File > Recent > _"
  further.moves(180, 60)
  expect further.releases(180, 60) == :chosen("a")
}

test "a release does nothing if a redraw has put another row under it, or none" {
  var user = dragging_to_b_over_quit()
  user.look.height = each(20, 10)
  draw(edit user.menus, user.look)
  user.expect_idle_release(175, 84)
}

test "a release does nothing if its row has gone and come back" {
  var user = dragging_to_b_over_quit()
  user.keys([:escape, :right])
  user.expect_idle_release(175, 84)
}

test "a release does nothing if a key has closed its panel, even before the redraw" {
  var user = dragging_to_b_over_quit()
  _ = user.menus.handle(:key(each(:escape, :right)), user.now)
  user.expect_idle_release(each(175, 176), 84)
}

test "a release chooses a row that has moved but stayed under it" {
  var user = dragging_to_b_over_quit()
  user.look.overlap = 80
  draw(edit user.menus, user.look)
  expect user.releases(175, 84) == :chosen("b")
}

test "a row that's drawn where the pointer was at a change counts as put there by it" {
  var user = dragging_to_b_over_quit()
  user.moves(100, 98)
  user.menus.set_label("a", "A")
  user.moves(100, 100)
  user.look.height = 25
  draw(edit user.menus, user.look)
  user.expect_idle_release(100, 99)
}

// Any of those, at random.

const arrows: List<Key> = [:left, :right, :down, :down, :up]

fn press_arrows(edit user: User, edit rng: Rng, count: Int) {
  for _ in 0..count { _ = user.send(:key(arrows[rng.below(arrows.size)])) }
}

fn near(edit rng: Rng, at: Point) -> Point {
  Point { x: at.x + rng.below(5) - 2, y: at.y + rng.below(5) - 2 }
}

test "whatever happens during a click, it chooses nothing but what was pressed" (seed: u32) {
  var rng = random.new(seed)
  for _ in 0..20 {
    var user = User.new(crowded())
    user.keys([:menu])
    press_arrows(edit user, edit rng, rng.below(6))

    // Every edge is on this grid, and so is the middle of every row.
    at = near(edit rng, Point { x: 10 * rng.below(26), y: 10 * rng.below(15) })
    _ = user.send(:press(at))
    var steady = copy user
    pressed = steady.send(:release(at))

    for _ in 0..rng.below(4) {
      match rng.below(3) {
        0 => press_arrows(edit user, edit rng, 1)
        1 => user.wait(300ms)
        else => _ = user.send(:move(near(edit rng, at)))
      }
    }

    outcome = user.send(:release(near(edit rng, at)))
    expect outcome == pressed or outcome == :handled
  }
}

// The same items in any order, with some left out.
fn stirred(edit rng: Rng, items: [Item]) -> List<Item> {
  var kept = items.filter(_ => rng.below(8) > 0)
  if rng.below(2) == 0 { rng.shuffle(edit kept) }
  kept.map(item => if item.kind is :submenu(children) {
    Item.submenu(item.id, item.label, stirred(edit rng, children))
  } else {
    item
  })
}

test "whatever changes come, a click or Enter chooses nothing but what it would have" (seed: u32) {
  var rng = random.new(seed)
  for _ in 0..20 {
    var user = User.new(crowded())
    user.keys([:menu])
    press_arrows(edit user, edit rng, rng.below(6))
    at = near(edit rng, Point { x: 10 * rng.below(26), y: 10 * rng.below(15) })
    is_click = rng.below(3) > 0
    if is_click { _ = user.send(:press(at)) }
    var steady = copy user
    meant = steady.send(if is_click { :release(at) } else { :key(:enter) })

    for _ in 0..1 + rng.below(3) {
      user.menus.set_bar(stirred(edit rng, crowded()))
      if rng.below(4) > 0 { draw(edit user.menus) }
      if is_click and rng.below(2) == 0 { _ = user.send(:move(near(edit rng, at))) }
    }

    outcome = user.send(if is_click { :release(near(edit rng, at)) } else { :key(:enter) })
    expect outcome == meant or outcome is not :chosen(_)
  }
}

const panel_keys: List<Key> = [:escape, :left, :right, :right, :up, :down, :menu]

// Does any of the things that can open, close or move a panel, apart from moving the pointer.
// Returns whether it changed the items.
fn disturb(edit rng: Rng, edit user: User) -> Bool {
  before = copy user.menus
  choice = rng.below(8)
  match choice {
    0 => user.menus.set_enabled("Recent", rng.below(3) > 0)
    1 => user.menus.set_items("Recent", commands(["a b c", "b a", "a b"][rng.below(3)]))
    2 => user.look.overlap = 10 * rng.below(10)
    3 => user.look.height = 23 + rng.below(3)
    4 => user.wait(300ms)
    else => _ = user.send(:key(panel_keys[rng.below(panel_keys.size)]))
  }

  draw(edit user.menus, user.look)
  choice == 1 and user.menus != before
}

// Where the pointer was at a change, if the row that it was on is no longer there.
fn covered_point(user: User, change: (Point, Text?)?) -> Point? {
  (at, id) = try change
  if user.sees_at(at)?.id != id { at } else { none }
}

test "a drag chooses the row under it, unless a row has come or gone within the wobble" (
  seed: u32,
) {
  var rng = random.new(seed)
  for _ in 0..10 {
    var user = dragging_to_b_over_quit(), at = Point { x: 175, y: 84 }
    var swapped_at = List<Point>()
    var last_change: (Point, Text?)? = none
    for _ in 0..12 {
      is_moving = rng.below(2) == 0
      if is_moving {
        // These are the corners of the rows.
        near = if rng.below(3) > 0 {
          at
        } else {
          Point { x: 150 + 25 * rng.below(3), y: 48 + 24 * rng.below(3) }
        }

        at = Point { x: near.x + rng.below(5) - 2, y: near.y + rng.below(5) - 2 }
        swapped_at.retain(point => point.distance(at) <= 2)
        if last_change is some((point, _)) and point.distance(at) > 2 { last_change = none }
      }

      before = user.sees_at(at)
      was_covered_at = covered_point(user, last_change)
      if is_moving {
        user.moves(at.x, at.y)
      } else if disturb(edit rng, edit user) {
        if was_covered_at is some(point) { swapped_at.push(point) }
        last_change = (at, before?.id)
      }

      after = user.sees_at(at)
      if after?.id != before?.id { swapped_at.push(at) }

      var released = copy user.menus
      outcome = released.handle(:release(at), user.now)
      if not swapped_at.is_empty() or covered_point(user, last_change) is not none {
        expect outcome == :handled and released.panels() == user.menus.panels()
      } else if after is some(row) and row.kind is :command {
        expect outcome == :chosen(row.id)
      }
    }
  }
}
