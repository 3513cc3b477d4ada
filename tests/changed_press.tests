// A change that comes while the button is down.
import menus { Item, Rect }
import ./helpers { User, commands, small_bar, submenu }

fn pressing_b() -> User {
  var user = User.with_small_bar()
  _ = user.clicks(30, 10)
  user.moves(100, 60)
  user.moves(300, 84)
  _ = user.presses(300, 84)
  user
}

fn dragging_to_b() -> User {
  var user = User.with_small_bar()
  _ = user.presses(30, 10)
  user.moves(100, 60)
  user.moves(300, 84)
  user
}

fn holding_b() -> User {
  if each(true, false) { pressing_b() } else { dragging_to_b() }
}

test "a release doesn't choose an item that a change has put under the pointer" {
  var user = holding_b()
  user.replace_items("Recent", commands("d a b"))
  user.expect_idle_release(each(298..=302), 84)
  expect user.clicks(300, 84) == :chosen("a")
}

test "it still chooses an item that has stayed there" {
  var user = holding_b()
  user.replace_items("Recent", commands("a b d"))
  expect user.releases(300, 84) == :chosen("b")
}

test "a move of more than the wobble lets it choose again" {
  var user = holding_b()
  user.replace_items("Recent", commands("d a b"))
  x = each(303, 310)
  user.moves(x, 84)
  expect user.sees() == "File > Recent > a"
  expect user.releases(each(x, 300), 84) == :chosen("a")
}

test "a smaller move doesn't" {
  var user = holding_b()
  user.replace_items("Recent", commands("d a b"))
  for x in [302, 298, 301] { user.moves(x, 84) }
  user.expect_idle_release(301, 84)
}

test "the wobble is measured from where the pointer was at the change" {
  var user = pressing_b()
  user.moves(302, 84)
  user.replace_items("Recent", commands("d a b"))

  // The first is no longer a click, and the second still is.
  user.expect_idle_release(each(304, 298), 84)
}

test "each change is measured on its own, and only if it moved the item" {
  var user = dragging_to_b()
  user.replace_items("Recent", commands("d a b"))
  user.moves(302, 84)
  var again = copy user
  user.replace_items("Recent", commands("d a b e"))
  expect user.releases(304, 84) == :chosen("a")
  again.replace_items("Recent", commands("e d a b"))
  again.expect_idle_release(304, 84)
}

test "changes with no redraw between them are judged together" {
  var user = holding_b()
  user.menus.set_items("Recent", commands("d a b"))
  var back = copy user
  user.relabel("a", "A")
  user.expect_idle_release(300, 84)
  back.replace_items("Recent", commands("a b"))
  expect back.releases(300, 84) == :chosen("b")
}

test "a change that puts the first item back doesn't undo one that was seen" {
  var user = holding_b()
  user.replace_items("Recent", commands("d a b"))
  user.replace_items("Recent", commands("a b c"))
  user.expect_idle_release(300, 84)
}

test "an item that's removed and given again is another item, and so is one of another kind" {
  var user = holding_b()
  var other = copy user
  user.menus.set_items("Recent", [])
  user.replace_items("Recent", commands("a b c"))
  user.expect_idle_release(300, 84)
  other.replace_items("Recent", commands("a") + [Item.checkbox("b", "b")])
  other.expect_idle_release(300, 84)
}

test "an item that has changed rows is chosen if it's drawn where it was" {
  var user = holding_b()
  user.menus.set_items("Recent", commands("d a b"))
  rows = List.filled_by(3, i => Rect { x: 200, y: 24 + 24 * i, width: 200, height: 24 })
  user.menus.set_layout(user.menus.panels()[2].id, Rect { ..rows[0], height: 72 }, rows)
  expect user.releases(300, 84) == :chosen("b")
}

test "a change elsewhere can slide a panel under the pointer, and so can a label" {
  var user = holding_b()
  if each(true, false) {
    user.replace_items("File", commands("Open New") + [submenu("Recent", commands("a b c"))])
  } else {
    user.look.width = 301
    user.relabel("Quit", "Quit and close all windows")
  }

  user.expect_idle_release(300, 84)
}

test "the menus stay open if a panel shrinks from under the pointer, or grows under it" {
  var user = holding_b()
  user.replace_items("Recent", commands("a"))
  var grown = copy user
  user.expect_idle_release(300, 84)
  grown.moves(310, 84)
  grown.replace_items("Recent", commands("a d"))
  grown.expect_idle_release(310, 84)
}

test "a title that slides under a second click doesn't close the menus" {
  var user = User.with_small_bar()
  _ = user.clicks(30, 10)
  _ = user.presses(30, 10)
  user.replace_bar(commands("Help") + small_bar())
  user.expect_idle_release(30, 10)
}

test "the same list or label is no change, so a drag still chooses its row" {
  var user = User.with_small_bar()
  _ = user.presses(30, 10)
  user.moves(100, 36)
  before = copy user.menus
  user.replace_bar(small_bar())
  user.relabel("New", "New")
  expect user.menus == before
  var keyed = copy user
  expect user.releases(100, 36) == :chosen("New")
  keyed.keys([:right])
  keyed.expect_idle_release(100, 36)
}

test "a wobble between a change and its redraw doesn't lose an item that has stayed there" {
  var user = holding_b()
  user.menus.set_items("Recent", commands("a b d"))
  user.moves(301, 84)
  expect user.releases(301, 84) == :chosen("b")
}
