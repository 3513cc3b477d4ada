// Going back to a row whose submenu is open, while further panels are open beyond that.
import menus { Event, Item, Key, Panel, Point }
import random { Rng }
import ./helpers { User }

// File's panel is at (0, 24), Recent's at (200, 48) and Older's at (400, 72).
fn clicked_on_deep_menu() -> User {
  older = Item.submenu("older", "Older", [Item.command("b", "b.txt"), Item.command("c", "c.txt")])
  file = Item.submenu("file", "File", [
    Item.command("new", "New"),
    Item.submenu("recent", "Recent", [Item.command("a", "a.txt"), older]),
    Item.command("quit", "Quit"),
  ])

  var user = User.with_small_bar([file])
  _ = user.clicks(30, 10)
  user
}

fn in_older_menu() -> User {
  var user = clicked_on_deep_menu()
  for (x, y) in [(100, 60), (300, 84), (500, 84)] { user.moves(x, y) }
  expect user.sees() == "File > Recent > Older > b.txt"
  user
}

// The pointer has come onto Recent from outside the panels, and points at its submenu.
fn crossing_recent() -> User {
  var user = in_older_menu()
  user.moves(100, 120)
  user.moves(190, 66)
  expect user.sees() == "File > Recent > Older > _" and user.menus.deadline() == user.now + 300ms
  user
}

test "going back to a row closes the panels beyond its own submenu at once" {
  var user = in_older_menu()
  user.moves(100, 60)
  expect user.sees() == "File > Recent > _" and user.menus.deadline() is none
  user.keys([:enter])
  expect user.sees() == "File > Recent > a.txt"
}

test "going back to a title closes the panels beyond its drop-down at once" {
  var user = in_older_menu()
  user.moves(30, 10)
  expect user.sees() == "File > _" and user.menus.deadline() is none
}

test "a row of the chain that's crossed on the way to a submenu takes over after a rest" {
  var user = crossing_recent()
  user.wait(299ms)
  expect user.sees() == "File > Recent > Older > _"
  user.wait(1ms)
  expect user.sees() == "File > Recent > _" and user.menus.deadline() is none
}

test "a crossed row of the chain takes over at a turn away, a press or the release of a drag" {
  at = Point { x: 190, y: 66 }
  event: Event = each(:move(Point { x: 170, y: 66 }), :press(at), :release(at))
  var user = in_older_menu()
  _ = user.presses(500, 84)
  user.moves(100, 120)
  user.moves(at.x, at.y)
  expect user.sees() == "File > Recent > Older > _"
  expect user.send(event) == :handled
  expect user.sees() == "File > Recent > _" and user.menus.deadline() is none
}

test "a crossed row of the chain takes over when the hand trembles on it" {
  var user = crossing_recent()
  for step in 1..=40 { user.moves(190 - step % 2, 66 + step % 3) }
  expect user.sees() == "File > Recent > _"
}

test "a slow line to the deepest submenu keeps it open across each row of the chain" {
  var user = in_older_menu()
  user.moves(-10, 8)
  for step in 1..=460 {
    user.moves(step - 10, 8 + step / 5)
    user.wait(280ms)
    expect user.sees().starts_with("File > Recent > Older >")
  }

  expect user.sees() == "File > Recent > Older > c.txt"
}

test "after going back to a row, its submenu can be reached without being drawn again" {
  var user = in_older_menu()
  for at in [Point { x: 100, y: 60 }, Point { x: 300, y: 60 }] {
    _ = user.menus.handle(:move(at), user.now)
  }

  expect user.sees() == "File > Recent > a.txt"
}

test "going back to a row with only its own submenu open keeps that highlight, and starts no wait" {
  var user = clicked_on_deep_menu()
  user.keys([:down, :down, :right])
  user.moves(100, 120)
  user.moves(190, 66)
  expect user.sees() == "File > Recent > a.txt" and user.menus.deadline() is none
  _ = user.clicks(190, 66)
  expect user.sees() == "File > Recent > a.txt"
}

test "moving within a row leaves open what keys opened while the pointer was on it" {
  var user = clicked_on_deep_menu()
  user.keys([:down, :down, :right])
  user.moves(20, 5)
  expect user.menus.deadline() is none
  expect user.menus.handle(:tick, user.now + 1s) == :ignored
  expect user.sees() == "File > Recent > a.txt"
}

test "moving within a row leaves open what keys opened, though they closed a further panel" {
  file = Item.submenu("file", "File", [
    Item.command("new", "New"),
    Item.submenu("recent", "Recent", [Item.submenu("older", "Older", [Item.command("d", "d")])]),
    Item.command("quit", "Quit"),
  ])

  var user = User.with_small_bar([file])
  _ = user.clicks(30, 10)
  user.keys([:down, :down, :right, :right, :left])
  user.moves(20, 5)
  expect user.sees() == "File > Recent > Older" and user.menus.deadline() is none
}

test "moving within a row leaves open what keys opened, if the pointer was there before the row" {
  var user = clicked_on_deep_menu()
  user.keys([:menu])
  user.moves(100, 60)
  user.keys([:menu, :down, :down, :right, :down, :right])
  for (x, y) in [(97, 60), (150, 70), (10, 50)] {
    user.moves(x, y)
    user.wait(1s)
    expect user.sees() == "File > Recent > Older > b.txt"
  }
}

test "moving within a row leaves open what keys closed and opened again during a wait" {
  var user = crossing_recent()
  user.keys([:left, :right])
  user.moves(170, 66)
  user.wait(1s)
  expect user.sees() == "File > Recent > Older > b.txt"
}

test "a row closes what keys opened once the pointer has left it and come back, or pressed it" {
  var user = clicked_on_deep_menu()
  user.moves(100, 60)
  user.keys([:right, :down, :right])
  if each(true, false) {
    user.moves(-50, 60)
    user.moves(10, 60)
    user.wait(300ms)
  } else {
    _ = user.presses(100, 60)
  }

  expect user.sees() == "File > Recent > _"
}

test "a key that opens nothing only holds a waiting row off until the pointer moves again" {
  var user = crossing_recent()
  user.keys([:enter])
  user.wait(1s)
  expect user.sees() == "File > Recent > Older > b.txt"
  user.moves(170, 66)
  expect user.sees() == "File > Recent > _"
}

test "moving within a row closes the further panels if the one that a key opened has closed again" {
  var user = clicked_on_deep_menu()
  for (x, y) in [(100, 60), (-10, 0), (30, 15)] { user.moves(x, y) }
  user.keys([:right, :down, :right, :left])
  expect user.sees() == "File > Recent > Older"
  user.moves(30, 2)
  expect user.sees() == "File > _"
}

// A menu in which every panel has three rows, each of which is a submenu until the last.
fn nested(id: Str, depth: Int) -> Item {
  if depth == 0 { return Item.command(id, id) }
  Item.submenu(id, id, List.filled_by(3, row => nested("{id}{row}", depth - 1)))
}

// A point on one row of the chain in `nested`, as `draw` lays it out.
fn point_on_chain(edit rng: Rng, panels: [Panel], depth: Int) -> Point {
  if depth == 0 { return Point { x: rng.below(60), y: rng.below(20) } }
  rows_above = panels[1..=depth].sum(panel => panel.highlight else 0)
  Point { x: 100 * (depth - 1) + rng.below(100), y: 20 * (1 + rows_above) + rng.below(20) }
}

test "any row of the chain takes over after a rest, wherever the pointer came from" (seed: u32) {
  var rng = random.new(seed)
  fresh = User.new([nested("m", 5)])
  for _ in 0..10 {
    var user = copy fresh
    user.keys([:menu, :down])
    for _ in 0..1 + rng.below(4) { user.keys(List.filled(rng.below(3), Key.down) + [Key.right]) }
    before = user.menus.panels()

    // An ignored release puts the pointer anywhere, and leaves the panels alone.
    from = Point { x: rng.below(600) - 50, y: rng.below(300) - 50 }
    expect user.send(:release(from)) == :ignored
    depth = rng.below(before.size - 2)
    at = point_on_chain(edit rng, before, depth)
    if at == from { continue }  // That would be no move at all.

    user.moves(at.x, at.y)
    user.wait(300ms)
    expect user.menus.panels()
      == before[..=depth] + [Panel { ..before[depth + 1], highlight: none }]
  }
}
