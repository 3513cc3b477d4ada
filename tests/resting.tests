// When a row that the pointer has stopped on takes over.
import menus { Event, Item, Key, Menus, Outcome, Point, Rect }
import random { Rng }
import ./helpers {
  User, commands, crossing_quit, is_recent_open, on_recent, on_recent_with_older_open, recent,
  submenu,
}

test "resting on another row switches to it after 300 ms" {
  var user = on_recent()
  user.moves(50, 70)
  expect user.menus.deadline() == user.now + 300ms
  expect user.menus.handle(:tick, user.now + 299ms) == :ignored and is_recent_open(user)
  user.wait(300ms)
  expect user.sees() == "File > Save" and user.menus.deadline() is none
}

test "resting on a disabled row closes the submenu, and on another submenu opens that" {
  var user = on_recent()
  user.moves(70, 90)
  user.wait(300ms)
  expect user.sees() == "File > _"

  user = on_recent()
  user.moves(95, 125)
  expect is_recent_open(user)
  user.wait(300ms)
  expect user.sees() == "File > Share > _"
}

test "a rest doesn't reopen menus that the program has closed" {
  var user = User.new()
  _ = user.clicks(50, 5)
  user.moves(70, 15)
  if each(true, false) { user.menus.close() } else { user.menus.set_enabled("file", false) }
  user.wait(1s)
  expect user.sees() == "_"
}

test "a trembling hand is resting" {
  var user = on_recent()
  user.moves(50, 70)
  for step in 1..=32 { user.moves(50 + step % 2, 70 + step % 2) }
  expect user.sees() == "File > Save"
}

test "a trembling hand is resting with two submenus open" {
  var user = on_recent_with_older_open()
  low = Rect { x: 200, y: 120, width: 100, height: 200 }
  user.menus.set_layout(user.menus.panels()[3].id, low, [low])
  for step in 0..1000 {
    shake = [0, 1, 4][step % 3]
    _ = user.menus.handle(:move(Point { x: 60 + shake, y: 70 + shake }), 1s + 10ms * step)
  }

  expect user.sees() == "File > Save"
}

const other_row = Rect { x: 0, y: 0, width: 100, height: 100 }

// Opens that many submenus, each anywhere on the right, from the first row of a drop-down.
fn with_submenus(edit rng: Rng, count: Int) -> Menus {
  var items: List<Item> = [Item.command("last", "Last")]
  for depth in 0..count { items = [Item.submenu("{depth}", "Sub", items)] }
  items.push(Item.command("other", "Other"))

  var bar = Menus.new([Item.submenu("menu", "Menu", items)])
  for key in [Key.menu] + List.filled(count + 1, Key.enter) { _ = bar.handle(:key(key), 0s) }
  panels = bar.panels()
  bar.set_layout(panels[1].id, other_row, [Rect { ..other_row, height: 0 }, other_row])
  for panel in panels[2..] {
    bounds = Rect { x: 100 + rng.below(100), y: rng.below(300) - 200, width: 100, height: 200 }
    bar.set_layout(panel.id, bounds, [bounds])
  }

  bar
}

// A hand that stays within the wobble of one point is resting, wherever the open submenus are.
test "a row takes over from any submenus, however the hand shakes on it" (seed: u32) {
  var rng = random.new(seed)
  for _ in 0..20 {
    var bar = with_submenus(edit rng, 1 + rng.below(3))
    _ = bar.handle(:move(Point { x: -1, y: rng.below(100) }), 0s)
    shakes =
      List.filled_by(1 + rng.below(12), _ => Point { x: 48 + rng.below(5), y: 48 + rng.below(5) })

    for step in 0..80 {
      _ = bar.handle(:move(shakes[step % shakes.size]), 10ms * step)
    }

    expect bar.panels().size == 2 and bar.panels()[1].highlight == 1
  }
}

// What does and doesn't end the wait.

// Recent's submenu is open, and the pointer has stopped on Save on its way there.
fn stopped_on_save() -> User {
  var user = on_recent()
  user.moves(50, 70)
  expect user.sees() == "File > Recent > _" and user.menus.deadline() == user.now + 300ms
  user
}

test "an event that does nothing else leaves a waiting row to take over on time" {
  at = Point { x: 50, y: 70 }
  event: Event = each(:release(at), :key(:char('z')), :key(:char('\u{301}')), :move(at), :tick)
  var user = stopped_on_save()
  deadline = user.menus.deadline()
  expect user.send(event) == if event is :release(_) | :tick { :ignored } else { :handled }
  expect user.sees() == "File > Recent > _" and user.menus.deadline() == deadline
  user.wait(290ms)
  expect user.sees() == "File > Save"
}

test "a key that has no row to act on leaves a waiting row to take over on time" {
  var user = User.new([Item.submenu("a", "A", [Item.separator()]), Item.command("b", "B")])
  _ = user.clicks(50, 5)
  user.moves(70, 15)
  user.keys([each(Key.enter, Key.char(' '), Key.down, Key.up, Key.home, Key.end)])
  expect user.sees() == "A > _"
  user.wait(290ms)
  expect user.sees() == "B"
}

test "the release of a click that a panel has covered leaves a waiting row to take over on time" {
  var user = User.new()
  _ = user.clicks(30, 10)
  _ = user.presses(20, 59)
  cover = Rect { x: 0, y: 40, width: 100, height: 20 }
  user.menus.set_layout(user.menus.panels()[2].id, cover, List.filled(5, cover))
  _ = user.menus.handle(:move(Point { x: 20, y: 60 }), user.now)
  expect user.releases(20, 60) == :handled and user.sees() == "File > Recent > _"
  user.wait(290ms)
  expect user.sees() == "File > Save"
}

test "if an ignored release is somewhere else, the row there is the one that takes over" {
  var user = stopped_on_save()
  expect user.releases(50, 150) == :ignored
  user.wait(290ms)
  expect user.sees() == "File > Quit"
}

test "a key that moves a highlight, or opens or closes a panel, ends the wait" {
  (key, seen) = each(
    (Key.up, "File > New"),
    (Key.char('q'), "File > Quit"),
    (Key.char('r'), "File > Recent"),
    (Key.enter, "File > Recent > Notes"),
    (Key.escape, "File > Recent"),
    (Key.menu, "_"),
  )

  var user = stopped_on_save()
  user.keys([key])
  expect user.menus.deadline() is none and user.sees() == seen
}

test "a key that changes a mark and leaves the menu open ends the wait" {
  var user = User.new([Item.submenu("a", "A", [Item.checkbox("c", "C")]), Item.command("b", "B")])
  _ = user.clicks(50, 5)
  user.keys([:down])
  user.moves(70, 15)
  expect user.menus.deadline() is not none
  expect user.send(:key(:char(' '))) == :chosen("c")
  expect user.menus.deadline() is none and user.sees() == "A > C"
}

test "a press gives the row the highlight at once, and ends the wait" {
  var user = stopped_on_save()
  expect user.presses(50, 70) == :handled
  expect user.menus.deadline() is none and user.sees() == "File > Save"
}

test "the release of a drag gives the row the highlight at once, and ends the wait" {
  var user = User.new()
  _ = user.presses(30, 10)
  user.moves(20, 50)
  user.moves(95, 125)
  expect user.sees() == "File > Recent > _"
  expect user.releases(95, 125) == :handled
  expect user.menus.deadline() is none and user.sees() == "File > Share > _"
}

test "a key ends the trip, and a click acts on the row under the pointer" {
  var user = on_recent()
  user.moves(50, 70)
  user.keys([:right])
  user.wait(1s)
  expect user.sees() == "File > Recent > Notes"

  user = on_recent()
  user.moves(50, 70)
  expect user.clicks(50, 70) == :chosen("save")
}

// An event that comes at the deadline, when no tick has been sent.

test "a rest counts even if the tick was never sent" {
  var user = on_recent()
  user.moves(50, 70)
  expect user.menus.handle(:key(:enter), user.now + 300ms) == :handled
  expect user.sees() == "File > Save"
}

fn press_late(edit user: User, key: Key) -> Outcome {
  user.now = user.menus.deadline() else panic("a wait is under way")
  user.menus.handle(:key(key), user.now)
}

fn crossing_new(take item: Item) -> User {
  var user = crossing_quit()
  user.replace_items("File", commands("New") + [recent(), item] + commands("Quit"))
  user
}

test "a late Enter doesn't choose what a change has put under the pointer, but the next does" {
  var user = crossing_new(Item.command("Delete", "Delete"))
  expect press_late(edit user, :enter) == :handled and user.sees() == "File > Delete"
  expect user.send(:key(:enter)) == :chosen("Delete")
}

test "with no change, a late Enter or Space still only lets the row take over" {
  var user = crossing_quit()
  expect press_late(edit user, each(:enter, :char(' '))) == :handled
  expect user.sees() == "File > Quit" and user.menus.deadline() is none
}

test "a late Enter or Space changes no mark of the row that takes over" {
  var user = crossing_new(Item.checkbox("Sync", "Sync"))
  expect press_late(edit user, each(:enter, :char(' '))) == :handled
  expect not user.menus.is_checked("Sync")
}

test "a late Enter or Space enters a submenu that the rest opens" {
  var user = crossing_new(submenu("Share", commands("Mail")))
  expect press_late(edit user, each(:enter, :char(' '))) == :handled
  expect user.sees() == "File > Share > Mail"
}

test "a late Enter or Space chooses the highlighted row if the rest leaves that alone" {
  var user = crossing_quit()
  user.menus.set_enabled("View", false)
  user.moves(50, -5)
  user.keys([:home])
  user.moves(70, 15)
  expect press_late(edit user, each(:enter, :char(' '))) == :chosen("New")
}

test "if the tick is sent first, Enter chooses the row that took over" {
  var user = crossing_quit()
  user.wait(300ms)
  expect user.menus.handle(:key(:enter), user.now) == :chosen("Quit")
}
