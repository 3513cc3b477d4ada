// A move within the wobble, on the same row, after a key that had an effect.
import menus { Item, Key, Point }
import random
import ./helpers { Look, User, among_saves }

// The pointer is at (30, y), which is on Quit.
fn typing_save(y: Int = 30) -> User {
  var user = among_saves(y)
  user.types("save")
  user
}

fn keyed_away_from_quit() -> User {
  var user = User.with_small_bar()
  _ = user.clicks(30, 10)
  user.moves(100, 84)
  user.keys([:up, :right, :down])
  user
}

test "a nudge doesn't end a search, so its Space is still a letter" {
  var user = typing_save()
  user.moves(31, 30)
  expect user.sees() == "File > Save"
  user.types(" as")
  expect user.send(:key(:enter)) == :chosen("Save As")
}

test "a nudge is measured from where the pointer was at the key" {
  var user = typing_save()
  for x in 31..=33 {
    user.moves(x, 30)
    expect user.sees() == if x < 33 { "File > Save" } else { "File > Quit" }
  }
}

test "a nudge is measured from the last key that had an effect" {
  (typed, seen) = each((" ", "File > Save As"), ("z", "File > Quit"))
  var user = typing_save()
  user.moves(32, 30)
  user.types(typed)
  user.moves(34, 30)
  expect user.sees() == seen
}

test "a move onto another row is no nudge, and nor is the move back" {
  var user = typing_save(y: 47)
  user.keys([:end])
  user.moves(30, 48)
  expect user.sees() == "File > Save"
  user.moves(30, 47)
  expect user.sees() == "File > Quit"
}

test "a nudge starts no wait, but a click still acts" {
  var user = keyed_away_from_quit()
  user.moves(101, 84)
  expect user.menus.deadline() is none
  user.wait(400ms)
  var clicking = copy user
  expect user.send(:key(:enter)) == :chosen("b")
  expect clicking.clicks(101, 84) == :chosen("Quit")
}

test "a nudge leaves the highlight alone in a panel that a key opened under the pointer" {
  var user = User.with_small_bar(overlap: 50)
  _ = user.clicks(30, 10)
  user.moves(175, 84)
  user.keys([:up, :right])
  user.moves(176, 84)
  expect user.sees() == "File > Recent > a"
  user.keys([:left])
  user.moves(175, 84)
  expect user.sees() == "File > Recent"
}

test "a nudge starts no wait after a Space that only changed a mark" {
  var user = User.new([Item.submenu("a", "A", [Item.checkbox("c", "C")]), Item.command("b", "B")])
  _ = user.clicks(50, 5)
  user.keys([:down])
  user.moves(70, 15)
  expect user.send(:key(:char(' '))) == :chosen("c")
  user.moves(70, 16)
  expect user.menus.deadline() is none and user.sees() == "A > C"
}

test "once a press or a release has acted, a small move is no nudge" {
  var user = User.with_small_bar(overlap: 50)
  _ = user.presses(30, 10)
  user.menus.set_enabled("Recent", false)
  user.moves(175, 60)
  user.menus.set_enabled("Recent", true)
  user.keys([:down])
  _ = if each(true, false) { user.presses(175, 60) } else { user.releases(175, 60) }
  user.moves(176, 60)
  expect user.sees() == "File > Recent > a"
}

const any_keys: List<Key> = [
  :up,
  :down,
  :left,
  :right,
  :enter,
  :escape,
  :menu,
  :char('s'),
  :char('h'),
  :char(' '),
]

test "keys do the same with nudges between them as without" (seed: u32) {
  var rng = random.new(seed)
  for _ in 0..10 {
    // Every edge is further than the wobble from these points.
    at = Point { x: 5 + 10 * rng.below(25), y: 7 + 10 * rng.below(17) }
    var steady = User.new(look: Look { overlap: 10 * rng.below(5) })
    _ = steady.clicks(30, 10)
    steady.moves(at.x, at.y)
    steady.keys([:escape])

    var nudged = copy steady
    for _ in 0..20 {
      nudged.moves(at.x + rng.below(3), at.y - rng.below(3))
      expect nudged.menus.panels() == steady.menus.panels() and nudged.menus.deadline() is none
      if rng.below(4) == 0 { nudged.wait(400ms) }
      steady.now = nudged.now
      key = any_keys[rng.below(any_keys.size)]
      expect nudged.send(:key(key)) == steady.send(:key(key))
    }
  }
}
