// A panel that opens, closes or moves under the pointer while the button is down.
import menus { Key, Point }
import random { Rng }
import ./helpers { User, commands, draw }

// Recent's panel is at (150, 48), so Quit is hidden beneath b.
fn dragging_to_b_over_quit() -> User {
  var user = User.with_small_bar(overlap: 50)
  _ = user.presses(30, 10)
  user.moves(100, 60)
  user.moves(175, 84)
  expect user.sees() == "File > Recent > b"
  user
}

fn close_recent(edit user: User) {
  if each(true, false) { user.disable("Recent") } else { user.keys([:escape]) }
}

test "a release doesn't choose the row that a closed submenu was hiding" {
  var user = dragging_to_b_over_quit()
  close_recent(edit user)
  user.expect_idle_release(each(175, 173, 177), 84)
}

test "it does after a drag of more than the wobble" {
  var user = dragging_to_b_over_quit()
  close_recent(edit user)
  user.moves(170, 84)
  expect user.releases(170, 84) == :chosen("Quit")
}

test "a release doesn't choose from a submenu that opened under it, until it's dragged on" {
  var user = User.with_small_bar(overlap: 50)
  _ = user.presses(30, 10)
  user.moves(175, 60)
  var further = copy user
  user.expect_idle_release(175, 60)
  expect user.sees() == "File > Recent > _"
  further.moves(180, 60)
  expect further.releases(180, 60) == :chosen("a")
}

test "a release does nothing if a redraw has put another row under it, or none" {
  var user = dragging_to_b_over_quit()
  user.look.height = each(20, 10)
  draw(edit user.menus, user.look)
  user.expect_idle_release(175, 84)
}

test "or if its row has gone and come back" {
  var user = dragging_to_b_over_quit()
  user.keys([:escape, :right])
  user.expect_idle_release(175, 84)
}

test "or if it comes before the redraw" {
  var user = dragging_to_b_over_quit()
  _ = user.menus.handle(:key(each(:escape, :right)), user.now)
  user.expect_idle_release(each(175, 176), 84)
}

test "it still chooses a row that has moved but stayed under it" {
  var user = dragging_to_b_over_quit()
  user.look.overlap = 80
  draw(edit user.menus, user.look)
  expect user.releases(175, 84) == :chosen("b")
}

test "a row that's drawn where the pointer was at a change counts as put there by it" {
  var user = dragging_to_b_over_quit()
  user.moves(100, 98)
  user.menus.set_label("a", "A")
  user.moves(100, 100)
  user.look.height = 25
  draw(edit user.menus, user.look)
  user.expect_idle_release(100, 99)
}

const panel_keys: List<Key> = [:escape, :left, :right, :right, :up, :down, :menu]

// Does any of the things that can open, close or move a panel, apart from moving the pointer.
// Returns whether it changed the items.
fn disturb(edit rng: Rng, edit user: User) -> Bool {
  before = copy user.menus
  choice = rng.below(8)
  match choice {
    0 => user.menus.set_enabled("Recent", rng.below(3) > 0)
    1 => user.menus.set_items("Recent", commands(["a b c", "b a", "a b"][rng.below(3)]))
    2 => user.look.overlap = 10 * rng.below(10)
    3 => user.look.height = 23 + rng.below(3)
    4 => user.wait(300ms)
    else => _ = user.send(:key(panel_keys[rng.below(panel_keys.size)]))
  }

  draw(edit user.menus, user.look)
  choice == 1 and user.menus != before
}

// Where the pointer was at a change, if the row that it was on is no longer there.
fn covered_point(user: User, change: (Point, Text?)?) -> Point? {
  (at, id) = try change
  if user.sees_at(at)?.id != id { at } else { none }
}

test "a drag chooses the row under it, unless a row has come or gone within the wobble" (
  seed: u32,
) {
  var rng = random.new(seed)
  for _ in 0..10 {
    var user = dragging_to_b_over_quit(), at = Point { x: 175, y: 84 }
    var swapped_at = List<Point>()
    var last_change: (Point, Text?)? = none
    for _ in 0..12 {
      is_moving = rng.below(2) == 0
      if is_moving {
        // These are the corners of the rows.
        near = if rng.below(3) > 0 {
          at
        } else {
          Point { x: 150 + 25 * rng.below(3), y: 48 + 24 * rng.below(3) }
        }

        at = Point { x: near.x + rng.below(5) - 2, y: near.y + rng.below(5) - 2 }
        swapped_at.retain(point => point.distance(at) <= 2)
        if last_change is some((point, _)) and point.distance(at) > 2 { last_change = none }
      }

      before = user.sees_at(at)
      was_covered_at = covered_point(user, last_change)
      if is_moving {
        user.moves(at.x, at.y)
      } else if disturb(edit rng, edit user) {
        if was_covered_at is some(point) { swapped_at.push(point) }
        last_change = (at, before?.id)
      }

      after = user.sees_at(at)
      if after?.id != before?.id { swapped_at.push(at) }

      var released = copy user.menus
      outcome = released.handle(:release(at), user.now)
      if not swapped_at.is_empty() or covered_point(user, last_change) is not none {
        expect outcome == :handled and released.panels() == user.menus.panels()
      } else if after is some(row) and row.kind is :command {
        expect outcome == :chosen(row.id)
      }
    }
  }
}
