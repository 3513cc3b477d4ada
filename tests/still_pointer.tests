// A panel that opens, closes or moves under the pointer while the button is down.
import ./editing { disable, expect_idle_release, start }
import ./helpers { User, draw }

// Recent's panel is at (150, 48), so Quit is hidden beneath b.
fn dragging_to_b() -> User {
  var user = start(overlap: 50)
  _ = user.presses(30, 10)
  user.moves(100, 60)
  user.moves(175, 84)
  expect user.sees() == "File > Recent > b"
  user
}

fn close_recent(edit user: User) {
  if each(true, false) { disable(edit user, "Recent") } else { user.keys([:escape]) }
}

test "a release doesn't choose the row that a closed submenu was hiding" {
  var user = dragging_to_b()
  close_recent(edit user)
  expect_idle_release(edit user, each(175, 173, 177), 84)
}

test "it does after a drag of more than the wobble" {
  var user = dragging_to_b()
  close_recent(edit user)
  user.moves(170, 84)
  expect user.releases(170, 84) == :chosen("Quit")
}

test "a release doesn't choose from a submenu that opened under it, until it's dragged on" {
  var user = start(overlap: 50)
  _ = user.presses(30, 10)
  user.moves(175, 60)
  var further = copy user
  expect_idle_release(edit user, 175, 60)
  expect user.sees() == "File > Recent > _"
  further.moves(180, 60)
  expect further.releases(180, 60) == :chosen("a")
}

test "a release does nothing if a redraw has put another row under it, or none" {
  var user = dragging_to_b()
  user.look.height = each(20, 10)
  draw(edit user.menus, user.look)
  expect_idle_release(edit user, 175, 84)
}

test "or if its row has gone and come back" {
  var user = dragging_to_b()
  user.keys([:escape, :right])
  expect_idle_release(edit user, 175, 84)
}

test "or if it comes before the redraw" {
  var user = dragging_to_b()
  _ = user.menus.handle(:key(each(:escape, :right)), user.now)
  expect_idle_release(edit user, each(175, 176), 84)
}

test "it still chooses a row that has moved but stayed under it" {
  var user = dragging_to_b()
  user.look.overlap = 80
  draw(edit user.menus, user.look)
  expect user.releases(175, 84) == :chosen("b")
}
