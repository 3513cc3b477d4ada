import menus { Menus, Options }
import ./helpers { User, draw, sample }

fn on_recent(options: Options) -> User {
  var user = User { menus: Menus.new(sample(), options) }
  draw(edit user.menus)
  _ = user.clicks(30, 10)
  user.moves(20, 58)
  user
}

test "the time that counts as a rest can be changed" {
  var user = on_recent(Options { rest_delay: 2s })
  user.moves(50, 70)
  user.wait(1999ms)
  expect user.sees() == "File > Recent > _"
  user.wait(1ms)
  expect user.sees() == "File > Save"
}

test "so can the pause that ends a search" {
  var user = on_recent(Options { typing_pause: 5s })
  user.keys([:home])
  user.types("s")
  user.wait(4s)
  user.types("h")
  expect user.sees() == "File > Share"
}

test "a step straight down is forgiven only within both the wobble and the drift" {
  options = each(Options {}, Options { wobble: 0 }, Options { drift: 1 })
  var user = on_recent(options)
  user.moves(20, 61)
  expect user.sees() == if options == Options {} { "File > Recent > _" } else { "File > Save" }
}
