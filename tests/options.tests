import menus { Options }
import ./helpers { User, among_saves, on_recent }

test "the time that counts as a rest can be changed" {
  var user = on_recent(20, 58, Options { rest_delay: 2s })
  user.moves(50, 70)
  user.wait(1999ms)
  expect user.sees() == "File > Recent > _"
  user.wait(1ms)
  expect user.sees() == "File > Save"
}

test "the pause that ends a search can be changed" {
  var user = on_recent(20, 58, Options { typing_pause: 5s })
  user.keys([:home])
  user.types("s")
  user.wait(4s)
  user.types("h")
  expect user.sees() == "File > Share"
}

test "a step straight down is forgiven only within both the wobble and the drift" {
  options = each(Options {}, Options { wobble: 0 }, Options { drift: 1 })
  var user = on_recent(20, 58, options)
  user.moves(20, 61)
  expect user.sees() == if options == Options {} { "File > Recent > _" } else { "File > Save" }
}

test "the wobble sets how far a nudge may go" {
  wobble = each(5, 0)
  var user = among_saves(y: 30, options: Options { wobble })
  user.keys([:down])
  user.moves(30 + wobble, 30)
  expect user.sees() == "File > Save"
  user.moves(31 + wobble, 30)
  expect user.sees() == "File > Quit"
}

test "the wobble sets how far a drag has to go on before it may choose a row that was uncovered" {
  x = each(180, 181)
  var user = User.with_small_bar(overlap: 50, options: Options { wobble: 5 })
  _ = user.presses(30, 10)
  user.moves(100, 60)
  user.moves(175, 84)
  user.disable("Recent")
  user.moves(x, 84)
  expect user.releases(x, 84) == if x == 180 { :handled } else { :chosen("Quit") }
}
