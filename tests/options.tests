import menus { Item, Options }
import ./editing { commands, disable, replace_items, start }
import ./helpers { User }

fn on_recent(options: Options) -> User {
  var user = User.new(options: options)
  _ = user.clicks(30, 10)
  user.moves(20, 58)
  user
}

test "the time that counts as a rest can be changed" {
  var user = on_recent(Options { rest_delay: 2s })
  user.moves(50, 70)
  user.wait(1999ms)
  expect user.sees() == "File > Recent > _"
  user.wait(1ms)
  expect user.sees() == "File > Save"
}

test "so can the pause that ends a search" {
  var user = on_recent(Options { typing_pause: 5s })
  user.keys([:home])
  user.types("s")
  user.wait(4s)
  user.types("h")
  expect user.sees() == "File > Share"
}

test "a step straight down is forgiven only within both the wobble and the drift" {
  options = each(Options {}, Options { wobble: 0 }, Options { drift: 1 })
  var user = on_recent(options)
  user.moves(20, 61)
  expect user.sees() == if options == Options {} { "File > Recent > _" } else { "File > Save" }
}

test "the wobble sets how far a nudge may go" {
  wobble = each(5, 0)
  var user = start(options: Options { wobble })
  replace_items(edit user, "File", commands("Quit Save") + [Item.command("Save As", "Save As")])
  _ = user.clicks(30, 10)
  user.moves(30, 30)
  user.keys([:down])
  user.moves(30 + wobble, 30)
  expect user.sees() == "File > Save"
  user.moves(31 + wobble, 30)
  expect user.sees() == "File > Quit"
}

test "the wobble sets how far a drag has to go on before it may choose a row that was uncovered" {
  x = each(180, 181)
  var user = start(overlap: 50, options: Options { wobble: 5 })
  _ = user.presses(30, 10)
  user.moves(100, 60)
  user.moves(175, 84)
  disable(edit user, "Recent")
  user.moves(x, 84)
  expect user.releases(x, 84) == if x == 180 { :handled } else { :chosen("Quit") }
}
