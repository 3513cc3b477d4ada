// A search that's under way when the items change.
import menus { Item }
import ./helpers { User, commands }

fn clicked_on_menu_of(ids: Str) -> User {
  var user = User.with_small_bar()
  user.replace_items("File", commands(ids))
  _ = user.clicks(30, 10)
  user
}

fn type_slowly(edit user: User, text: Str) {
  for typed in text.chars {
    user.wait(90ms)
    user.keys([:char(typed)])
  }
}

test "a search follows its highlight to another row" {
  var user = User.with_small_bar()
  user.keys([:menu, :down])
  user.relabel("Quit", "Log out")
  type_slowly(edit user, "log")
  user.replace_items("File", [Item.command("Quit", "Log out")] + commands("New"))
  type_slowly(edit user, " out")
  expect user.menus.panels()[1].highlight == 0
  expect user.send(:key(:enter)) == :chosen("Quit")
}

test "the Space that ends it still chooses nothing" {
  var user = clicked_on_menu_of("one two")
  user.types("t")
  user.replace_items("File", commands("two one"))
  expect user.send(:key(:char(' '))) == :handled
  expect user.send(:key(:char(' '))) == :chosen("two")
}

test "a search that has found nothing yet goes on among the new labels" {
  var user = clicked_on_menu_of("one")
  user.types("t")
  user.replace_items("File", commands("west two"))
  user.types("w")
  expect user.sees() == "File > two"
}

test "a search ends when the change takes its highlight away" {
  var user = clicked_on_menu_of("ten")
  user.types("t")
  user.replace_items("File", commands("two west"))
  user.types("w")
  expect user.sees() == "File > west"
}

test "a search that the pointer ended doesn't come back with the highlight" {
  var user = clicked_on_menu_of("ten one two west")
  user.types("t")
  user.moves(100, 60)
  user.replace_items("File", commands("one ten two west"))
  user.types("w")
  expect user.sees() == "File > west"
}

test "a change doesn't put off the pause that ends a search" {
  var user = clicked_on_menu_of("ten two west")
  user.types("t")
  user.wait(990ms)
  user.replace_items("File", commands("two ten west"))
  user.types("w")
  expect user.sees() == "File > west"
}

test "one letter goes on to visit every match in the new order" {
  var user = clicked_on_menu_of("a1 a2 a3")
  user.types("aa")
  user.replace_items("File", commands("a2 b a4 a1 a3"))
  for expected in ["a4", "a1", "a3", "a2"] {
    user.types("a")
    expect user.sees() == "File > {expected}"
  }
}
