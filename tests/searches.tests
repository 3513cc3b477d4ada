// When a search goes on, what ends it, and what Space does meanwhile.
import menus { Item, Outcome }
import random { Rng }
import ./helpers { User, among_saves, commands, keyed_into_file, list_of }

test "a pause of a second, or another key, ends the search" {
  labels = ["Top", "Send", "Exit"]
  pause = each(989ms, 990ms)
  var user = list_of(labels)
  user.types("s")
  user.wait(pause)
  user.types("e")
  expect user.sees() == if pause == 989ms { "M > Send" } else { "M > Exit" }

  user = list_of(labels)
  user.types("s")
  user.keys([:up, :down])
  user.types("e")
  expect user.sees() == "M > Exit"
}

test "a key ends the search even if it doesn't move the highlight" {
  var user = list_of(["Top", "Send"])
  user.types("s")
  user.keys([:end])
  expect user.send(:key(:char(' '))) == :chosen("Send")
}

// The pointer moves during a search.

test "pointing at another row ends a search" {
  var user = keyed_into_file()
  user.types("q")
  user.moves(50, 70)
  expect user.send(:key(:char(' '))) == :chosen("save")
}

test "pointing at the row with the same number in another panel ends a search" {
  var user = keyed_into_file()
  user.keys([:down, :right])
  user.types("p")
  expect user.sees() == "File > Recent > Plan"
  user.moves(10, 70)
  expect user.sees() == "File > Save"
  expect user.send(:key(:char(' '))) == :chosen("save")
}

test "a search stays ended when the pointer comes back to its row" {
  var user = keyed_into_file()
  user.types("q")
  if each(true, false) {
    user.moves(50, 70)
  } else {
    user.menus.close()
    _ = user.clicks(30, 10)
  }

  user.moves(50, 150)
  expect user.send(:key(:char(' '))) == :chosen("quit")
}

test "a search goes on while the pointer stays on its row" {
  var user = keyed_into_file()
  user.moves(50, 70)
  user.keys([:home])
  user.types("s")
  user.moves(53, 71)
  user.types("h")
  expect user.sees() == "File > Share"
}

test "a Space is still part of a search after the pointer has moved within its row" {
  var user = among_saves(y: 60)
  user.keys([:home])
  user.types("save")
  user.moves(40, 60)
  expect user.send(:key(:char(' '))) == :handled and user.sees() == "File > Save As"
}

// Space comes during a search.

test "a space is part of a search, and otherwise chooses" {
  var user = list_of(["Top", "Save", "Save As"])
  user.types("save a")
  expect user.sees() == "M > Save As"
  user.types("x ")
  user.wait(1s)
  expect user.send(:key(:char(' '))) == :chosen("Save As")
  expect user.sees() == "_"
}

fn in_view_menu() -> User {
  var user = User.new([
    Item.submenu("view", "View", [
      Item.checkbox("grid", "Grid"),
      Item.checkbox("ruler", "Ruler"),
      Item.command("save", "Save"),
      Item.command("save_as", "Save As"),
    ]),
  ])

  user.keys([:menu, :down])
  user
}

// The key comes 500 ms after the last event.
fn tap(edit user: User, typed: Char) -> Outcome {
  user.wait(490ms)
  user.send(:key(:char(typed)))
}

test "a Space that continues no label ends the search, and the next ones choose" {
  var user = in_view_menu()
  for typed in "r ".chars { expect tap(edit user, typed) == :handled }
  expect not user.menus.is_checked("ruler") and not user.menus.is_checked("grid")
  for is_checked in [true, false] {
    expect tap(edit user, ' ') == :chosen("ruler")
    expect user.menus.is_checked("ruler") == is_checked and user.sees() == "View > Ruler"
  }
}

test "a Space that continues a label is a letter, and it takes another to end the search" {
  var user = in_view_menu()
  for typed in "save".chars { expect tap(edit user, typed) == :handled }
  for _ in 0..2 {
    expect tap(edit user, ' ') == :handled and user.sees() == "View > Save As"
  }

  expect tap(edit user, ' ') == :chosen("save_as") and user.sees() == "_"
}

test "typing a disabled label with a space in it chooses nothing" {
  var user = in_view_menu()
  user.menus.set_enabled("save_as", false)
  for typed in "save as".chars { expect tap(edit user, typed) == :handled }
  expect user.sees() == "View > Save"
}

// It starts and ends with a letter, and may have runs of spaces between.
fn random_label(edit rng: Rng) -> Text {
  var label: Text = ["a", "b"][rng.below(2)]
  for _ in 0..rng.below(3) { label.add(["a", "b", " a", " b", "  a"][rng.below(5)]) }
  label
}

test "Space goes on with a search while a label does, then ends it, and then chooses" (seed: u32) {
  var rng = random.new(seed)
  for _ in 0..20 {
    labels = List.filled_by(1 + rng.below(5), _ => random_label(edit rng))
    is_enabled = List.filled_by(labels.size, row => row == 0 or rng.below(3) > 0)
    enabled = List.filled_by(labels.size, row => row).filter(row => is_enabled[row])
    items = List.filled_by(labels.size, row => Item {
      ..Item.command("{row}", labels[row]),
      is_enabled: is_enabled[row],
    })

    var user = User.new([Item.submenu("m", "M", items)])
    user.keys([:menu, :down])

    // The search is for the start of an enabled label, or for a letter that none has.
    label = labels[enabled[rng.below(enabled.size)]]
    var typed: Text = if rng.below(6) == 0 { "z" } else { label[..1 + rng.below(label.size)] }
    user.types(typed)
    while enabled.any(row => labels[row].starts_with("{typed} ")) {
      typed.add(" ")
      expect tap(edit user, ' ') == :handled
      expect user.sees().starts_with("M > {typed}")
    }

    panels = user.menus.panels()
    expect tap(edit user, ' ') == :handled and user.menus.panels() == panels
    row = panels[1].highlight else panic("the first row is enabled")
    expect user.menus.handle(:key(:char(' ')), user.now) == :chosen("{row}")
  }
}

// The items change during a search.

fn clicked_on_menu_of(ids: Str) -> User {
  var user = User.with_small_bar()
  user.replace_items("File", commands(ids))
  _ = user.clicks(30, 10)
  user
}

fn type_slowly(edit user: User, text: Str) {
  for typed in text.chars {
    user.wait(90ms)
    user.keys([:char(typed)])
  }
}

test "a search follows its highlight when a change moves it to another row" {
  var user = User.with_small_bar()
  user.keys([:menu, :down])
  user.relabel("Quit", "Log out")
  type_slowly(edit user, "log")
  user.replace_items("File", [Item.command("Quit", "Log out")] + commands("New"))
  type_slowly(edit user, " out")
  expect user.menus.panels()[1].highlight == 0
  expect user.send(:key(:enter)) == :chosen("Quit")
}

test "the Space that ends a search chooses nothing after a change has moved its row" {
  var user = clicked_on_menu_of("one two")
  user.types("t")
  user.replace_items("File", commands("two one"))
  expect user.send(:key(:char(' '))) == :handled
  expect user.send(:key(:char(' '))) == :chosen("two")
}

test "a search that has found nothing yet goes on among the new labels" {
  var user = clicked_on_menu_of("one")
  user.types("t")
  user.replace_items("File", commands("west two"))
  user.types("w")
  expect user.sees() == "File > two"
}

test "a search ends when the change takes its highlight away" {
  var user = clicked_on_menu_of("ten")
  user.types("t")
  user.replace_items("File", commands("two west"))
  user.types("w")
  expect user.sees() == "File > west"
}

test "a search that the pointer ended doesn't come back with the highlight" {
  var user = clicked_on_menu_of("ten one two west")
  user.types("t")
  user.moves(100, 60)
  user.replace_items("File", commands("one ten two west"))
  user.types("w")
  expect user.sees() == "File > west"
}

test "a change doesn't put off the pause that ends a search" {
  var user = clicked_on_menu_of("ten two west")
  user.types("t")
  user.wait(990ms)
  user.replace_items("File", commands("two ten west"))
  user.types("w")
  expect user.sees() == "File > west"
}

test "after a change, one letter goes on to visit every match in the new order" {
  var user = clicked_on_menu_of("a1 a2 a3")
  user.types("aa")
  user.replace_items("File", commands("a2 b a4 a1 a3"))
  for expected in ["a4", "a1", "a3", "a2"] {
    user.types("a")
    expect user.sees() == "File > {expected}"
  }
}

test "a search goes on into a label that changed under it" {
  var user = User.with_small_bar()
  user.keys([:menu, :down])
  user.types("qu")
  user.relabel("New", "Quick note")
  user.types("ick n")
  expect user.sees() == "File > Quick note"
}
