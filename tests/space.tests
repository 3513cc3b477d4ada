// What Space does during a search.
import menus { Item, Outcome }
import ./helpers { User }

fn in_view_menu() -> User {
  var user = User.new([
    Item.submenu("view", "View", [
      Item.checkbox("grid", "Grid"),
      Item.checkbox("ruler", "Ruler"),
      Item.command("save", "Save"),
      Item.command("save_as", "Save As"),
    ]),
  ])

  user.keys([:menu, :down])
  user
}

// The key comes 500 ms after the last event.
fn tap(edit user: User, typed: Char) -> Outcome {
  user.wait(490ms)
  user.send(:key(:char(typed)))
}

test "a Space that continues no label ends the search, and the next ones choose" {
  var user = in_view_menu()
  for typed in "r ".chars { expect tap(edit user, typed) == :handled }
  expect not user.menus.is_checked("ruler") and not user.menus.is_checked("grid")
  for is_checked in [true, false] {
    expect tap(edit user, ' ') == :chosen("ruler")
    expect user.menus.is_checked("ruler") == is_checked and user.sees() == "View > Ruler"
  }
}

test "a Space that continues a label is a letter, and it takes another to end the search" {
  var user = in_view_menu()
  for typed in "save".chars { expect tap(edit user, typed) == :handled }
  for _ in 0..2 {
    expect tap(edit user, ' ') == :handled and user.sees() == "View > Save As"
  }

  expect tap(edit user, ' ') == :chosen("save_as") and user.sees() == "_"
}

test "typing a disabled label with a space in it chooses nothing" {
  var user = in_view_menu()
  user.menus.set_enabled("save_as", false)
  for typed in "save as".chars { expect tap(edit user, typed) == :handled }
  expect user.sees() == "View > Save"
}
