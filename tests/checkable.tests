import menus { Item, Key, Menus }
import ./helpers { User }

fn view_menu() -> User {
  User.new([
    Item.submenu("view", "View", [
      Item.checkbox("ruler", "Ruler"),
      Item.checkbox("grid", "Grid", is_checked: true),
      Item.radio("light", "Light", "theme", is_checked: true),
      Item.radio("dark", "Dark", "theme"),
      Item.radio("small", "Small", "size"),
    ]),
  ])
}

fn choose_row(edit user: User, row: Size) {
  user.keys([:menu, :down])
  user.keys(List.filled(row, Key.down))
  expect user.send(:key(:enter)) is :chosen(_)
}

// The labels that are drawn with a check mark.
fn checked_labels(edit user: User) -> Text {
  user.keys([:menu, :down])
  rows = user.menus.panels()[1].rows.filter(row => row.is_checked)
  user.menus.close()
  rows.map(row => row.label).join(" ")
}

test "choosing a checkbox flips it alone" {
  var user = view_menu()
  expect checked_labels(edit user) == "Grid Light"
  choose_row(edit user, 0)
  expect checked_labels(edit user) == "Ruler Grid Light" and user.menus.is_checked("ruler")
  choose_row(edit user, 1)
  expect checked_labels(edit user) == "Ruler Light" and not user.menus.is_checked("grid")
}

test "choosing a radio item unchecks the rest of its own group, and never itself" {
  var user = view_menu()
  choose_row(edit user, 4)
  choose_row(edit user, 3)
  expect checked_labels(edit user) == "Grid Dark Small"
  choose_row(edit user, 3)
  expect checked_labels(edit user) == "Grid Dark Small"
}

test "the program can set marks, even on a disabled item" {
  var user = view_menu()
  user.menus.set_enabled("dark", false)
  user.menus.set_checked("dark", true)
  user.menus.set_checked("light", false)
  user.menus.set_checked("grid", false)
  expect checked_labels(edit user) == "Dark"
  user.menus.set_checked("dark", false)
  expect checked_labels(edit user) == ""
}

test "only a checkable item has a mark" {
  var user = view_menu()
  expect user.menus.set_checked("view", true) fails :not_checkable("view")
  expect user.menus.is_checked("nope") fails :unknown("nope")
}

test "a radio group can't start with two checked" {
  expect Menus.new([
    Item.radio("a", "A", "g", true),
    Item.radio("b", "B", "g", true),
  ]) fails :two_checked("g")
}

test "space changes a mark and leaves the menu open" {
  var user = view_menu()
  user.keys([:menu, :down])
  expect user.send(:key(:char(' '))) == :chosen("ruler")
  expect user.sees() == "View > Ruler" and user.menus.is_checked("ruler")
  expect user.send(:key(:char(' '))) == :chosen("ruler")
  expect not user.menus.is_checked("ruler")
}
