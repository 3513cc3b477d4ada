import menus { Item }
import ./helpers { User, keyed_to_b }

test "a new label shows at once, and every panel keeps its highlight and layout" {
  var user = keyed_to_b()
  user.menus.set_label("b", "Budget")
  user.menus.set_label("File", "Document")
  expect user.sees() == "Document > Recent > Budget" and user.labels() == "a Budget c"
  expect user.clicks(300, 84) == :chosen("b")
}

test "a label in a closed menu changes without opening it" {
  var user = User.with_small_bar()
  user.relabel("Quit", "Log out")
  expect not user.menus.is_active()
  user.keys([:menu, :down])
  expect user.labels() == "New Recent Log out"
}

test "typing finds the new label, and not the old" {
  var user = User.with_small_bar()
  user.keys([:menu, :down])
  user.relabel("Quit", "Éteindre")
  user.types("q")
  expect user.sees() == "File > New"
  user.types("e")
  expect user.sees() == "File > Éteindre"
}

test "an unknown id has no label to change, and nor does a separator" {
  var user = User.new([Item.separator()])
  id = each("nope", "")
  expect user.menus.set_label(id, "Label") fails :unknown(id)
}
