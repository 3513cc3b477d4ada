import menus { Item }
import ./editing { keyed_to_b, labels, relabel, start }
import ./helpers { User }

test "a new label shows at once, and every panel keeps its highlight and layout" {
  var user = keyed_to_b()
  user.menus.set_label("b", "Budget")
  user.menus.set_label("File", "Document")
  expect user.sees() == "Document > Recent > Budget" and labels(user) == "a Budget c"
  expect user.clicks(300, 84) == :chosen("b")
}

test "a label in a closed menu changes without opening it" {
  var user = start()
  relabel(edit user, "Quit", "Log out")
  expect not user.menus.is_active()
  user.keys([:menu, :down])
  expect labels(user) == "New Recent Log out"
}

test "typing finds the new label, and not the old" {
  var user = start()
  user.keys([:menu, :down])
  relabel(edit user, "Quit", "Éteindre")
  user.types("q")
  expect user.sees() == "File > New"
  user.types("e")
  expect user.sees() == "File > Éteindre"
}

test "a search goes on into a label that changed under it" {
  var user = start()
  user.keys([:menu, :down])
  user.types("qu")
  relabel(edit user, "New", "Quick note")
  user.types("ick n")
  expect user.sees() == "File > Quick note"
}

test "an unknown id has no label to change, and nor does a separator" {
  var user = User.new([Item.separator()])
  id = each("nope", "")
  expect user.menus.set_label(id, "Label") fails :unknown(id)
}
