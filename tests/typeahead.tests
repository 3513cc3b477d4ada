// Which row typing finds.
import menus { Item }
import unicode
import ./helpers { User, list_of }

fn found_by_typing(labels: [Str], typed: Str) -> Text {
  var user = list_of(labels)
  user.types(typed)
  user.sees().trim_prefix("M > ")
}

test "one letter cycles through the enabled matches, and opens no submenu" {
  var user = User.new()
  user.keys([:menu, :down])
  for label in ["Save", "Share", "Save", "Share"] {
    user.types("s")
    expect user.sees() == "File > {label}"
  }
}

test "more letters narrow the search, and stay on a row that still matches" {
  expect found_by_typing(["Top", "Save", "Send", "Select"], "se") == "Send"
  expect found_by_typing(["Top", "Save", "Send", "Select"], "sel") == "Select"
  expect found_by_typing(["Top", "Select", "Send"], "se") == "Select"
  expect found_by_typing(["Save", "Send"], "sa") == "Save"
}

test "typing the whole of the highlighted label goes on to a longer one that starts with it" {
  var user = list_of(["Quit", "Save", "Save As"])
  user.keys([:down])
  user.types("save")
  expect user.sees() == "M > Save As"
}

test "a doubled letter cycles, but a word that starts with one can still be typed" {
  expect found_by_typing(["Top", "Aardvark", "Ant", "Ape"], "aa") == "Ant"
  expect found_by_typing(["Top", "Aardvark", "Ant", "Ape"], "aar") == "Aardvark"
  expect found_by_typing(["Top", "Bold", "Book", "Open"], "boo") == "Book"
}

test "a letter that continues no label starts over" {
  expect found_by_typing(["Top", "Save", "Send"], "x") == "Top"
  expect found_by_typing(["Top", "Save", "Send"], "xss") == "Send"
  expect found_by_typing(["Top", "Save", "Send"], "sat") == "Top"
}

test "a letter that's repeated in the middle of a search goes on to cycle" {
  var user = list_of(["Top", "Add", "Save", "Apply"])
  user.types("sa")
  for label in ["Apply", "Add", "Apply"] {
    user.types("a")
    expect user.sees() == "M > {label}"
  }
}

test "a search ignores case, accents and indentation" {
  expect found_by_typing(["Top", "Édition"], "ed") == "Édition"
  expect found_by_typing(["Top", "Exit", "Edit"], "e\u{301}D") == "Edit"
  expect found_by_typing(["Top", "Ébène", "Exit"], "Eé") == "Exit"
  expect found_by_typing(["Top", "Strand", "Straße"], "straß") == "Straße"
  expect found_by_typing(["Top", "  Правка"], "п") == "  Правка"
}

test "repeating a letter visits Japanese and Korean labels in either form" {
  (typed, composed, decomposed) = each(
    ("\u{30ac}", "\u{30ac}\u{30e0}", "\u{30ab}\u{3099}\u{30b9}"),
    ("\u{d30c}", "\u{d30c}", "\u{1111}\u{1161}"),
  )

  var user = list_of(["New", composed, decomposed])
  for row in [1, 2, 1, 2] {
    user.types(typed)
    expect user.menus.panels()[1].highlight == row
  }
}

test "each character that has another form finds a label in any of them" {
  var user = list_of(["New", "given", "composed", "decomposed"])
  for code in 0..0x30000 {
    typed: Text = "{Char.of(u32(code)) else continue}"
    if unicode.nfd(typed) == typed { continue }

    // The # comes first since a lone accent or a space starts no search.
    for row, form in [typed, unicode.nfc(typed), unicode.nfd(typed)] {
      user.menus.set_label(["given", "composed", "decomposed"][row], "#{form}{row}")
      user.keys([:home])
      user.types("#{typed}{row}")
      expect user.menus.panels()[1].highlight == row + 1
    }
  }
}

test "part of a letter finds it in neither form, and all of its parts find it in both" {
  (part, rest) = each(("\u{30ab}", "\u{3099}"), ("\u{d30c}", "\u{11af}"))
  label = each(unicode.nfc(part + rest), unicode.nfd(part + rest))
  expect found_by_typing(["New", label], part) == "New"
  expect found_by_typing(["New", label], part + rest) == label
}

test "some letters match only in their own case" {
  expect found_by_typing(["Top", "Ɫa", "ɫb"], "ɫ") == "ɫb"
  expect found_by_typing(["Top", "ɫb", "Ɫa"], "Ɫ") == "Ɫa"
}

test "letters search the bar when no drop-down is open" {
  var user = User.new()
  expect user.send(:key(:char('e'))) == :ignored
  user.keys([:menu])
  user.types("et")
  expect user.sees() == "Edit"
}

data Fruit { starts_with_a: Bool, is_enabled: Bool }

test "repeating a letter visits each enabled match in order, at any pace" (
  fruits: List<Fruit>,
  pauses: List<Bool>,
) {
  var items = List<Item>(), expected = List<Size>()
  for row, fruit in fruits {
    item = Item.command("{row}", if fruit.starts_with_a { "Aa{row}" } else { "Ba{row}" })
    items.push(if fruit.is_enabled { item } else { item.disabled() })
    if fruit.starts_with_a and fruit.is_enabled { expected.push(row + 1) }
  }

  var user = User.new([Item.submenu("m", "M", [Item.command("top", "Top")] + items)])
  user.keys([:menu, :down])
  for turn, row in expected + expected {
    if pauses.get(turn) == true { user.wait(2s) }
    user.types("a")
    expect user.menus.panels()[1].highlight == row
  }
}
