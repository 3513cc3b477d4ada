// What set_layout takes, and how long a panel keeps its layout.
import menus { Item, Point, Rect, WrongRowCount }
import ./helpers { commands, keyed_into_file, keyed_to_b, recent, submenu }

test "a layout needs a rectangle for each row, and doesn't outlast its panel" {
  var user = keyed_into_file()
  file = user.menus.panels()[1].id
  bounds = Rect { x: 0, y: 20, width: 100, height: 140 }
  expect user.menus.set_layout(file, bounds, [bounds]) fails WrongRowCount { expected: 7, given: 1 }

  user.keys([:escape])
  user.menus.set_layout(file, bounds, List.filled(7, bounds))
  _ = user.menus.handle(:key(:up), 1s)
  _ = user.menus.handle(:move(Point { x: 50, y: 70 }), 2s)
  expect user.sees() == "File > Quit"
}

test "a row that's scrolled out of its panel can't be reached" {
  var user = keyed_into_file()
  rows = List.filled_by(7, i => Rect { x: 0, y: 20 * i - 20, width: 100, height: 20 })
  user.menus.set_layout(
    user.menus.panels()[1].id,
    Rect { x: 0, y: 20, width: 100, height: 40 },
    rows,
  )
  _ = user.menus.handle(:move(Point { x: 50, y: 25 }), 1s)
  expect user.sees() == "File > Save"
  _ = user.menus.handle(:move(Point { x: 50, y: 110 }), 2s)
  expect user.sees() == "File > _"
}

test "a panel whose items change forgets its layout, and the others keep theirs" {
  var user = keyed_to_b()
  user.menus.set_items("File", commands("Quit") + [recent()] + commands("New"))
  var other = copy user
  expect user.clicks(300, 84) == :chosen("b")
  expect other.clicks(100, 84) == :handled and other.sees() == "_"
}

test "a panel keeps its layout if only its labels change" {
  var user = keyed_to_b()
  user.replace_items("Recent", commands("a") + [Item.separator()] + commands("c"))
  user.menus.set_items("Recent", [Item.command("a", "A"), Item.separator(), Item.command("c", "C")])
  expect user.clicks(300, 108) == :chosen("c")
}

test "a late layout for a removed panel isn't taken for a new one's" {
  var user = keyed_to_b()
  removed = user.menus.panels()[2].id
  for id in ["Old", "Older"] {
    user.replace_items("File", [submenu(id, commands("a"))])
    user.keys([:home, :right])
    user.menus.set_layout(removed, Rect { x: 900, y: 0, width: 9, height: 9 }, [])
    expect user.menus.panels()[2].id != removed
  }
}
