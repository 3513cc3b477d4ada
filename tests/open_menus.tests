// What a change does to the panels that are open, and to a wait.
import menus { Item }
import ./helpers { User, commands, crossing_quit, file_items, keyed_to_b, recent, submenu }

test "a highlight follows its item" {
  var user = keyed_to_b()
  user.replace_items("Recent", commands("d a b"))
  expect user.menus.panels()[2].highlight == 2
  expect user.send(:key(:enter)) == :chosen("b")
}

test "a highlight goes with its item, and its panel stays open" {
  var user = keyed_to_b()
  user.replace_items("Recent", commands("a c"))
  expect user.sees() == "File > Recent > _"
  expect user.send(:key(:enter)) == :handled and user.sees() == "File > Recent > _"
}

test "a highlight goes if its item changes its kind, moves to another panel or is disabled" {
  var user = keyed_to_b()
  b = each(
    Item.checkbox("b", "b"),
    submenu("More", commands("b")),
    Item.command("b", "b").disabled(),
  )
  user.replace_items("Recent", commands("a") + [b])
  expect user.sees() == "File > Recent > _"
}

test "every submenu of the chain stays open under its id, wherever its row goes" {
  var user = keyed_to_b()
  ids = user.menus.panels().map(panel => panel.id)
  user.replace_bar([submenu("Edit", []), submenu("File", [recent()])])
  expect user.sees() == "File > Recent > b" and user.menus.panels().map(panel => panel.id) == ids
}

test "a submenu closes when its row loses the highlight, and the menus do when a title does" {
  var user = keyed_to_b()
  user.replace_items("File", [each(submenu("More", [recent()]), recent().disabled())])
  expect user.sees() == "File > _"
  user.replace_bar([each(submenu("Other", file_items()), submenu("File", []).disabled())])
  expect user.sees() == "_" and not user.menus.is_active()
}

test "an emptied submenu stays open" {
  var user = keyed_to_b()
  user.replace_items("Recent", [])
  expect user.sees() == "File > Recent > _" and user.menus.panels()[2].rows.is_empty()
}

test "a new submenu doesn't get the id of a panel that an earlier change removed" {
  var user = User.with_small_bar()
  user.keys([:menu, :down, :down, :right])
  var ids = Set.of([user.menus.panels()[2].id])
  for id in ["Old", "Older"] {
    user.replace_items("File", [])
    user.replace_items("File", [submenu(id, commands("d"))])
    user.keys([:home, :right])
    expect ids.add(user.menus.panels()[2].id)
  }
}

test "a change highlights nothing under a still pointer" {
  var user = User.with_small_bar()
  _ = user.clicks(30, 10)
  user.moves(100, 36)
  user.replace_items("File", [recent()])
  user.moves(100, 36)
  user.wait(1s)
  expect user.sees() == "File > _"
}

test "a change on the way to a submenu leaves it open, and leaves the deadline" {
  var user = crossing_quit()
  id = user.menus.panels()[2].id
  user.replace_items("Recent", commands("a b c d"))
  expect user.sees() == "File > Recent > _" and user.menus.panels()[2].id == id
  expect user.menus.deadline() == user.now + 300ms
  user.moves(190, 87)
  user.moves(300, 130)
  expect user.sees() == "File > Recent > d"
}

test "the row that's under the pointer at the deadline takes over" {
  var user = crossing_quit()
  user.wait(200ms)
  user.replace_items("File", commands("New") + [recent()] + commands("Close Quit"))
  user.wait(99ms)
  expect user.sees() == "File > Recent > _"
  user.wait(1ms)
  expect user.sees() == "File > Close"
}

test "a trembling hand comes to rest, though the submenu that it faces keeps changing size" {
  var user = crossing_quit()
  for step in 0..60 {
    user.replace_items("Recent", commands(if step % 3 == 0 { "a b c d" } else { "a b c" }))
    user.moves(150 + step % 2, 75)
  }

  expect user.sees() == "File > Quit"
}

test "a slow line keeps a submenu open all the way, though that keeps changing size" {
  var user = User.with_small_bar()
  _ = user.clicks(30, 10)
  user.moves(100, 70)
  rise = each(5, 20, 45)
  for step in 1..=100 {
    user.moves(100 + step, 70 + step * rise / 100)
    user.replace_items("Recent", commands(if step % 3 == 0 { "a b c d" } else { "a b c" }))
    user.wait(280ms)
    expect user.sees().starts_with("File > Recent >")
  }
}
