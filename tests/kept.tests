// Which items a new list keeps, what they keep, and which lists are refused.
import menus { Item, Menus }
import sim
import ./helpers {
  User, commands, file_items, keyed_to_b, radio, recent, small_bar, submenu, view_items,
}

fn checked_among(user: User, ids: Str) -> Text {
  ids.words().filter(id => user.menus.is_checked(id)).join(" ")
}

fn file_ending_in(take quit: Item) -> List<Item> { commands("New") + [recent(), quit] }

test "a kept item keeps its mark and stays disabled, and a removed one is forgotten" {
  var user = User.with_small_bar()
  user.keys([:menu, :right, :down])
  expect user.send(:key(:enter)) == :chosen("Ruler")
  user.menus.set_enabled("Quit", false)
  user.replace_bar(small_bar() + [submenu("Help", [])])
  expect user.menus.is_checked("Ruler") and not user.menus.is_enabled("Quit")

  user.replace_items("File", file_ending_in(Item.command("Quit", "Quit").disabled()))
  expect not user.menus.is_enabled("Quit")
  user.replace_items("File", file_items())
  expect user.menus.is_enabled("Quit")

  user.replace_items("View", [])
  expect user.menus.is_checked("Ruler") fails :unknown("Ruler")
  user.replace_items("View", view_items())
  expect not user.menus.is_checked("Ruler")
}

test "an item that the program enabled stays so while the lists go on calling it disabled" {
  list = file_ending_in(Item.command("Quit", "Quit").disabled())
  var user = User.with_small_bar()
  user.replace_items("File", list)
  expect not user.menus.is_enabled("Quit")
  user.menus.set_enabled("Quit", true)
  user.replace_items("File", list.reversed())
  expect user.menus.is_enabled("Quit")
}

test "only a new radio item's mark is taken from the list" {
  var user = User.with_small_bar()
  user.replace_items("View", [radio("One"), radio("Two", true)])
  expect checked_among(user, "One Two") == "One"
  user.replace_items("View", [radio("One"), radio("Two"), radio("Three", true)])
  expect checked_among(user, "One Two Three") == "Three"
  user.replace_items("View", [radio("One", true), radio("Two")])
  expect checked_among(user, "One Two") == ""
}

test "a new radio item that's checked unchecks its group in other menus" {
  var user = User.with_small_bar()
  user.replace_items("Recent", [radio("Three", true)])
  expect checked_among(user, "One Two Three") == "Three"
}

test "an item is kept wherever it moves in the replaced part" {
  var user = User.with_small_bar()
  user.menus.set_checked("Ruler", true)
  user.menus.set_enabled("b", false)
  user.replace_bar([submenu("Recent", [submenu("File", view_items())])] + commands("b"))
  expect checked_among(user, "Ruler One Two") == "Ruler One" and not user.menus.is_enabled("b")
  expect user.menus.is_enabled("a") fails :unknown("a")
}

test "an item of another kind or group starts as it's given" {
  var user = User.with_small_bar()
  user.menus.set_enabled("One", false)
  user.replace_items("View", [each(Item.checkbox("One", "One"), Item.radio("One", "One", "other"))])
  expect user.menus.is_enabled("One") and not user.menus.is_checked("One")
  user.replace_items("View", [radio("One"), Item.checkbox("Ruler", "Ruler", true)])
  expect checked_among(user, "Ruler One") == "Ruler"
}

test "a refused change gives its reason, and leaves the highlights and layouts alone" {
  var user = keyed_to_b()
  before = user.menus.panels()
  expect user.menus.set_items("Recent", commands("a Quit")) fails :duplicate_id("Quit")
  expect user.menus.set_items("New", commands("d")) fails :not_submenu("New")
  expect user.menus.set_label("nope", "Nope") fails :unknown("nope")
  expect user.menus.set_items("nope", []) fails :unknown("nope")
  expect user.menus.set_items("Recent", commands("Recent")) fails :duplicate_id("Recent")
  expect user.menus.set_bar([recent()] + commands("b")) fails :duplicate_id("b")
  expect user.menus.set_items("View", [radio("One", true), radio("Two", true)]) fails :two_checked(
    "group"
  )

  expect user.menus.panels() == before and user.sees() == "File > Recent > b"
  expect user.clicks(300, 84) == :chosen("b")
}

// A copy allocates as much as the menus hold.
fn size_of(user: User) -> Int {
  var copies = List<Menus>()
  sim.bytes_allocated(() => copies.push(user.menus))
}

test "a list that's replaced over and over, with new ids, leaves nothing behind" {
  var user = User.with_small_bar(), sizes = List<Int>()
  _ = user.presses(30, 10)
  user.moves(100, 60)
  user.moves(300, 60)
  for round in 1000..3000 {
    user.replace_items("Recent", [
      Item.checkbox("box {round}", "Box", true).disabled().with_shortcut("Alt+{round}"),
      Item.radio("radio {round}", "Radio", "group {round}", true),
      submenu("more {round}", commands("file{round}")),
    ])
    if round % 1000 == 100 { sizes.push(size_of(user)) }
  }

  expect sizes[0] > 0 and sizes[1] == sizes[0]
}
