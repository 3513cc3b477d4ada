// Enter or Space that comes at the deadline, when no tick has been sent.
import menus { Item, Key, Outcome }
import ./helpers { User, commands, crossing_quit, recent, submenu }

fn press_late(edit user: User, key: Key) -> Outcome {
  user.now = user.menus.deadline() else panic("a wait is under way")
  user.menus.handle(:key(key), user.now)
}

fn crossing(take item: Item) -> User {
  var user = crossing_quit()
  user.replace_items("File", commands("New") + [recent(), item] + commands("Quit"))
  user
}

test "a late Enter doesn't choose what a change has put under the pointer, but the next does" {
  var user = crossing(Item.command("Delete", "Delete"))
  expect press_late(edit user, :enter) == :handled and user.sees() == "File > Delete"
  expect user.send(:key(:enter)) == :chosen("Delete")
}

test "with no change, a late Enter or Space still only lets the row take over" {
  var user = crossing_quit()
  expect press_late(edit user, each(:enter, :char(' '))) == :handled
  expect user.sees() == "File > Quit" and user.menus.deadline() is none
}

test "so it changes no mark" {
  var user = crossing(Item.checkbox("Sync", "Sync"))
  expect press_late(edit user, each(:enter, :char(' '))) == :handled
  expect not user.menus.is_checked("Sync")
}

test "it does enter a submenu that the rest opens" {
  var user = crossing(submenu("Share", commands("Mail")))
  expect press_late(edit user, each(:enter, :char(' '))) == :handled
  expect user.sees() == "File > Share > Mail"
}

test "it chooses the highlighted row if the rest leaves that alone" {
  var user = crossing_quit()
  user.menus.set_enabled("View", false)
  user.moves(50, -5)
  user.keys([:home])
  user.moves(70, 15)
  expect press_late(edit user, each(:enter, :char(' '))) == :chosen("New")
}

test "if the tick is sent first, Enter chooses the row that took over" {
  var user = crossing_quit()
  user.wait(300ms)
  expect user.menus.handle(:key(:enter), user.now) == :chosen("Quit")
}
