// What Space does during a search.
import menus { Item, Outcome }
import random { Rng }
import ./helpers { User }

fn in_view_menu() -> User {
  var user = User.new([
    Item.submenu("view", "View", [
      Item.checkbox("grid", "Grid"),
      Item.checkbox("ruler", "Ruler"),
      Item.command("save", "Save"),
      Item.command("save_as", "Save As"),
    ]),
  ])

  user.keys([:menu, :down])
  user
}

// The key comes 500 ms after the last event.
fn tap(edit user: User, typed: Char) -> Outcome {
  user.wait(490ms)
  user.send(:key(:char(typed)))
}

test "a Space that continues no label ends the search, and the next ones choose" {
  var user = in_view_menu()
  for typed in "r ".chars { expect tap(edit user, typed) == :handled }
  expect not user.menus.is_checked("ruler") and not user.menus.is_checked("grid")
  for is_checked in [true, false] {
    expect tap(edit user, ' ') == :chosen("ruler")
    expect user.menus.is_checked("ruler") == is_checked and user.sees() == "View > Ruler"
  }
}

test "a Space that continues a label is a letter, and it takes another to end the search" {
  var user = in_view_menu()
  for typed in "save".chars { expect tap(edit user, typed) == :handled }
  for _ in 0..2 {
    expect tap(edit user, ' ') == :handled and user.sees() == "View > Save As"
  }

  expect tap(edit user, ' ') == :chosen("save_as") and user.sees() == "_"
}

test "typing a disabled label with a space in it chooses nothing" {
  var user = in_view_menu()
  user.menus.set_enabled("save_as", false)
  for typed in "save as".chars { expect tap(edit user, typed) == :handled }
  expect user.sees() == "View > Save"
}

// It starts and ends with a letter, and may have runs of spaces between.
fn random_label(edit rng: Rng) -> Text {
  var label: Text = ["a", "b"][rng.below(2)]
  for _ in 0..rng.below(3) { label.add(["a", "b", " a", " b", "  a"][rng.below(5)]) }
  label
}

test "Space goes on with a search while a label does, then ends it, and then chooses" (seed: u32) {
  var rng = random.new(seed)
  for _ in 0..20 {
    labels = List.filled_by(1 + rng.below(5), _ => random_label(edit rng))
    is_enabled = List.filled_by(labels.size, row => row == 0 or rng.below(3) > 0)
    enabled = List.filled_by(labels.size, row => row).filter(row => is_enabled[row])
    items = List.filled_by(labels.size, row => Item {
      ..Item.command("{row}", labels[row]),
      is_enabled: is_enabled[row],
    })

    var user = User.new([Item.submenu("m", "M", items)])
    user.keys([:menu, :down])

    // The search is for the start of an enabled label, or for a letter that none has.
    label = labels[enabled[rng.below(enabled.size)]]
    var typed: Text = if rng.below(6) == 0 { "z" } else { label[..1 + rng.below(label.size)] }
    user.types(typed)
    while enabled.any(row => labels[row].starts_with("{typed} ")) {
      typed.add(" ")
      expect tap(edit user, ' ') == :handled
      expect user.sees().starts_with("M > {typed}")
    }

    panels = user.menus.panels()
    expect tap(edit user, ' ') == :handled and user.menus.panels() == panels
    row = panels[1].highlight else panic("the first row is enabled")
    expect user.menus.handle(:key(:char(' ')), user.now) == :chosen("{row}")
  }
}
