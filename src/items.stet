// The tree of labeled commands, as the caller writes it.

// A Bool says whether the item is checked at first, and a radio item's Text names its group.
pub type ItemKind = command | checkbox(Bool) | radio(Text, Bool) | submenu(List<Item>) | separator

// An id names one item in the whole tree. It's what you get back when the item is chosen.
// An empty shortcut means none.
pub data Item {
  id: Text,
  label: Text,
  kind: ItemKind,
  is_enabled: Bool = true,
  shortcut: Text = "",
}

pub fn Item.command(id: Str, label: Str) -> Item { Item { id, label, kind: :command } }

pub fn Item.checkbox(id: Str, label: Str, is_checked: Bool = false) -> Item {
  Item { id, label, kind: :checkbox(is_checked) }
}

// Checking a radio item unchecks the others in its group, whichever panels they're in.
pub fn Item.radio(id: Str, label: Str, group: Str, is_checked: Bool = false) -> Item {
  Item { id, label, kind: :radio(group, is_checked) }
}

pub fn Item.submenu(id: Str, label: Str, take items: List<Item>) -> Item {
  Item { id, label, kind: :submenu(items) }
}

// A line between rows. It has no id, and can't be highlighted.
pub fn Item.separator() -> Item { Item { id: "", label: "", kind: :separator } }

// Returns the same item, grayed out at first.
pub fn Item.disabled(take self) -> Item { Item { ..self, is_enabled: false } }

// Returns the same command, checkbox or radio item with a shortcut. That's any text of yours, such
// as "Ctrl+S", and is compared exactly.
pub fn Item.with_shortcut(take self, shortcut: Str) -> Item { Item { ..self, shortcut } }
