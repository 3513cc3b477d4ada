// The tree of labeled commands, as the caller writes it.

pub type ItemKind = command | submenu(List<Item>) | separator

// An id names one item in the whole tree. It's what you get back when the item is chosen.
pub data Item { id: Text, label: Text, kind: ItemKind, is_enabled: Bool = true }

pub fn Item.command(id: Str, label: Str) -> Item { Item { id, label, kind: :command } }

pub fn Item.submenu(id: Str, label: Str, take items: List<Item>) -> Item {
  Item { id, label, kind: :submenu(items) }
}

// A line between rows. It has no id, and can't be highlighted.
pub fn Item.separator() -> Item { Item { id: "", label: "", kind: :separator } }

// Returns the same item, grayed out at first.
pub fn Item.disabled(take self) -> Item { Item { ..self, is_enabled: false } }
