// The caller's items, flattened into numbered panels so that nothing has to recurse. A Tree never
// changes once it's built.
import ./items { Item }

// The bar is panel 0, and each submenu has a number of its own.
pub type PanelId = Size

pub type Kind = command | submenu(PanelId) | separator

pub data Entry { id: Text, label: Text, kind: Kind }

pub type Tree {
  pub readonly panels: List<List<Entry>>,
  pub readonly kinds: Map<Text, Kind>,
  pub readonly disabled_at_first: Set<Text>,
}
  claim @panels.size >= 1
  claim every entries in @panels { links_are_below(entries, @panels.size) }

pub spec fn links_are_below(entries: [Entry], limit: Int) -> Bool {
  every entry in entries {
    if entry.kind is :submenu(panel) { panel < limit }
  }
}

// With two items under one id, disabling or choosing "it" would have no single meaning.
pub data DuplicateId { id: Text }

DuplicateId is Shown {
  fn text(self) -> Text { "two menu items have the id \"{@id}\"" }
}

pub fn Tree.new(take bar: List<Item>) -> Tree fails DuplicateId {
  var panels = List<List<Entry>>(), kinds = Map<Text, Kind>(), waiting = Deque<List<Item>>()
  var disabled_at_first = Set<Text>()
  waiting.push_back(bar)
  while waiting.pop_front() is some(items) {
    invariant panels.size + waiting.size >= 1
    invariant every done in panels { links_are_below(done, panels.size + waiting.size) }

    var entries = List<Entry>()
    for item in take items {
      invariant links_are_below(entries, panels.size + waiting.size + 1)
      invariant every done in panels { links_are_below(done, panels.size + waiting.size + 1) }

      Item { id, label, kind: item_kind, is_enabled } = take item
      kind: Kind = match take item_kind {
        :command => :command
        :separator => :separator
        :submenu(children) => {
          waiting.push_back(children)
          :submenu(panels.size + waiting.size)
        }
      }

      if kind is not :separator {
        if kinds.has(id) { fail DuplicateId { id } }
        kinds[id] = kind
        if not is_enabled { disabled_at_first.add(id) }
      }

      entries.push(Entry { id, label, kind })
    }

    panels.push(entries)
  }

  Tree { panels, kinds, disabled_at_first }
}
