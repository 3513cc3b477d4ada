// The caller's items, flattened into numbered panels so that nothing has to recurse. A Tree never
// changes once it's built.
import ./items { Item }
import ./marks { Marks }
import ./typeahead

// The bar is panel 0, and each submenu has a number of its own.
pub type PanelId = Size

// A radio item has the name of its group, and a submenu has the panel that it opens.
pub type Kind = command | checkbox | radio(Text) | submenu(PanelId) | separator

pub data Entry { id: Text, label: Text, search_key: Text, kind: Kind }

pub type Tree {
  pub readonly panels: List<List<Entry>>,
  pub readonly kinds: Map<Text, Kind>,
  pub readonly disabled_at_first: Set<Text>,
  pub readonly checked_at_first: Marks,
}
  claim @panels.size >= 1
  claim every entries in @panels { links_are_below(entries, @panels.size) }
  // A submenu's panel comes after its parent's, so no panel is inside itself.
  claim every panel, entries in @panels { links_are_above(entries, panel) }
  // An id is that of one row alone, and so is a submenu's panel.
  claim every entries in @panels { are_listed(entries, @kinds) }
  claim every entries in @panels { are_distinct(entries) }
  claim every later in 0..@panels.size {
    every earlier in 0..later { are_apart(@panels[earlier], @panels[later]) }
  }

pub spec fn links_are_below(entries: [Entry], limit: Int) -> Bool {
  every entry in entries {
    if entry.kind is :submenu(panel) { panel < limit }
  }
}

pub spec fn links_are_above(entries: [Entry], limit: Int) -> Bool {
  every entry in entries {
    if entry.kind is :submenu(panel) { panel > limit }
  }
}

pub spec fn are_listed(entries: [Entry], kinds: Map<Text, Kind>) -> Bool {
  every entry in entries {
    entry.kind is :separator or kinds.get(entry.id) == entry.kind
  }
}

// Whether two rows have the same id, or open the same panel.
pub spec fn clash(a: Entry, b: Entry) -> Bool {
  (a.id == b.id and a.kind is not :separator and b.kind is not :separator)
    or (a.kind is :submenu(_) and a.kind == b.kind)
}

pub spec fn are_distinct(entries: [Entry]) -> Bool {
  every later in 0..entries.size {
    every earlier in 0..later { not clash(entries[earlier], entries[later]) }
  }
}

pub spec fn are_apart(these: [Entry], those: [Entry]) -> Bool {
  every a in these {
    every b in those { not clash(a, b) }
  }
}

// Whether a disabled row leads to this panel, directly or through any number of other submenus.
pub spec fn Tree.is_shut_off(self, panel: Int, disabled: Set<Text>) -> Bool {
  decreases max(panel, 0)

  any parent in 0..min(panel, @panels.size) {
    any entry in @panels[parent] {
      entry.kind is :submenu(child)
        and child == panel
        and (disabled.has(entry.id) or @is_shut_off(parent, disabled))
    }
  }
}

// With two items under one id, disabling or choosing "it" would have no single meaning.
// `two_checked` names a radio group that has more than one item checked.
pub type InvalidTree = duplicate_id(Text) | two_checked(Text)

InvalidTree is Shown {
  fn text(self) -> Text {
    match self {
      :duplicate_id(id) => "two menu items have the id \"{id}\""
      :two_checked(group) => "two items are checked in the radio group \"{group}\""
    }
  }
}

pub fn Tree.new(take bar: List<Item>) -> Tree fails InvalidTree {
  var panels = List<List<Entry>>(), kinds = Map<Text, Kind>(), waiting = Deque<List<Item>>()
  var disabled_at_first = Set<Text>(), checked_at_first = Marks.new()
  waiting.push_back(bar)
  while waiting.pop_front() is some(items) {
    invariant panels.size + waiting.size >= 1
    invariant every done in panels { links_are_below(done, panels.size + waiting.size) }
    invariant every panel, done in panels { links_are_above(done, panel) }
    invariant every done in panels { are_listed(done, kinds) }
    invariant every done in panels { are_distinct(done) }
    invariant every later in 0..panels.size {
      every earlier in 0..later { are_apart(panels[earlier], panels[later]) }
    }

    var entries = List<Entry>()
    for item in take items {
      invariant links_are_below(entries, panels.size + waiting.size + 1)
      invariant every done in panels { links_are_below(done, panels.size + waiting.size + 1) }
      invariant links_are_above(entries, panels.size)
      invariant are_listed(entries, kinds)
      invariant every done in panels { are_listed(done, kinds) }
      invariant are_distinct(entries)
      invariant every done in panels { are_apart(done, entries) }

      Item { id, label, kind: item_kind, is_enabled } = take item
      is_checked = item_kind is :checkbox(true) | :radio(_, true)
      kind: Kind = match take item_kind {
        :command => :command
        :checkbox(_) => :checkbox
        :radio(group, _) => :radio(group)
        :separator => :separator
        :submenu(children) => {
          waiting.push_back(children)
          :submenu(panels.size + waiting.size)
        }
      }

      if kind is not :separator {
        if kinds.has(id) { fail :duplicate_id(id) }
        kinds[id] = kind
        if not is_enabled { disabled_at_first.add(id) }
      }

      if is_checked {
        if kind is :radio(group) and checked_at_first.has_checked_radio(group) {
          fail :two_checked(group)
        }

        checked_at_first.set(id, kind, true)
      }

      entries.push(Entry { id, search_key: typeahead.search_key(label), label, kind })
    }

    panels.push(entries)
  }

  Tree { panels, kinds, disabled_at_first, checked_at_first }
}
