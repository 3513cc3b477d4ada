// The caller's items, flattened into numbered panels so that nothing has to recurse.
import ./items { Item }
import ./marks { Marks }
import ./typeahead

// The bar is panel 0, and each submenu has a number of its own.
pub type PanelId = Size

// A radio item has the name of its group, and a submenu has the panel that it opens.
pub type Kind = command | checkbox | radio(Text) | submenu(PanelId) | separator

pub data Entry { id: Text, label: Text, search_key: Text, kind: Kind }

pub spec data Depth { value: Int }

// A panel's rows. `opener` is the id of the submenu that opens it.
pub data Sheet { entries: List<Entry> = [], opener: ProofOnly<Text>, depth: ProofOnly<Depth> }

// Where an item is, and what it is.
pub data Place { panel: PanelId, row: Size, kind: Kind }

pub type Tree {
  pub readonly panels: Map<PanelId, Sheet>,
  pub readonly places: Map<Text, Place> = Map(),
  pub readonly disabled_at_first: Set<Text> = Set(),
  pub readonly checked_at_first: Marks = Marks.new(),
}
  claim @panels.has(0)
  claim every _, sheet in @panels { sheet.depth.value >= 0 }
  // An id is that of one row alone, and no other id is known.
  claim every panel, sheet in @panels {
    every row, entry in sheet.entries {
      entry.kind is :separator or @places.get(entry.id) == Place { panel, row, kind: entry.kind }
    }
  }
  claim every id, place in @places {
    @panels.get(place.panel) is some(sheet)
      and sheet.entries.get(place.row) is some(entry)
      and entry.id == id
      and entry.kind is not :separator
  }
  // A submenu's panel is its own, and is deeper than its parent's, so no panel is inside itself.
  claim every id, place in @places {
    if place.kind is :submenu(child) {
      @panels.get(child) is some(sheet)
        and sheet.opener == id
        and @depth_of(child) == @depth_of(place.panel) + 1
    }
  }

pub spec fn Tree.depth_of(self, panel: Int) -> Int {
  if @panels.get(panel) is some(sheet) { sheet.depth.value } else { 0 }
}

pub fn Tree.kind_of(self, id: Str) -> Kind? { @places.get(id)?.kind }

// Whether a disabled row leads to this panel, directly or through any number of other submenus.
pub spec fn Tree.is_shut_off(self, panel: PanelId, disabled: Set<Text>) -> Bool {
  decreases max(@depth_of(panel), 0)

  any parent, sheet in @panels {
    0 <= @depth_of(parent) < @depth_of(panel) and any entry in sheet.entries {
      entry.kind == :submenu(panel) and (disabled.has(entry.id) or @is_shut_off(parent, disabled))
    }
  }
}

// With two items under one id, disabling or choosing "it" would have no single meaning.
// `two_checked` names a radio group that has more than one item checked.
pub type InvalidTree = duplicate_id(Text) | two_checked(Text)

InvalidTree is Shown {
  fn text(self) -> Text {
    match self {
      :duplicate_id(id) => "two menu items have the id \"{id}\""
      :two_checked(group) => "two items are checked in the radio group \"{group}\""
    }
  }
}

pub fn Tree.new(take bar: List<Item>) -> Tree fails InvalidTree {
  top = Sheet { opener: proof_only(""), depth: proof_only(Depth { value: 0 }) }
  var tree = Tree { panels: Map.of_pairs([(0, top)]) }, waiting = Deque<(PanelId, List<Item>)>()
  waiting.push_back((0, bar))
  while waiting.pop_front() is some((panel, items)) {
    for item in take items {
      Item { id, label, kind: item_kind, is_enabled } = take item
      is_checked = item_kind is :checkbox(true) | :radio(_, true)
      kind: Kind = match take item_kind {
        :command => :command
        :checkbox(_) => :checkbox
        :radio(group, _) => :radio(group)
        :separator => :separator
        :submenu(children) => {
          waiting.push_back((tree.panels.size, children))
          :submenu(tree.panels.size)
        }
      }

      if kind is not :separator {
        if tree.places.has(id) { fail :duplicate_id(id) }
        if not is_enabled { tree.disabled_at_first.add(id) }
      }

      if is_checked {
        if kind is :radio(group) and tree.checked_at_first.has_checked_radio(group) {
          fail :two_checked(group)
        }

        tree.checked_at_first.set(id, kind, true)
      }

      tree.add(panel, Entry { id, search_key: typeahead.search_key(label), label, kind })
    }
  }

  tree
}

// Adds a row at the end of a panel. A submenu starts out empty.
fn Tree.add(edit self, panel: PanelId, take entry: Entry) {
  require @panels.has(panel)
  proved require entry.kind is :separator or not @places.has(entry.id)
  proved require if entry.kind is :submenu(child) { not @panels.has(child) }

  if entry.kind is not :separator {
    @places[entry.id] = Place { panel, row: @panels[panel].entries.size, kind: entry.kind }
  }

  if entry.kind is :submenu(child) {
    @panels[child] = Sheet {
      opener: proof_only(entry.id),
      depth: proof_only(Depth { value: @panels[panel].depth.value + 1 }),
    }
  }

  @panels[panel].entries.push(entry)
}

pub fn Tree.entry(self, id: Str) -> read Entry {
  require @places.has(id)

  place = @places[id]
  @panels[place.panel].entries[place.row]
}

pub fn Tree.set_label(edit self, id: Str, label: Str) {
  require @places.has(id)

  place = @places[id]
  edit entry = @panels[place.panel].entries[place.row]
  entry.label = label
  entry.search_key = typeahead.search_key(label)
}
