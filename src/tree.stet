// The caller's items, flattened into numbered panels so that nothing has to recurse.
import ./typeahead

// The bar is panel 0, and each submenu has a number of its own.
pub type PanelId = Size

// A radio item has the name of its group, and a submenu has the panel that it opens.
pub type Kind = command | checkbox | radio(Text) | submenu(PanelId) | separator

// `is_given_enabled` is what the last list that gave the item said, whatever has happened since.
pub data Entry { id: Text, label: Text, search_key: Text, kind: Kind, is_given_enabled: Bool }

pub spec data Depth { value: Int }

// A panel's rows. `opener` is the id of the submenu that opens it.
pub type Sheet {
  pub readonly entries: List<Entry> = [],
  opener: ProofOnly<Text>,
  depth: ProofOnly<Depth>,
}

Sheet is Equal {
  fn equals(self, other: Sheet) -> Bool { @entries == other.entries }
}

// Where an item is, and what it is.
pub data Place { panel: PanelId, row: Size, kind: Kind }

// All that's under the panel `top`. That's the bar, except in a branch that has yet to be grafted.
pub type Tree {
  pub readonly top: PanelId,
  pub readonly panels: Map<PanelId, Sheet>,
  pub readonly places: Map<Text, Place> = Map(),
  newest_panel: PanelId,
}
  claim @panels.has(@top)
  claim every _, sheet in @panels { sheet.depth.value >= 0 }
  // An id is that of one row alone, and no other id is known.
  claim every panel, sheet in @panels {
    every row, entry in sheet.entries {
      entry.kind is :separator or @places.get(entry.id) == Place { panel, row, kind: entry.kind }
    }
  }
  claim every id, place in @places {
    @panels.get(place.panel) is some(sheet)
      and sheet.entries.get(place.row) is some(entry)
      and entry.id == id
      and entry.kind is not :separator
  }
  // A submenu's panel is its own, and is deeper than its parent's, so no panel is inside itself.
  claim every id, place in @places {
    if place.kind is :submenu(child) {
      @panels.get(child) is some(sheet)
        and sheet.opener == id
        and @depth_of(child) == @depth_of(place.panel) + 1
    }
  }

pub spec fn Tree.depth_of(self, panel: Int) -> Int {
  if @panels.get(panel) is some(sheet) { sheet.depth.value } else { 0 }
}

pub fn Tree.kind_of(self, id: Str) -> Kind? { @places.get(id)?.kind }

// Whether a disabled row leads to this panel, directly or through any number of other submenus.
pub spec fn Tree.is_shut_off(self, panel: PanelId, disabled: Set<Text>) -> Bool {
  decreases max(@depth_of(panel), 0)

  any parent, sheet in @panels {
    0 <= @depth_of(parent) < @depth_of(panel) and any entry in sheet.entries {
      entry.kind == :submenu(panel) and (disabled.has(entry.id) or @is_shut_off(parent, disabled))
    }
  }
}

// An empty bar.
pub fn Tree.new() -> Tree {
  bar = Sheet { opener: proof_only(""), depth: proof_only(Depth { value: 0 }) }
  Tree { top: 0, panels: Map.of_pairs([(0, bar)]), newest_panel: 0 }
}

// An empty tree, in which to build what will replace this panel's items.
pub fn Tree.new_branch(self, top: PanelId) -> Tree {
  require @panels.has(top)

  sheet = Sheet { opener: @panels[top].opener, depth: @panels[top].depth }
  Tree { top, panels: Map.of_pairs([(top, sheet)]), newest_panel: @newest_panel }
}

// A number for a new panel of a branch. They count up, and only start over after 2^56, so that a
// late layout for a panel that was removed isn't taken for another's.
pub fn Tree.number_panel(edit self, trunk: Tree) -> PanelId {
  loop {
    @newest_panel = (@newest_panel + 1) % (1 << 56)
    if not @panels.has(@newest_panel) and not trunk.panels.has(@newest_panel) {
      return @newest_panel
    }
  }
}

// Adds a row at the end of a panel. A submenu starts out empty.
pub fn Tree.add(edit self, panel: PanelId, take entry: Entry) {
  require @panels.has(panel)
  proved require entry.kind is :separator or not @places.has(entry.id)
  proved require if entry.kind is :submenu(child) { not @panels.has(child) }

  if entry.kind is not :separator {
    @places[entry.id] = Place { panel, row: @panels[panel].entries.size, kind: entry.kind }
  }

  if entry.kind is :submenu(child) {
    @panels[child] = Sheet {
      opener: proof_only(entry.id),
      depth: proof_only(Depth { value: @panels[panel].depth.value + 1 }),
    }
  }

  @panels[panel].entries.push(entry)
}

pub fn Tree.entry(self, id: Str) -> read Entry {
  require @places.has(id)

  place = @places[id]
  @panels[place.panel].entries[place.row]
}

pub fn Tree.set_label(edit self, id: Str, label: Str) {
  require @places.has(id)

  place = @places[id]
  edit entry = @panels[place.panel].entries[place.row]
  entry.label = label
  entry.search_key = typeahead.search_key(label)
}

// A panel, and those of the submenus in it at any depth.
pub fn Tree.panels_from(self, top: PanelId) -> Set<PanelId> {
  require @panels.has(top)

  var found = Set<PanelId>(), waiting: List<PanelId> = [top]
  found.add(top)
  while waiting.pop() is some(panel) {
    for entry in @panels[panel].entries {
      if entry.kind is :submenu(child) {
        found.add(child)
        waiting.push(child)
      }
    }
  }

  found
}

// Puts a branch in place of the old panels, which are those from its top down.
pub fn Tree.graft(edit self, old_panels: Set<PanelId>, take branch: Tree) {
  if branch.top == @top {
    self = branch
    return
  }

  for panel in old_panels {
    for entry in @panels[panel].entries {
      if entry.kind is not :separator { @places.swap_remove(entry.id) }
    }

    @panels.swap_remove(panel)
  }

  Tree { panels, places, newest_panel, .. } = take branch
  for (panel, sheet) in panels.into_list() { @panels.put(panel, sheet) }
  for (id, place) in places.into_list() { @places.put(id, place) }
  @newest_panel = newest_panel
}
