// The caller's items, flattened into numbered panels so that nothing has to recurse.
import ./typeahead

// The bar is panel 0, and each submenu has a number of its own.
pub type PanelId = Size

// A radio item has the name of its group, and a submenu has the panel that it opens.
pub type Kind = command | checkbox | radio(Text) | submenu(PanelId) | separator

// `is_given_enabled` is what the last list that gave the item said, whatever has happened since.
pub data Entry {
  id: Text,
  label: Text,
  search_key: Text,
  shortcut: Text,
  kind: Kind,
  is_given_enabled: Bool,
}

pub spec data Depth { value: Int }

// A panel's rows. `opener` is the id of the submenu that opens it.
pub type Sheet { pub readonly entries: List<Entry> = [], opener: Text, depth: ProofOnly<Depth> }

Sheet is Equal {
  fn equals(self, other: Sheet) -> Bool { @entries == other.entries and @opener == other.opener }
}

// Where an item is, and what it is.
pub data Place { panel: PanelId, row: Size, kind: Kind }

// All that's under the panel `top`. That's the bar, except in a branch that has yet to be grafted.
pub type Tree {
  pub readonly top: PanelId,
  pub readonly panels: Map<PanelId, Sheet>,
  pub readonly places: Map<Text, Place> = Map(),
  // The id of the item that has each shortcut.
  pub readonly shortcuts: Map<Text, Text> = Map(),
  newest_panel: PanelId,
}
  claim @panels.has(@top) and @depth_of(@top) >= 0
  // Every other panel is the submenu of some item, so none outlives its item.
  claim every panel, sheet in @panels {
    panel == @top
      or (@kind_of(sheet.opener) == :submenu(panel) and sheet.depth.value > @depth_of(@top))
  }
  // An id is that of one row alone, and no other id is known.
  claim every panel, sheet in @panels {
    every row, entry in sheet.entries {
      entry.kind is :separator or @places.get(entry.id) == Place { panel, row, kind: entry.kind }
    }
  }
  claim every id, place in @places {
    @panels.get(place.panel) is some(sheet)
      and sheet.entries.get(place.row) is some(entry)
      and entry.id == id
      and entry.kind is not :separator
  }
  // A submenu's panel is its own, and is deeper than its parent's, so no panel is inside itself.
  claim every id, place in @places {
    if place.kind is :submenu(child) {
      @panels.get(child) is some(sheet)
        and sheet.opener == id
        and @depth_of(child) == @depth_of(place.panel) + 1
    }
  }
  // A shortcut is that of one row alone, which can be chosen, and no other shortcut is known.
  claim every _, sheet in @panels {
    every entry in sheet.entries {
      entry.shortcut.is_empty()
        or (@shortcuts.get(entry.shortcut) == entry.id
          and entry.kind is :command | :checkbox | :radio(_))
    }
  }
  claim every shortcut, id in @shortcuts { @has_shortcut(id, shortcut) }

// Whether the item's own row has this shortcut.
pub spec fn Tree.has_shortcut(self, id: Str, shortcut: Str) -> Bool {
  not shortcut.is_empty()
    and @places.get(id) is some(place)
    and @panels.get(place.panel) is some(sheet)
    and sheet.entries.get(place.row) is some(entry)
    and entry.shortcut == shortcut
}

pub spec fn Tree.depth_of(self, panel: Int) -> Int {
  if @panels.get(panel) is some(sheet) { sheet.depth.value } else { 0 }
}

pub fn Tree.kind_of(self, id: Str) -> Kind? { @places.get(id)?.kind }

// Whether a disabled row leads to this panel, directly or through any number of other submenus.
pub spec fn Tree.is_shut_off(self, panel: PanelId, disabled: Set<Text>) -> Bool {
  decreases max(@depth_of(panel), 0)

  any parent, sheet in @panels {
    0 <= @depth_of(parent) < @depth_of(panel) and any entry in sheet.entries {
      entry.kind == :submenu(panel) and (disabled.has(entry.id) or @is_shut_off(parent, disabled))
    }
  }
}

// Whether these are the panel `top` and those inside it, at any depth.
pub spec fn Tree.is_part(self, top: PanelId, part: Set<PanelId>) -> Bool {
  @hangs_from(top, part) and every _, place in @places {
    if place.kind is :submenu(child) and part.has(place.panel) { part.has(child) }
  }
}

// Whether these are `top` and some of the panels inside it, each along with its parent.
spec fn Tree.hangs_from(self, top: PanelId, part: Set<PanelId>) -> Bool {
  part.has(top)
    and every panel in part {
      @panels.has(panel) and (panel == top or @depth_of(panel) > @depth_of(top))
    }
    and every _, place in @places {
      if place.kind is :submenu(child) and child != top and part.has(child) {
        part.has(place.panel)
      }
    }
}

// Whether the branch hangs where the old panels do, and shares no id, panel or shortcut with the
// rest.
pub spec fn Tree.can_graft(self, old_panels: Set<PanelId>, branch: Tree) -> Bool {
  @is_part(branch.top, old_panels)
    and branch.panels[branch.top].opener == @panels[branch.top].opener
    and branch.depth_of(branch.top) == @depth_of(branch.top)
    and every panel, _ in branch.panels { old_panels.has(panel) or not @panels.has(panel) }
    and every id, _ in branch.places {
      if @places.get(id) is some(place) { old_panels.has(place.panel) }
    }
    and every shortcut, _ in branch.shortcuts {
      if @shortcuts.get(shortcut) is some(id) { old_panels.has(@places[id].panel) }
    }
}

// Whether this tree has the branch in place of the old panels, and is otherwise as it was.
pub spec fn Tree.is_grafted(self, before: Tree, old_panels: Set<PanelId>, branch: Tree) -> Bool {
  @top == before.top
    and every panel: PanelId {
      if branch.panels.has(panel) or old_panels.has(panel) {
        identical(@panels.get(panel), branch.panels.get(panel))
      } else {
        identical(@panels.get(panel), before.panels.get(panel))
      }
    }
    and every id: Text {
      if before.places.get(id) is some(place) and not old_panels.has(place.panel) {
        @places.get(id) == place
      } else {
        @places.get(id) == branch.places.get(id)
      }
    }
}

// The part that starts at the top is the whole tree.
proof fn is_under_top(tree: Tree, part: Set<PanelId>, panel: PanelId) {
  require tree.is_part(tree.top, part) and tree.panels.has(panel)
  decreases tree.depth_of(panel)

  claim part.has(panel)

  if panel != tree.top {
    is_under_top(tree, part, tree.places[tree.panels[panel].opener].panel)
  }
}

// An empty bar.
pub fn Tree.new() -> Tree {
  bar = Sheet { opener: "", depth: proof_only(Depth { value: 0 }) }
  Tree { top: 0, panels: Map.of_pairs([(0, bar)]), newest_panel: 0 }
}

// An empty tree, in which to build what will replace this panel's items.
pub fn Tree.new_branch(self, top: PanelId) -> Tree {
  require @panels.has(top)

  sheet = Sheet { opener: @panels[top].opener, depth: @panels[top].depth }
  Tree { top, panels: Map.of_pairs([(top, sheet)]), newest_panel: @newest_panel }
}

// A number for a new panel of a branch. They count up, and only start over after 2^56, so that a
// late layout for a panel that was removed isn't taken for another's.
pub fn Tree.number_panel(edit self, trunk: Tree) -> PanelId {
  claim not @panels.has(result) and not trunk.panels.has(result)
  claim identical(self, Tree { ..old self, newest_panel: result })

  loop {
    @newest_panel = (@newest_panel + 1) % (1 << 56)
    if not @panels.has(@newest_panel) and not trunk.panels.has(@newest_panel) {
      return @newest_panel
    }
  }
}

// Adds a row at the end of a panel. A submenu starts out empty.
pub fn Tree.add(edit self, panel: PanelId, take entry: Entry) {
  require @panels.has(panel)
  proved require entry.kind is :separator or not @places.has(entry.id)
  proved require if entry.kind is :submenu(child) { not @panels.has(child) }
  proved require entry.shortcut.is_empty()
    or (not @shortcuts.has(entry.shortcut) and entry.kind is :command | :checkbox | :radio(_))

  claim @top == old @top
  claim every shortcut, _ in @shortcuts {
    shortcut == (old entry).shortcut or (old @shortcuts).has(shortcut)
  }

  claim every id: Text {
    if id == (old entry).id and (old entry).kind is not :separator {
      @kind_of(id) == (old entry).kind
    } else {
      @places.get(id) == (old @places).get(id)
    }
  }

  claim every other: PanelId {
    if (old @panels).has(other) {
      @panels.has(other)
        and @panels[other].opener == (old @panels)[other].opener
        and @depth_of(other) == (old self).depth_of(other)
    } else {
      @panels.has(other) == ((old entry).kind == :submenu(other))
    }
  }

  if entry.kind is not :separator {
    @places[entry.id] = Place { panel, row: @panels[panel].entries.size, kind: entry.kind }
  }

  if not entry.shortcut.is_empty() { @shortcuts[entry.shortcut] = entry.id }
  if entry.kind is :submenu(child) {
    @panels[child] = Sheet {
      opener: entry.id,
      depth: proof_only(Depth { value: @panels[panel].depth.value + 1 }),
    }
  }

  @panels[panel].entries.push(entry)
}

pub fn Tree.entry(self, id: Str) -> read Entry {
  require @places.has(id)

  place = @places[id]
  @panels[place.panel].entries[place.row]
}

// Whether an item is enabled, along with every submenu that it's inside.
pub fn Tree.can_reach(self, id: Str, disabled: Set<Text>) -> Bool {
  require @places.has(id)

  claim result == not (disabled.has(id) or @is_shut_off(@places[id].panel, disabled))

  var panel = @places[id].panel
  while panel != @top {
    invariant @panels.has(panel)
    invariant @is_shut_off(panel, disabled) == @is_shut_off(@places[id].panel, disabled)
    decreases @depth_of(panel)

    opener = @panels[panel].opener
    if disabled.has(opener) { return false }
    panel = @places[opener].panel
  }

  not disabled.has(id)
}

pub fn Tree.set_label(edit self, id: Str, label: Str) {
  require @places.has(id)

  place = @places[id]
  edit entry = @panels[place.panel].entries[place.row]
  entry.label = label
  entry.search_key = typeahead.search_key(label)
}

// A panel, and those of the submenus in it at any depth.
pub fn Tree.panels_from(self, top: PanelId) -> Set<PanelId> {
  require @panels.has(top)

  claim @is_part(top, result)

  var found = Set<PanelId>(), waiting: List<PanelId> = [top]
  found.add(top)
  while waiting.pop() is some(panel) {
    invariant @hangs_from(top, found)
    invariant every pending in waiting { found.has(pending) }
    invariant every _, place in @places {
      if place.kind is :submenu(child) and found.has(place.panel) {
        found.has(child) or waiting.has(place.panel)
      }
    }

    for row, entry in @panels[panel].entries {
      invariant @hangs_from(top, found) and found.has(panel)
      invariant every pending in waiting { found.has(pending) }
      invariant every _, place in @places {
        if place.kind is :submenu(child) and found.has(place.panel) {
          found.has(child)
            or waiting.has(place.panel)
            or (place.panel == panel and place.row >= row)
        }
      }

      if entry.kind is :submenu(child) {
        found.add(child)
        waiting.push(child)
      }
    }
  }

  found
}

// Puts a branch in place of the old panels, which are those from its top down.
pub fn Tree.graft(edit self, old_panels: Set<PanelId>, take branch: Tree) {
  proved require @can_graft(old_panels, branch)

  claim @is_grafted(old self, old_panels, old branch)

  if branch.top == @top {
    prove every panel, _ in @panels { old_panels.has(panel) } by {
      is_under_top(self, old_panels, panel)
    }

    self = branch
    return
  }

  old_ids = @ids_in(old_panels)
  old_shortcuts = @shortcuts_of(old_ids)
  patch(edit @shortcuts, old_shortcuts, branch.shortcuts)
  patch(edit @places, old_ids, branch.places)
  patch(edit @panels, old_panels, branch.panels)
  @newest_panel = branch.newest_panel
}

// Removes some keys, and then adds all of another map's entries.
fn patch<K: Key + Copy + Owned, V: Copy + Owned>(
  edit map: Map<K, V>,
  removed: Set<K>,
  added: Map<K, V>,
) {
  claim every key: K {
    if added.has(key) or removed.has(key) {
      identical(map.get(key), added.get(key))
    } else {
      identical(map.get(key), (old map).get(key))
    }
  }

  for key in removed { map.swap_remove(key) }
  for key, value in added { map[key] = value }
}

// The ids of the items in these panels.
pub fn Tree.ids_in(self, part: Set<PanelId>) -> Set<Text> {
  proved require every panel in part { @panels.has(panel) }

  claim every id: Text {
    result.has(id) == (@places.get(id) is some(place) and part.has(place.panel))
  }

  var ids = Set<Text>()
  for panel in part {
    invariant every id: Text {
      ids.has(id)
        == (@places.get(id) is some(place) and part.has(place.panel) and not _rest.has(place.panel))
    }

    spec before = ids
    for row, entry in @panels[panel].entries {
      invariant every id: Text {
        ids.has(id)
          == (before.has(id)
            or (@places.get(id) is some(place) and place.panel == panel and place.row < row))
      }

      if entry.kind is not :separator { ids.add(entry.id) }
    }
  }

  ids
}

fn Tree.shortcuts_of(self, ids: Set<Text>) -> Set<Text> {
  proved require every id in ids { @places.has(id) }

  claim every shortcut: Text {
    result.has(shortcut) == (@shortcuts.get(shortcut) is some(id) and ids.has(id))
  }

  var found = Set<Text>()
  for id in ids {
    invariant every other: Text {
      found.has(other)
        == (@shortcuts.get(other) is some(owner) and ids.has(owner) and not _rest.has(owner))
    }

    shortcut = @entry(id).shortcut
    if not shortcut.is_empty() { found.add(shortcut) }
  }

  found
}
