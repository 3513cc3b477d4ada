// Works out what a new list of items would do to a panel, without touching the menus. So a list
// that's refused has changed nothing.
import ./items { Item }
import ./marks { Marks }
import ./tree { Entry, Kind, PanelId, Tree }
import ./typeahead

// With two items under one id, disabling or choosing "it" would have no single meaning.
// `two_checked` names a radio group that has more than one item checked.
pub type InvalidTree = duplicate_id(Text) | two_checked(Text)

InvalidTree is Shown {
  fn text(self) -> Text {
    match self {
      :duplicate_id(id) => "two menu items have the id \"{id}\""
      :two_checked(group) => "two items are checked in the radio group \"{group}\""
    }
  }
}

// A kept submenu has its old panel in the branch, so an item is kept exactly if the branch and the
// tree have the same Kind for its id.
pub data Change {
  old_panels: Set<PanelId>,
  branch: Tree,
  // The old items that aren't kept.
  dropped: Map<Text, Kind>,
  // The new items that are checked.
  checked: Marks,
}

pub fn Change.new(tree: Tree, top: PanelId, take list: List<Item>) -> Change fails InvalidTree {
  require tree.panels.has(top)

  old_panels = tree.panels_from(top)
  var branch = tree.new_branch(top), waiting = Deque<(PanelId, List<Item>)>()
  var checked = Marks.new(), checked_groups = Set<Text>()
  waiting.push_back((top, list))
  while waiting.pop_front() is some((panel, items)) {
    for item in take items {
      Item { id, label, kind: item_kind, is_enabled } = take item
      is_taken = branch.places.has(id)
        or (tree.places.get(id) is some(place) and not old_panels.has(place.panel))
      if is_taken and item_kind is not :separator { fail :duplicate_id(id) }
      if item_kind is :radio(group, true) and not checked_groups.add(group) {
        fail :two_checked(group)
      }

      old_kind = tree.kind_of(id)
      is_checked = item_kind is :checkbox(true) | :radio(_, true)
      kind: Kind = match take item_kind {
        :command => :command
        :checkbox(_) => :checkbox
        :radio(group, _) => :radio(group)
        :separator => :separator
        :submenu(children) => {
          child = if old_kind is some(:submenu(kept)) { kept } else { branch.number_panel(tree) }
          waiting.push_back((child, children))
          :submenu(child)
        }
      }

      if is_checked and old_kind != kind { checked.set(id, kind, true) }
      search_key = typeahead.search_key(label)
      branch.add(panel, Entry { id, label, search_key, kind, is_given_enabled: is_enabled })
    }
  }

  Change { dropped: dropped_items(tree, old_panels, branch), old_panels, branch, checked }
}

fn dropped_items(tree: Tree, old_panels: Set<PanelId>, branch: Tree) -> Map<Text, Kind> {
  var dropped = Map<Text, Kind>()
  for panel in old_panels {
    for entry in tree.panels[panel].entries {
      if entry.kind is not :separator and branch.kind_of(entry.id) != entry.kind {
        dropped[entry.id] = entry.kind
      }
    }
  }

  dropped
}

// Whether the list is the one that's there already.
pub fn Change.is_idle(self, tree: Tree) -> Bool {
  @branch.panels.all((panel, sheet) => tree.panels.get(panel) == sheet)
}

pub fn Change.update_marks(self, edit current: Marks) {
  for id, kind in @dropped {
    if marks.is_checkable(kind) { current.set(id, kind, false) }
  }

  current.add_all(@checked)
}

// A kept item stays as it is, unless this list disagrees with the last that gave it.
pub fn Change.update_disabled(self, tree: Tree, edit disabled: Set<Text>) {
  for id, _ in @dropped { disabled.swap_remove(id) }
  for id, place in @branch.places {
    is_enabled = @branch.entry(id).is_given_enabled
    if tree.kind_of(id) == place.kind and tree.entry(id).is_given_enabled == is_enabled { continue }
    if is_enabled { disabled.swap_remove(id) } else { disabled.add(id) }
  }
}
