// Works out what a new list of items would do to a panel, without touching the menus. So a list
// that's refused has changed nothing.
import ./items { Item }
import ./marks { Marks }
import ./tree { Entry, Kind, PanelId, Tree }
import ./typeahead

// With two items under one id, disabling or choosing "it" would have no single meaning.
// `two_checked` names a radio group that has more than one item checked. The last two name a
// shortcut, which two items have, or which is on a submenu or a separator.
pub type InvalidTree =
  | duplicate_id(Text)
  | two_checked(Text)
  | duplicate_shortcut(Text)
  | misplaced_shortcut(Text)

InvalidTree is Shown {
  fn text(self) -> Text {
    match self {
      :duplicate_id(id) => "two menu items have the id \"{id}\""
      :two_checked(group) => "two items are checked in the radio group \"{group}\""
      :duplicate_shortcut(shortcut) => "two menu items have the shortcut \"{shortcut}\""
      :misplaced_shortcut(shortcut) => "a submenu or a separator has the shortcut \"{shortcut}\""
    }
  }
}

// A kept submenu has its old panel in the branch, so an item is kept exactly if the branch and the
// tree have the same Kind for its id.
pub data Change {
  old_panels: Set<PanelId>,
  branch: Tree,
  // The old items that aren't kept.
  dropped: Map<Text, Kind>,
  // The new items that are checked.
  checked: Marks,
}

// Whether the change was worked out for this tree.
pub spec fn Change.fits(self, tree: Tree) -> Bool {
  tree.can_graft(@old_panels, @branch)
    and keeps_panel_ids(tree, @branch)
    and are_dropped(@dropped, tree, @old_panels, @branch)
    and are_new(@checked, tree, @branch)
}

// Whether a submenu in the branch has a panel of the tree's exactly if it had that one before.
pub spec fn keeps_panel_ids(tree: Tree, branch: Tree) -> Bool {
  every id, place in branch.places {
    if place.kind is :submenu(panel) {
      if tree.kind_of(id) is some(:submenu(kept)) {
        panel == kept
      } else {
        not tree.panels.has(panel)
      }
    }
  }
}

spec fn are_dropped(
  dropped: Map<Text, Kind>,
  tree: Tree,
  old_panels: Set<PanelId>,
  branch: Tree,
) -> Bool {
  every id: Text {
    if tree.places.get(id) is some(place)
        and old_panels.has(place.panel)
        and branch.kind_of(id) != place.kind {
      dropped.get(id) == place.kind
    } else {
      not dropped.has(id)
    }
  }
}

spec fn are_new(checked: Marks, tree: Tree, branch: Tree) -> Bool {
  every id: Text, kind: Kind {
    if checked.has(id, kind) { branch.kind_of(id) == kind and tree.kind_of(id) != kind }
  }
}

pub fn Change.new(tree: Tree, top: PanelId, take list: List<Item>) -> Change fails InvalidTree {
  require tree.panels.has(top)

  claim if succeeds { result.branch.top == top and result.fits(tree) }

  old_panels = tree.panels_from(top)
  var branch = tree.new_branch(top), waiting = Deque<(PanelId, List<Item>)>()
  var checked = Marks.new(), checked_groups = Set<Text>()
  waiting.push_back((top, list))
  while waiting.pop_front() is some((panel, items)) {
    invariant branch.top == top and tree.can_graft(old_panels, branch)
    invariant keeps_panel_ids(tree, branch) and are_new(checked, tree, branch)
    invariant every pending in waiting { branch.panels.has(pending.0) }

    for item in take items {
      invariant branch.top == top and tree.can_graft(old_panels, branch)
      invariant keeps_panel_ids(tree, branch) and are_new(checked, tree, branch)
      invariant every pending in waiting { branch.panels.has(pending.0) }
      invariant branch.panels.has(panel)

      Item { id, label, kind: item_kind, is_enabled, shortcut } = take item
      is_taken = branch.places.has(id)
        or (tree.places.get(id) is some(place) and not old_panels.has(place.panel))
      if is_taken and item_kind is not :separator { fail :duplicate_id(id) }
      if item_kind is :radio(group, true) and not checked_groups.add(group) {
        fail :two_checked(group)
      }

      if not shortcut.is_empty() {
        if item_kind is :submenu(_) | :separator { fail :misplaced_shortcut(shortcut) }
        is_used = branch.shortcuts.has(shortcut)
          or (tree.shortcuts.get(shortcut) is some(owner)
            and not old_panels.has(tree.places[owner].panel))
        if is_used { fail :duplicate_shortcut(shortcut) }
      }

      old_kind = tree.kind_of(id)
      is_checked = item_kind is :checkbox(true) | :radio(_, true)
      kind: Kind = match take item_kind {
        :command => :command
        :checkbox(_) => :checkbox
        :radio(group, _) => :radio(group)
        :separator => :separator
        :submenu(children) => {
          child = if old_kind is some(:submenu(kept)) { kept } else { branch.number_panel(tree) }
          waiting.push_back((child, children))
          :submenu(child)
        }
      }

      if is_checked and old_kind != kind { checked.set(id, kind, true) }
      search_key = typeahead.search_key(label)
      branch.add(panel, Entry {
        id,
        label,
        search_key,
        shortcut,
        kind,
        is_given_enabled: is_enabled,
      })
    }
  }

  Change { dropped: dropped_items(tree, old_panels, branch), old_panels, branch, checked }
}

fn dropped_items(tree: Tree, old_panels: Set<PanelId>, branch: Tree) -> Map<Text, Kind> {
  proved require every panel in old_panels { tree.panels.has(panel) }

  claim are_dropped(result, tree, old_panels, branch)

  var dropped = Map<Text, Kind>()
  old_ids = tree.ids_in(old_panels)
  for id in old_ids {
    invariant every other: Text {
      if old_ids.has(other)
          and not _rest.has(other)
          and branch.kind_of(other) != tree.kind_of(other) {
        dropped.get(other) == tree.kind_of(other)
      } else {
        not dropped.has(other)
      }
    }

    kind = tree.places[id].kind
    if branch.kind_of(id) != kind { dropped[id] = kind }
  }

  dropped
}

// Whether the list is the one that's there already.
pub fn Change.is_idle(self, tree: Tree) -> Bool {
  @branch.panels.all((panel, sheet) => tree.panels.get(panel) == sheet)
}

pub fn Change.update_marks(self, edit current: Marks) {
  claim every id: Text, kind: Kind {
    current.has(id, kind)
      == (@checked.has(id, kind)
        or ((old current).has(id, kind)
          and @dropped.get(id) != kind
          and @checked.checked_radio(kind) is none))
  }

  for id, kind in @dropped {
    invariant every other: Text, other_kind: Kind {
      current.has(other, other_kind)
        == ((old current).has(other, other_kind)
          and (_rest.has(other) or @dropped.get(other) != other_kind))
    }

    if marks.is_checkable(kind) { current.set(id, kind, false) }
  }

  current.add_all(@checked)
}

// Whether an item is new in `after`, or its list disagrees with the last about whether it's
// enabled.
pub spec fn is_decided(before: Tree, after: Tree, id: Str) -> Bool {
  after.places.has(id)
    and (before.kind_of(id) != after.kind_of(id)
      or before.entry(id).is_given_enabled != after.entry(id).is_given_enabled)
}

// A kept item stays as it is, unless this list disagrees with the last that gave it.
pub fn Change.update_disabled(self, tree: Tree, edit disabled: Set<Text>) {
  claim every id: Text {
    disabled.has(id)
      == if is_decided(tree, @branch, id) {
        not @branch.entry(id).is_given_enabled
      } else {
        (old disabled).has(id) and not @dropped.has(id)
      }
  }

  for id, _ in @dropped { disabled.swap_remove(id) }
  for id, place in @branch.places {
    invariant every other: Text {
      disabled.has(other)
        == if is_decided(tree, @branch, other) and not _rest.has(other) {
          not @branch.entry(other).is_given_enabled
        } else {
          (old disabled).has(other) and not @dropped.has(other)
        }
    }

    is_enabled = @branch.entry(id).is_given_enabled
    if tree.kind_of(id) == place.kind and tree.entry(id).is_given_enabled == is_enabled { continue }
    if is_enabled { disabled.swap_remove(id) } else { disabled.add(id) }
  }
}
