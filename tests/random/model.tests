// A plain record of the items, as their caller knows them. It shares no code with the menus.
import menus { InvalidTree, Item }
import ../helpers { radio }

pub type Shape = command | checkbox | radio(Text) | submenu

// What the caller knows of one item.
pub data Known {
  parent: Text?,
  row: Size,
  label: Text,
  shortcut: Text,
  shape: Shape,
  is_enabled: Bool,
  is_given_enabled: Bool,
  is_checked: Bool,
}

pub fn Known.is_checkable(self) -> Bool { @shape is :checkbox | :radio(_) }

// Each item of a list, at any depth, by its id. `parent` is the submenu that the list is for.
pub fn flatten(items: [Item], parent: Text?) -> List<(Text, Known)> {
  var found = List<(Text, Known)>()
  for row, item in items {
    shape: Shape = match item.kind {
      :command => :command
      :checkbox(_) => :checkbox
      :radio(group, _) => :radio(group)
      :submenu(_) => :submenu
      :separator => continue
    }

    found.push(
      (
        item.id,
        Known {
          parent,
          row,
          label: item.label,
          shortcut: item.shortcut,
          shape,
          is_enabled: item.is_enabled,
          is_given_enabled: item.is_enabled,
          is_checked: item.kind is :checkbox(true) | :radio(_, true),
        },
      )
    )

    if item.kind is :submenu(children) { found.append(flatten(children, item.id)) }
  }

  found
}

pub data Model { known: Map<Text, Known> }

pub fn Model.new(bar: [Item]) -> Model { Model { known: Map.of_pairs(flatten(bar, none)) } }

pub fn Model.item(self, id: Str) -> edit Known { @known.get(id) else panic("no such item") }

pub fn Model.can_reach(self, id: Str) -> Bool {
  @item(id).is_enabled and if @item(id).parent is some(parent) { @can_reach(parent) } else { true }
}

fn Model.is_inside(self, id: Str, top: Text?) -> Bool {
  parent = @item(id).parent
  parent == top or (parent is some(above) and @is_inside(above, top))
}

pub fn Model.note_choice(edit self, id: Str) {
  chosen = copy @item(id)
  if chosen.is_checkable() {
    @note_mark(id, not (chosen.shape is :checkbox and chosen.is_checked))
  }
}

pub fn Model.note_mark(edit self, id: Str, is_checked: Bool) {
  shape = copy @item(id).shape
  for other in @known.keys() {
    if is_checked and shape is :radio(_) and @item(other).shape == shape {
      @item(other).is_checked = false
    }
  }

  @item(id).is_checked = is_checked
}

// Every reason to refuse a list for the submenu `top`, or for the bar if that's none.
pub fn Model.objections(self, top: Text?, given: [(Text, Known)]) -> List<InvalidTree> {
  var found = List<InvalidTree>()
  for (id, known) in given {
    if given.count(other => other.0 == id) > 1 or (@known.has(id) and not @is_inside(id, top)) {
      found.push(:duplicate_id(id))
    }

    if known.shape is :radio(group)
        and given.count(other => other.1.shape == known.shape and other.1.is_checked) > 1 {
      found.push(:two_checked(group))
    }

    if known.shortcut == "" { continue }
    if known.shape is :submenu { found.push(:misplaced_shortcut(known.shortcut)) }
    if given.count(other => other.1.shortcut == known.shortcut) > 1
        or @known.any(
          (other, was) => was.shortcut == known.shortcut and not @is_inside(other, top)
        ) {
      found.push(:duplicate_shortcut(known.shortcut))
    }
  }

  found
}

pub fn Model.note_items(edit self, top: Text?, given: [(Text, Known)]) {
  before = copy self
  @known.retain((id, _) => not before.is_inside(id, top))
  var newly_checked = List<Text>()
  for (id, known) in given {
    @known[id] = known
    if before.known.get(id) is some(was) and was.shape == known.shape {
      @item(id).is_checked = was.is_checked
      if was.is_given_enabled == known.is_given_enabled { @item(id).is_enabled = was.is_enabled }
    } else if known.is_checked {
      newly_checked.push(id)
    }
  }

  for id in newly_checked { @note_mark(id, true) }
}
