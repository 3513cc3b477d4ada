// Which checkboxes and radio items are checked.
import ./tree { Kind }

// A radio group stores its one checked id, so it has no way to hold two.
pub type Marks { boxes: Set<Text> = Set(), radios: Map<Text, Text> = Map() }

pub fn Marks.new() -> Marks { Marks {} }

pub fn is_checkable(kind: Kind) -> Bool { kind is :checkbox | :radio(_) }

pub fn Marks.has(self, id: Str, kind: Kind) -> Bool {
  match kind {
    :checkbox => @boxes.has(id)
    :radio(group) => @radios.get(group) is some(checked) and checked == id
    :command | :submenu(_) | :separator => false
  }
}

pub fn Marks.set(edit self, id: Str, kind: Kind, is_checked: Bool) {
  require is_checkable(kind)

  claim @has(id, kind) == is_checked
  claim others_follow(old self, self, id, kind)

  if kind is :radio(group) {
    if is_checked { @radios[group] = id } else if @has(id, kind) { _ = @radios.swap_remove(group) }
  } else if is_checked {
    @boxes.add(id)
  } else {
    _ = @boxes.swap_remove(id)
  }
}

// The id that's checked in the group, if this kind is a radio item's.
pub spec fn Marks.checked_radio(self, kind: Kind) -> Text? {
  claim if result is some(id) { @has(id, kind) }

  if kind is :radio(group) { @radios.get(group) } else { none }
}

// Checks all that's checked in `other`, which unchecks the rest of those radio groups.
pub fn Marks.add_all(edit self, other: Marks) {
  claim every id: Text, kind: Kind {
    @has(id, kind)
      == (other.has(id, kind) or ((old self).has(id, kind) and other.checked_radio(kind) is none))
  }

  @boxes.add_all(other.boxes)
  spec boxes = @boxes
  for group, id in other.radios {
    invariant identical(@boxes, boxes)
    invariant every name: Text {
      is_done = other.radios.has(name) and not _rest.has(name)
      @radios.get(name) == if is_done { other.radios.get(name) } else { (old @radios).get(name) }
    }

    @radios[group] = id
  }
}

// What the user's choice of an item does: a checkbox flips, and a radio item is checked.
pub fn Marks.choose(edit self, id: Str, kind: Kind) {
  claim if kind is :checkbox { @has(id, kind) != (old self).has(id, kind) }
  claim if kind is :radio(_) { @has(id, kind) }
  claim others_follow(old self, self, id, kind)

  match kind {
    :checkbox => @set(id, kind, not @has(id, kind))
    :radio(_) => @set(id, kind, true)
    :command | :submenu(_) | :separator => {}
  }
}

// After a change to one item, the rest of its radio group is unchecked if it's checked, and every
// other item is as it was.
pub spec fn others_follow(before: Marks, after: Marks, id: Str, kind: Kind) -> Bool {
  every other: Text, other_kind: Kind {
    if other != id {
      is_displaced = kind is :radio(_) and other_kind == kind and after.has(id, kind)
      after.has(other, other_kind) == (before.has(other, other_kind) and not is_displaced)
    }
  }
}
