// What a new list or a new label leaves of the menus as they were.
part of menus

// What a new list has to leave of the menus as they were.
spec fn carries_over(before: Menus, after: Menus) -> Bool {
  chain.has_followed(before.chain, after.chain)
    and chain.keeps_enabled(before.chain, after.chain)
    and change.keeps_panel_ids(before.chain.tree, after.chain.tree)
    and keeps_marks(before, after)
    and keeps_searching(before, after)
    and watches_pointer(before, after)
    and pointer.keeps_press(before.pointer, after.pointer)
}

// A change that does anything records the row that was drawn under a held pointer.
spec fn watches_pointer(before: Menus, after: Menus) -> Bool {
  identical(before, after)
    or if before.pointer.is_held()
        and before.chain.is_drawn()
        and before.pointer.position is some(at) {
          after.pointer.remembers(at, :before_change(before.chain.row_at(at)))
        }
}

// A kept item keeps its mark, unless a new radio item takes it. Any other loses it.
spec fn keeps_marks(before: Menus, after: Menus) -> Bool {
  every id: Text, kind: Kind {
    if before.chain.tree.kind_of(id) == kind {
      is_kept = after.chain.tree.kind_of(id) == kind
      is_taken =
        after.marks.checked_radio(kind) is some(other) and before.chain.tree.kind_of(other) != kind
      after.marks.has(id, kind) == (is_kept and before.marks.has(id, kind))
        or (is_taken and not after.marks.has(id, kind))
    }
  }
}

// A search goes on exactly if it keeps its place, and is never started or put off.
spec fn keeps_searching(before: Menus, after: Menus) -> Bool {
  every now: Duration {
    after.keyboard.is_searching(after.chain, now, after.options)
      == (keyboard.keeps_focus(before.chain, after.chain)
        and before.keyboard.is_searching(before.chain, now, before.options))
  }
}
