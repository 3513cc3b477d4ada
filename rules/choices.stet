// What any event may choose, and what that does to the marks.
part of menus

// A disabled command never fires.
spec fn never_fires_disabled(before: Menus, outcome: Outcome) -> Bool {
  if outcome is :chosen(id) { not before.chain.disabled.has(id) }
}

// A command that's inside a disabled submenu never fires.
spec fn never_fires_shut_in(before: Menus, outcome: Outcome) -> Bool {
  if outcome is :chosen(id) { not before.chain.is_shut_in(id) }
}

// Unless a shortcut chose it, what's chosen is a row of a panel that was open.
spec fn chooses_from_open_panel(before: Menus, event: Event, outcome: Outcome) -> Bool {
  if outcome is :chosen(id) and event is not :shortcut(_) { before.chain.offers(id) }
}

// Moving, pressing or waiting never chooses anything.
spec fn only_some_events_choose(event: Event, outcome: Outcome) -> Bool {
  if event is :move(_) | :press(_) | :tick { outcome is not :chosen(_) }
}

// Only a choice changes a check mark.
spec fn only_choices_mark(before: Menus, outcome: Outcome, after: Menus) -> Bool {
  if outcome is not :chosen(_) { identical(after.marks, before.marks) }
}

// A choice flips a checkbox or checks a radio item, and unchecks only the rest of that group.
spec fn choice_sets_mark(before: Menus, outcome: Outcome, after: Menus) -> Bool {
  if outcome is :chosen(id) {
    after.chain.tree.kind_of(id) is some(kind)
      and after.marks.has(id, kind)
        == (kind is :radio(_) or (kind is :checkbox and not before.marks.has(id, kind)))
      and marks.others_follow(before.marks, after.marks, id, kind)
  }
}
