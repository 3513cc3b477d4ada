// What a shortcut does.
part of menus

// A shortcut chooses only the item that has it now, and closes the menus.
spec fn shortcut_chooses_only_its_item(
  before: Menus,
  event: Event,
  outcome: Outcome,
  after: Menus,
) -> Bool {
  if event is :shortcut(shortcut) and outcome is :chosen(id) {
    before.chain.tree.has_shortcut(id, shortcut)
      and after.chain.tree.kind_of(id) is some(:command | :checkbox | :radio(_))
      and not after.is_active()
      and after.chain.levels.size == 1
  }
}

// A shortcut always chooses its item, unless that is disabled or inside a disabled submenu.
spec fn shortcut_chooses_if_it_can(before: Menus, event: Event, outcome: Outcome) -> Bool {
  if event is :shortcut(shortcut) {
    every id: Text {
      if before.chain.tree.has_shortcut(id, shortcut)
          and not before.chain.disabled.has(id)
          and not before.chain.is_shut_in(id) {
        outcome == :chosen(id)
      }
    }
  }
}

// A shortcut that chooses nothing ends a search and does no more. It's handled only in the menus.
spec fn idle_shortcut_only_ends_search(
  before: Menus,
  event: Event,
  now: Duration,
  outcome: Outcome,
  after: Menus,
) -> Bool {
  if event is :shortcut(_) and outcome is not :chosen(_) {
    after.keyboard.is_idle()
      and (outcome is :handled) == before.is_active()
      and if not before.is_due(now) {
        identical(after.chain, before.chain) and identical(after.pointer, before.pointer)
      }
  }
}
