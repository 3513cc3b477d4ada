// What Enter, Space and the other keys may choose.
part of menus

// However late a key comes, it chooses only the deepest row that was highlighted when it was
// sent.
spec fn key_chooses_only_highlighted(before: Menus, event: Event, outcome: Outcome) -> Bool {
  if event is :key(_) and outcome is :chosen(id) {
    before.chain.highlighted(before.chain.deepest())?.id == id
  }
}

// Enter always chooses that row if it isn't a submenu, unless a rest has come first.
spec fn enter_chooses_highlighted(
  before: Menus,
  event: Event,
  now: Duration,
  outcome: Outcome,
) -> Bool {
  if event == :key(:enter) and not before.is_due(now) {
    entry = before.chain.highlighted(before.chain.deepest())
    outcome is :chosen(_) or entry is none or entry?.kind is some(:submenu(_))
  }
}

// During a search, Space chooses nothing, however late it comes.
spec fn search_never_chooses(
  before: Menus,
  event: Event,
  now: Duration,
  outcome: Outcome,
  after: Menus,
) -> Bool {
  if event == :key(:char(' ')) and before.keyboard.is_searching(before.chain, now, after.options) {
    outcome is not :chosen(_)
  }
}

// If no label expects a Space, it ends the search and does no more. With no search, it chooses
// the deepest highlighted row, if that isn't a submenu.
spec fn space_types_or_chooses(
  before: Menus,
  event: Event,
  now: Duration,
  outcome: Outcome,
  after: Menus,
) -> Bool {
  if event == :key(:char(' ')) and before.is_active() and not before.is_due(now) {
    if before.keyboard.is_searching(before.chain, now, after.options) {
      outcome is :handled
        and after.keyboard.is_idle() != before.keyboard.expects_space(before.chain)
        and if after.keyboard.is_idle() { identical(after.chain, before.chain) }
    } else {
      entry = before.chain.highlighted(before.chain.deepest())
      outcome is :chosen(_) or entry is none or entry?.kind is some(:submenu(_))
    }
  }
}
