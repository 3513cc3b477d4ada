// A law about stopping on a row. Nothing calls its function, which is only here to be proved.
part of menus

// Whether the pointer is on this enabled row, which has the highlight or will be given it in time.
spec fn is_waiting_on(menus: Menus, to: Point, spot: Spot, limit: Duration) -> Bool {
  menus.pointer.position == to
    and if menus.deadline() is some(due) {
      due <= limit and chain.is_over_enabled(menus.chain, to, spot)
    } else {
      menus.chain.levels.get(spot.depth)?.highlight == spot.row
    }
}

// Stops on a row, sends some other events, and then sends a tick once the rest delay has passed.
// Returns false if one of those events came after the deadline, moved the pointer or had an effect.
fn stays_still(edit menus: Menus, to: Point, now: Duration, others: [Timed], spot: Spot) -> Bool {
  spec is_new_row = chain.is_over_enabled(old menus.chain, to, spot)
    and old menus.pointer.position != to
    and not (old menus.pointer).is_nudge(old menus.chain, to, (old menus).options)
    and if (old menus).deadline() is some(due) { now < due <= now + (old menus).options.rest_delay }

  spec has_come = is_new_row and (old menus.pointer).is_coming_to(old menus.chain, spot)

  // The row has the highlight.
  claim if is_new_row and result { menus.chain.levels.get(spot.depth)?.highlight == spot.row }

  // If the pointer came to it, no panel is open beyond its own submenu.
  claim if has_come and result { chain.has_taken_over(menus.chain, spot) }

  limit = now + menus.options.rest_delay
  _ = menus.handle(:move(to), now)
  for other in others {
    invariant if is_new_row { is_waiting_on(menus, to, spot, limit) }
    invariant if has_come and menus.deadline() is none { chain.has_taken_over(menus.chain, spot) }

    if menus.deadline() is some(due) and due <= other.at { return false }
    before = copy menus.chain.levels
    outcome = menus.handle(other.event, other.at)
    if outcome is :chosen(_) or menus.chain.levels != before or menus.pointer.position != to {
      return false
    }
  }

  _ = menus.handle(:tick, limit)
  true
}
