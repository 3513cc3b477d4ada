// What a move does, whether it advances toward a submenu, comes to a row or is only a nudge.
part of menus

// The pointer is wherever it was last reported.
spec fn knows_position(before: Menus, event: Event, after: Menus) -> Bool {
  after.pointer.position
    == if event is :move(at) | :press(at) | :release(at) { at } else { before.pointer.position }
}

// A pointer that's advancing toward an open submenu switches nothing, unless it had come to rest.
spec fn advance_switches_nothing(before: Menus, event: Event, now: Duration, after: Menus) -> Bool {
  if event is :move(to) and not before.is_due(now) {
    every depth: Int {
      if before.pointer.is_advancing(before.chain, to, depth) {
        chain.has_same_panels(before.chain, after.chain)
      }
    }
  }
}

// An advance puts the deadline off, so the submenu stays open for the next one.
spec fn advance_puts_off_deadline(
  before: Menus,
  event: Event,
  now: Duration,
  after: Menus,
) -> Bool {
  if event is :move(to) {
    every depth in 1..before.chain.levels.size {
      if before.chain.levels[depth].layout is some(layout)
          and before.pointer.gains_ground(to, layout.bounds)
          and not before.has_rested_short_of(depth, now) {
        chain.keeps_open(before.chain, after.chain, depth)
          and after.pointer.is_at_nearest(layout.bounds)
          and if after.deadline() is some(due) {
            due == now + after.options.rest_delay or chain.has_arrived(after.chain, to, depth)
          }
      }
    }
  }
}

// A nudge changes no panel or highlight, starts no wait and ends no search.
spec fn nudge_does_nothing(before: Menus, event: Event, now: Duration, after: Menus) -> Bool {
  if event is :move(to) and before.pointer.is_nudge(before.chain, to, after.options) {
    identical(after.chain, before.chain)
      and after.pointer.nudge_origin == before.pointer.nudge_origin
      and after.deadline() is none
      and if before.keyboard.is_searching(before.chain, now, after.options) {
        after.keyboard == before.keyboard
      }
  }
}

// Nudges are measured from where the pointer was at a key with an effect, and from nowhere else.
spec fn nudge_starts_at_key(
  before: Menus,
  event: Event,
  now: Duration,
  outcome: Outcome,
  after: Menus,
) -> Bool {
  if event is :key(_) | :shortcut(_) {
    if outcome is :chosen(_) or not before.is_due(now) {
      has_effect = outcome is :chosen(_) or after.chain.tip() != before.chain.tip()
      after.pointer.nudge_origin
        == if has_effect { after.pointer.position } else { before.pointer.nudge_origin }
    }
  } else {
    after.pointer.nudge_origin is none or after.pointer.nudge_origin == before.pointer.nudge_origin
  }
}

// Any other move on an enabled row leaves a deadline, or else highlights it at once. If the
// pointer is coming to that row, it takes over too.
spec fn move_highlights_or_waits(before: Menus, event: Event, now: Duration, after: Menus) -> Bool {
  if event is :move(to)
      and before.pointer.position != to
      and not before.pointer.is_nudge(before.chain, to, after.options)
      and not before.is_due(now) {
    every spot: Spot {
      if chain.is_over_enabled(before.chain, to, spot) and after.deadline() is none {
        after.chain.levels.get(spot.depth)?.highlight == spot.row
          and if before.pointer.is_coming_to(before.chain, spot) {
            chain.has_taken_over(after.chain, spot)
          }
      }
    }
  }
}

// A row that has to wait is still under the pointer.
spec fn waiting_row_stays(before: Menus, event: Event, now: Duration, after: Menus) -> Bool {
  if event is :move(to) and not before.is_due(now) and after.deadline() is not none {
    every spot: Spot {
      if chain.is_over_enabled(before.chain, to, spot) {
        chain.is_over_enabled(after.chain, to, spot)
      }
    }
  }
}

// A row that's moved over or pressed keeps its open submenu.
spec fn open_row_keeps_submenu(before: Menus, event: Event, now: Duration, after: Menus) -> Bool {
  if event is :move(at) | :press(at) and not before.is_due(now) {
    chain.keeps_submenu_at(before.chain, after.chain, at)
  }
}

// Whether the pointer has come to rest by now, without having reached the panel at this depth.
spec fn Menus.has_rested_short_of(self, depth: Int, now: Duration) -> Bool {
  @is_due(now) and not (@pointer.position is some(at) and chain.has_arrived(@chain, at, depth))
}
