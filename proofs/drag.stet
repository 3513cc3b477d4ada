// A law about the end of a drag. Nothing calls its function, which is only here to be proved.
part of menus

// Drags to `at`, where the pointer may be already, and stays there through some other events,
// changes and redraws. Returns what comes of letting go.
fn hold_still(
  edit menus: Menus,
  at: Point,
  now: Duration,
  others: [Step],
  later: Duration,
) -> Outcome {
  spec is_still = (old menus).pointer.is_held()
    and (old menus).chain.is_drawn()
    and ((old menus).pointer.position == at or not (old menus).is_due(now))
    and every other in others {
      if other is :event(timed) { keeps_still(timed.event, at) }
    }

  // It chooses the item that was there at first, or nothing.
  claim if is_still and result is :chosen(id) {
    (old menus).chain.row_at(at) is some(row)
      and row.id == id
      and menus.chain.tree.kind_of(id) == row.kind
  }

  _ = menus.handle(:move(at), now)
  for other in others {
    invariant if is_still {
      menus.pointer.remembers(at, :latest((old menus).chain.row_at(at)))
    }

    take_step(edit menus, other)
  }

  menus.handle(:release(at), later)
}
