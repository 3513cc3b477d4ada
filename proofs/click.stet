// A law about a click. Nothing calls its function, which is only here to be proved.
part of menus

// Presses at `at`, sends some other events and makes some changes, and returns what comes of a
// release at `end`.
fn click(
  edit menus: Menus,
  at: Point,
  now: Duration,
  others: [Step],
  end: Point,
  later: Duration,
) -> Outcome {
  spec is_click = not (old menus).is_due(now)
    and end.distance(at) <= (old menus).options.wobble
    and every other in others {
      if other is :event(timed) { keeps_clicking(timed.event, at, (old menus).options) }
    }

  // It chooses the row that was pressed, or nothing.
  claim if is_click and result is :chosen(id) {
    (old menus.chain).hit(at) is :row(spot)
      and (old menus.chain).entries(spot.depth)[spot.row].id == id
      and (old menus.chain).entries(spot.depth)[spot.row].kind == menus.chain.tree.kind_of(id)
  }

  _ = menus.handle(:press(at), now)
  for other in others {
    invariant if is_click and menus.pointer.is_held() {
      menus.pointer.remembers(at, :pressed((old menus.chain).row_at(at)))
    }

    take_step(edit menus, other)
  }

  menus.handle(:release(end), later)
}
