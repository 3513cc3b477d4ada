// A law about brushing the mouse. Nothing calls its function, which is only here to be proved.
part of menus

// Whether an event is a tick, or a move that stays on the row at `at` and within the wobble of it.
spec fn is_brush(event: Event, at: Point, menus: Menus) -> Bool {
  event is :tick
    or (event is :move(to)
      and to.distance(at) <= menus.options.wobble
      and menus.chain.hit(to) == menus.chain.hit(at))
}

// Presses a key with the pointer at `at`, and sends some other events. Returns the menus as the key
// left them.
fn brush(
  edit menus: Menus,
  key: Key,
  at: Point,
  now: Duration,
  others: [Timed],
) -> (Menus, Outcome) {
  spec keyed = result.0
  spec has_effect = result.1 is :chosen(_)
    or (keyed.chain.tip() != (old menus).chain.tip() and not (old menus).is_due(now))

  // The panels and the highlights are still as the key left them, and nothing waits.
  claim if has_effect
      and (old menus).pointer.position == at
      and every other in others { is_brush(other.event, at, keyed) } {
    is_undisturbed(keyed, menus)
  }

  outcome = menus.handle(:key(key), now)
  after_key = copy menus
  for other in others { _ = menus.handle(other.event, other.at) }

  (after_key, outcome)
}

spec fn is_undisturbed(before: Menus, after: Menus) -> Bool {
  identical(after.chain, before.chain) and after.deadline() is none
}
