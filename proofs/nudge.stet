// A law about nudging the mouse. Nothing calls its function, which is only here to be proved.
part of menus

// Whether an event is a tick, or a move that stays on the row at `at` and within the wobble of it.
spec fn is_nudge_or_tick(event: Event, at: Point, menus: Menus) -> Bool {
  event is :tick
    or (event is :move(to)
      and to.distance(at) <= menus.options.wobble
      and menus.chain.hit(to) == menus.chain.hit(at))
}

// Whether a key had an effect with the pointer at `at`, and the other events only nudge the mouse.
spec fn is_nudging(
  before: Menus,
  keyed: Menus,
  outcome: Outcome,
  at: Point,
  now: Duration,
  others: [Timed],
) -> Bool {
  has_moved = keyed.chain.tip() != before.chain.tip() and not before.is_due(now)
  (has_moved or outcome is :chosen(_))
    and before.pointer.position == at
    and every other in others { is_nudge_or_tick(other.event, at, keyed) }
}

// Presses a key with the pointer at `at`, and sends some other events. Returns the menus as the key
// left them, and what came of it.
fn nudge_after(
  edit menus: Menus,
  key: Key,
  at: Point,
  now: Duration,
  others: [Timed],
) -> (Menus, Outcome) {
  // The panels and the highlights are still as the key left them, and nothing waits.
  claim if is_nudging(old menus, result.0, result.1, at, now, others) {
    identical(menus.chain, result.0.chain) and menus.deadline() is none
  }

  outcome = menus.handle(:key(key), now)
  keyed = copy menus
  for other in others {
    invariant if is_nudging(old menus, keyed, outcome, at, now, others) {
      identical(menus.chain, keyed.chain)
        and menus.pointer.nudge_origin == at
        and menus.pointer.position is some(from)
        and keyed.chain.hit(from) == keyed.chain.hit(at)
    }

    _ = menus.handle(other.event, other.at)
  }

  (keyed, outcome)
}
