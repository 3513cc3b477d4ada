// What the deadline is, what happens when it comes, and which events end the wait before that.
part of menus

// An event leaves the deadline as it was, sets it a rest delay from now, or ends the wait.
spec fn deadline_is_kept_or_renewed(before: Menus, now: Duration, after: Menus) -> Bool {
  if after.deadline() is some(due) {
    due == now + after.options.rest_delay or due == before.deadline()
  }
}

// An enabled row that the pointer has come to rest on takes over.
spec fn resting_row_takes_over(before: Menus, event: Event, now: Duration, after: Menus) -> Bool {
  if event is :tick and before.is_due(now) and before.pointer.position is some(at) {
    every spot: Spot {
      if chain.is_over_enabled(before.chain, at, spot) { chain.has_taken_over(after.chain, spot) }
    }
  }
}

// A tick before the deadline does nothing, so it's safe to send one on every frame.
spec fn early_tick_does_nothing(
  before: Menus,
  event: Event,
  now: Duration,
  outcome: Outcome,
  after: Menus,
) -> Bool {
  if event is :tick and not before.is_due(now) {
    outcome is :ignored
      and identical(after.chain, before.chain)
      and identical(after.pointer, before.pointer)
  }
}

// An event that does nothing else leaves the deadline as it was.
spec fn idle_event_keeps_deadline(
  before: Menus,
  event: Event,
  now: Duration,
  outcome: Outcome,
  after: Menus,
) -> Bool {
  if not before.is_due(now)
      and outcome is not :chosen(_)
      and chain.has_same_highlights(before.chain, after.chain)
      and (event is :key(_) | :shortcut(_) | :tick
        or (event is :move(to) and before.pointer.position == to)) {
    after.deadline() == before.deadline()
  }
}

// A press or a choice says what the user wants, and ends the wait.
spec fn press_or_choice_ends_wait(event: Event, outcome: Outcome, after: Menus) -> Bool {
  if event is :press(_) or outcome is :chosen(_) { after.deadline() is none }
}

// A key that has an effect ends the wait.
spec fn key_ends_wait(before: Menus, event: Event, after: Menus) -> Bool {
  if event is :key(_) and after.chain.tip() != before.chain.tip() { after.deadline() is none }
}

// A release ends the wait, unless it does nothing.
spec fn release_ends_wait(
  before: Menus,
  event: Event,
  now: Duration,
  outcome: Outcome,
  after: Menus,
) -> Bool {
  if event is :release(_) and not before.is_due(now) {
    does_nothing = identical(after.chain, before.chain) and after.deadline() == before.deadline()
    does_nothing or (outcome is not :ignored and after.deadline() is none)
  }
}

spec fn Menus.is_due(self, now: Duration) -> Bool { @deadline() is some(due) and due <= now }
