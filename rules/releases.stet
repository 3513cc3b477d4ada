// What a press does, and what its release may choose.
part of menus

// A press that the menus take is held until its release.
spec fn press_is_held_until_release(
  before: Menus,
  event: Event,
  outcome: Outcome,
  after: Menus,
) -> Bool {
  after.pointer.is_held() == match event {
    :press(_) => outcome is :handled
    :release(_) => false
    :key(_) | :shortcut(_) | :move(_) | :tick => before.pointer.is_held()
  }
}

// A release is ignored exactly when the menus didn't take its press.
spec fn release_follows_press(before: Menus, event: Event, outcome: Outcome) -> Bool {
  if event is :release(_) { (outcome is :ignored) != before.pointer.is_held() }
}

// The enabled row under a press takes over. So does one under a release, or the deadline stays.
spec fn pressed_row_takes_over(before: Menus, event: Event, now: Duration, after: Menus) -> Bool {
  if event is :press(at) | :release(at) and not before.is_due(now) {
    every spot: Spot {
      if chain.is_over_enabled(before.chain, at, spot) and after.is_active() {
        chain.has_taken_over(after.chain, spot)
          or (event is :release(_) and after.deadline() == before.deadline())
      }
    }
  }
}

// A release chooses only the row under it.
spec fn release_chooses_only_under_it(
  before: Menus,
  event: Event,
  now: Duration,
  outcome: Outcome,
) -> Bool {
  if event is :release(at) and outcome is :chosen(id) and not before.is_due(now) {
    before.chain.hit(at) is :row(spot) and before.chain.entries(spot.depth)[spot.row].id == id
  }
}

// A press begins a click.
spec fn press_begins_click(
  before: Menus,
  event: Event,
  now: Duration,
  outcome: Outcome,
  after: Menus,
) -> Bool {
  if event is :press(at) and outcome is :handled and not before.is_due(now) {
    after.pointer.remembers(at, :pressed(before.chain.row_at(at)))
  }
}

// A click lasts until the pointer is dragged, and chooses only the row that was pressed.
spec fn click_chooses_its_row(before: Menus, event: Event, outcome: Outcome, after: Menus) -> Bool {
  every at: Point, row: RowId? {
    if before.pointer.remembers(at, :pressed(row)) {
      ends_click = event is :release(end) and end.distance(at) <= after.options.wobble
      if keeps_clicking(event, at, after.options) { after.pointer.remembers(at, :pressed(row)) }
        and if ends_click { chooses_at_most(row, outcome, after) }
    }
  }
}

// A drag is on the row that it moves to.
spec fn drag_comes_to_row(before: Menus, event: Event, now: Duration, after: Menus) -> Bool {
  if event is :move(to)
      and before.pointer.is_held()
      and before.chain.is_drawn()
      and (before.pointer.position == to or not before.is_due(now)) {
    after.pointer.remembers(to, :latest(before.chain.row_at(to)))
  }
}

// A drag is on its row for as long as it stays still, and a release there can choose no other.
spec fn drag_chooses_its_row(before: Menus, event: Event, outcome: Outcome, after: Menus) -> Bool {
  every at: Point, row: RowId? {
    if before.pointer.remembers(at, :latest(row)) {
      if keeps_still(event, at) { after.pointer.remembers(at, :latest(row)) }
        and if event == :release(at) { chooses_at_most(row, outcome, after) }
    }
  }
}

// After a change under the held pointer, a release within the wobble does nothing if another row
// is there. That lasts until the pointer has moved further.
spec fn change_guards_release(
  before: Menus,
  event: Event,
  now: Duration,
  outcome: Outcome,
  after: Menus,
) -> Bool {
  every at: Point, row: RowId? {
    if before.pointer.remembers(at, :before_change(row)) {
      is_displaced = event is :release(end)
        and end.distance(at) <= after.options.wobble
        and not before.is_due(now)
        and before.chain.row_at(at) != row

      if keeps_clicking(event, at, after.options) {
        after.pointer.remembers(at, :before_change(row))
      }
        and if is_displaced { outcome is :handled and identical(after.chain, before.chain) }
        and if event == :release(at) { chooses_at_most(row, outcome, after) }
    }
  }
}

// Whether that row was chosen, or nothing was.
spec fn chooses_at_most(row: RowId?, outcome: Outcome, after: Menus) -> Bool {
  if outcome is :chosen(id) {
    row is some(meant) and meant.id == id and after.chain.tree.kind_of(id) == meant.kind
  }
}

// Whether an event leaves the button down, and the pointer within the wobble of where it was
// pressed.
spec fn keeps_clicking(event: Event, at: Point, options: Options) -> Bool {
  match event {
    :key(_) | :shortcut(_) | :tick => true
    :move(to) => to.distance(at) <= options.wobble
    :press(_) | :release(_) => false
  }
}

// Whether an event leaves the button down, and the pointer at this point.
spec fn keeps_still(event: Event, at: Point) -> Bool {
  event is :key(_) | :shortcut(_) | :tick or event == :move(at)
}
