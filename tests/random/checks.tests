// Holds what the menus report against the model.
import menus { Event, Menus, Panel }
import ./model { Model }

pub fn check_panels(model: Model, panels: [Panel]) {
  var parent: Text? = none
  for depth, panel in panels {
    expect (parent is none) == (depth == 0)
    rows = panel.rows.filter(row => row.kind is not :separator)
    expect rows.size == model.known.count((_, known) => known.parent == parent)
    for row in rows {
      known = model.item(row.id)
      expect known.parent == parent and panel.rows[known.row] == row and known.label == row.label
      expect row.shortcut == known.shortcut
      expect row.is_enabled == known.is_enabled and row.is_checked == known.is_checked
    }

    parent = panel.highlight.map(row => panel.rows[row].id)
    if parent is some(id) { expect model.can_reach(id) }
  }
}

pub fn check_item(model: Model, menus: Menus, id: Str) {
  if model.known.get(id) is some(known) {
    expect menus.is_enabled(id) == known.is_enabled
    expect not known.is_checkable() or menus.is_checked(id) == known.is_checked
  } else {
    expect menus.is_enabled(id) fails :unknown(id)
  }
}

// After a change, the chain goes on for as long as its items are kept, enabled and in the same
// panels.
pub fn check_highlights(before: Model, were: [Panel], model: Model, panels: [Panel]) {
  for depth, panel in were {
    expect panels[depth].id == panel.id
    if panel.highlight.map(row => panel.rows[row].id) is some(id)
        and model.known.get(id) is some(known)
        and known.shape == before.item(id).shape
        and known.parent == before.item(id).parent
        and known.is_enabled {
      expect panels[depth].highlight == known.row
    } else {
      expect panels[depth].highlight is none and panels.size == depth + 1
      return
    }
  }

  expect panels.size == were.size
}

// An event after the deadline has to do the same whether or not the tick was sent, unless it's a
// key that would choose the row that the tick highlights. That only does what the tick would have.
pub fn check_without_tick(menus: Menus, event: Event) {
  deadline = menus.deadline() else return
  var ticked = copy menus, unticked = copy menus
  _ = ticked.handle(:tick, deadline)
  rested = copy ticked
  var expected = ticked.handle(event, deadline + 50ms)
  if event is :key(_) and expected is :chosen(_) and rested.panels() != menus.panels() {
    ticked = rested
    expected = :handled
  }

  expect unticked.handle(event, deadline + 50ms) == expected
  expect ticked.panels() == unticked.panels() and ticked.deadline() == unticked.deadline()
}
