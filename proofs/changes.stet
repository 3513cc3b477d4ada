// Laws about changes that come between events. Nothing calls their functions, which are only here
// to be proved.
part of menus

// Something that the program does between two events. It may be refused.
type Edit =
  | items(Text, List<Item>)
  | bar(List<Item>)
  | label(Text, Text)
  | layout(PanelId, Rect, List<Rect>)

fn perform(edit menus: Menus, take action: Edit) {
  match take action {
    :items(id, list) => menus.set_items(id, list) catch _ {}
    :bar(list) => menus.set_bar(list) catch _ {}
    :label(id, label) => menus.set_label(id, label) catch _ {}
    :layout(panel, bounds, rows) => menus.set_layout(panel, bounds, rows) catch _ {}
  }
}

// The id and kind of the item that's highlighted in the deepest panel.
spec fn highlighted_item(menus: Menus) -> (Text, Kind)? {
  entry = try menus.chain.highlighted(menus.chain.deepest())
  (entry.id, entry.kind)
}

// Makes some changes, and returns what comes of Enter.
fn enter_after(edit menus: Menus, actions: [Edit], now: Duration) -> Outcome {
  // It chooses the item that was highlighted before them, or nothing.
  claim if not (old menus).is_due(now) and result is :chosen(id) {
    highlighted_item(old menus) is some((was, kind))
      and was == id
      and menus.chain.tree.kind_of(id) == kind
  }

  for action in actions {
    invariant menus.deadline() == (old menus).deadline()
    invariant highlighted_item(menus) is none
      or highlighted_item(menus) == highlighted_item(old menus)

    perform(edit menus, action)
  }

  menus.handle(:key(:enter), now)
}
