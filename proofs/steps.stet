// What the laws in this folder share: the things that can happen to the menus, one after another.
// Only those laws use them.
part of menus

data Timed { event: Event, at: Duration }

// Something that the program does between two events. It may be refused.
type Edit =
  | items(Text, List<Item>)
  | bar(List<Item>)
  | label(Text, Text)
  | enabled(Text, Bool)
  | layout(PanelId, Rect, List<Rect>)

type Step = event(Timed) | action(Edit)

fn take_step(edit menus: Menus, step: Step) {
  match step {
    :event(timed) => _ = menus.handle(timed.event, timed.at)
    :action(action) => perform(edit menus, action)
  }
}

fn perform(edit menus: Menus, take action: Edit) {
  claim highlighted_item(menus) is none or highlighted_item(menus) == highlighted_item(old menus)
  claim if has_keys_in_deepest(old menus) { has_keys_in_deepest(menus) }

  match take action {
    :items(id, list) => menus.set_items(id, list) catch _ {}
    :bar(list) => menus.set_bar(list) catch _ {}
    :label(id, label) => menus.set_label(id, label) catch _ {}
    :enabled(id, is_enabled) => menus.set_enabled(id, is_enabled) catch _ {}
    :layout(panel, bounds, rows) => menus.set_layout(panel, bounds, rows) catch _ {}
  }
}

// The id and kind of the item that's highlighted in the deepest panel.
spec fn highlighted_item(menus: Menus) -> (Text, Kind)? {
  entry = try menus.chain.highlighted(menus.chain.deepest())
  (entry.id, entry.kind)
}

spec fn has_keys_in_deepest(menus: Menus) -> Bool {
  keyboard.focus(menus.chain) == menus.chain.deepest()
}
