// Laws about changes that come between events. Nothing calls their functions, which are only here
// to be proved.
part of menus

// Something that the program does between two events. It may be refused.
type Edit =
  | items(Text, List<Item>)
  | bar(List<Item>)
  | label(Text, Text)
  | enabled(Text, Bool)
  | layout(PanelId, Rect, List<Rect>)

fn perform(edit menus: Menus, take action: Edit) {
  claim highlighted_item(menus) is none or highlighted_item(menus) == highlighted_item(old menus)
  claim if has_keys_in_deepest(old menus) { has_keys_in_deepest(menus) }

  match take action {
    :items(id, list) => menus.set_items(id, list) catch _ {}
    :bar(list) => menus.set_bar(list) catch _ {}
    :label(id, label) => menus.set_label(id, label) catch _ {}
    :enabled(id, is_enabled) => menus.set_enabled(id, is_enabled) catch _ {}
    :layout(panel, bounds, rows) => menus.set_layout(panel, bounds, rows) catch _ {}
  }
}

type Step = event(Timed) | action(Edit)

fn take_step(edit menus: Menus, step: Step) {
  match step {
    :event(timed) => _ = menus.handle(timed.event, timed.at)
    :action(action) => perform(edit menus, action)
  }
}

// A change leaves the keys with the same panel, unless it takes that panel's highlight away.
proof fn focus_follows(before: Chain, after: Chain) {
  require chain.has_followed(before, after)

  spec was = keyboard.focused_row(before)
  spec now = keyboard.focused_row(after)

  claim keeps_focus(before, after) == (now.0 == was.0 and (now.1 is none) == (was.1 is none))

  chain.panels_differ(before)
  prove if keeps_focus(before, after) { keyboard.focus(after) == keyboard.focus(before) }
}

// The id and kind of the item that's highlighted in the deepest panel.
spec fn highlighted_item(menus: Menus) -> (Text, Kind)? {
  entry = try menus.chain.highlighted(menus.chain.deepest())
  (entry.id, entry.kind)
}

// Makes some changes, and returns what comes of Enter.
fn enter_after(edit menus: Menus, actions: [Edit], now: Duration) -> Outcome {
  // It chooses the item that was highlighted before them, or nothing.
  claim if result is :chosen(id) {
    highlighted_item(old menus) is some((was, kind))
      and was == id
      and menus.chain.tree.kind_of(id) == kind
  }

  for action in actions {
    invariant highlighted_item(menus) is none
      or highlighted_item(menus) == highlighted_item(old menus)

    perform(edit menus, action)
  }

  menus.handle(:key(:enter), now)
}

spec fn has_keys_in_deepest(menus: Menus) -> Bool {
  keyboard.focus(menus.chain) == menus.chain.deepest()
}

// Makes some changes, and presses a key. Returns how deep the changes left the chain.
fn browse_after(edit menus: Menus, actions: [Edit], key: Key, now: Duration) -> Size {
  spec had_keys = has_keys_in_deepest(old menus)
  spec is_browsing = key is :up | :down | :home | :end | :char(_) and key != :char(' ')

  // A key that moves over a submenu's rows still does, and so doesn't close it.
  claim if had_keys and is_browsing and result >= 1 and not (old menus).is_due(now) {
    menus.chain.deepest() == result
  }

  for action in actions {
    invariant menus.deadline() == (old menus).deadline()
    invariant if had_keys { has_keys_in_deepest(menus) }

    perform(edit menus, action)
  }

  depth = menus.chain.deepest()
  _ = menus.handle(:key(key), now)
  depth
}

// Makes one change while the button is down at `at`, then redraws and sends some events, and
// returns what comes of a release there.
fn release_after(
  edit menus: Menus,
  at: Point,
  action: Edit,
  others: [Step],
  now: Duration,
) -> Outcome {
  spec is_steady = (old menus).pointer.is_held()
    and (old menus).pointer.position == at
    and (old menus).chain.is_drawn()
    and action is not :layout(_, _, _)
    and every other in others {
      match other {
        :event(timed) => keeps_clicking(timed.event, at, (old menus).options)
        :action(later) => later is :layout(_, _, _)
      }
    }

  // Even if it ends a drag, it chooses the item that was there before the change, or nothing.
  claim if is_steady
      and not identical(menus.chain.tree, (old menus).chain.tree)
      and result is :chosen(id) {
    (old menus).chain.row_at(at)?.id == id
  }

  perform(edit menus, action)
  for other in others {
    invariant if is_steady and not identical(menus.chain.tree, (old menus).chain.tree) {
      menus.pointer.is_watching(at, (old menus).chain.row_at(at))
    }

    take_step(edit menus, other)
  }

  menus.handle(:release(at), now)
}
