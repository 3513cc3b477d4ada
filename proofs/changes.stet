// Laws about changes that come between events. Nothing calls their functions, which are only here
// to be proved.
part of menus

// Makes some changes, and returns what comes of Enter.
fn enter_after(edit menus: Menus, actions: [Edit], now: Duration) -> Outcome {
  // It chooses the item that was highlighted before them, or nothing.
  claim if result is :chosen(id) {
    highlighted_item(old menus) is some((was, kind))
      and was == id
      and menus.chain.tree.kind_of(id) == kind
  }

  for action in actions {
    invariant highlighted_item(menus) is none
      or highlighted_item(menus) == highlighted_item(old menus)

    perform(edit menus, action)
  }

  menus.handle(:key(:enter), now)
}

// Makes some changes, and presses a key. Returns how deep the changes left the chain.
fn browse_after(edit menus: Menus, actions: [Edit], key: Key, now: Duration) -> Size {
  spec had_keys = has_keys_in_deepest(old menus)
  spec is_browsing = key is :up | :down | :home | :end | :char(_) and key != :char(' ')

  // A key that moves over a submenu's rows still does, and so doesn't close it.
  claim if had_keys and is_browsing and result >= 1 and not (old menus).is_due(now) {
    menus.chain.deepest() == result
  }

  for action in actions {
    invariant menus.deadline() == (old menus).deadline()
    invariant if had_keys { has_keys_in_deepest(menus) }

    perform(edit menus, action)
  }

  depth = menus.chain.deepest()
  _ = menus.handle(:key(key), now)
  depth
}

// Makes one change while the button is down at `at`, then redraws and sends some events, and
// returns what comes of a release there.
fn release_after(
  edit menus: Menus,
  at: Point,
  action: Edit,
  others: [Step],
  now: Duration,
) -> Outcome {
  spec is_steady = (old menus).pointer.is_held()
    and (old menus).pointer.position == at
    and (old menus).chain.is_drawn()
    and action is not :layout(_, _, _)
    and every other in others {
      match other {
        :event(timed) => keeps_clicking(timed.event, at, (old menus).options)
        :action(later) => later is :layout(_, _, _)
      }
    }

  // Even if it ends a drag, it chooses the item that was there before the change, or nothing.
  claim if is_steady
      and not identical(menus.chain.tree, (old menus).chain.tree)
      and result is :chosen(id) {
    (old menus).chain.row_at(at)?.id == id
  }

  perform(edit menus, action)
  for other in others {
    invariant if is_steady and not identical(menus.chain.tree, (old menus).chain.tree) {
      menus.pointer.remembers(at, :before_change((old menus).chain.row_at(at)))
    }

    take_step(edit menus, other)
  }

  menus.handle(:release(at), now)
}
