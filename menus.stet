// Runs a menu bar and its nested submenus. You give it a tree of items and your input events, and
// it tells you what to draw and what was chosen.

pub module

// The rules that the methods here claim.
part rules/changes
part rules/choices
part rules/deadline
part rules/keys
part rules/moves
part rules/releases
part rules/shortcuts

// Laws about several calls, which are proved from those rules.
part proofs/changes
part proofs/click
part proofs/cycling
part proofs/drag
part proofs/journey
part proofs/nudge
part proofs/resting
part proofs/steps

// A panic would take its host down in the middle of a gesture.
must not panic

import ./src/change { Change }
import ./src/chain { Chain, Layout, RowId, Spot }
import ./src/geometry
import ./src/items
import ./src/keyboard { Keyboard }
import ./src/marks { Marks }
import ./src/options as settings
import ./src/pointer { Pointer }
import ./src/press { Seen }
import ./src/request { Request }
import ./src/tree

pub type Item = items.Item
pub type ItemKind = items.ItemKind
pub type InvalidTree = change.InvalidTree
pub type Kind = tree.Kind
pub type PanelId = tree.PanelId
pub type Options = settings.Options
pub type Delay = settings.Delay
pub type Key = keyboard.Key
pub type Coordinate = geometry.Coordinate
pub type Length = geometry.Length
pub type Point = geometry.Point
pub type Rect = geometry.Rect

// `press` and `release` are of the main button. A drag is a `move` between them. `tick` only says
// what time it is: send one when `deadline` arrives. A `shortcut` has the text that you gave its
// item.
pub type Event = key(Key) | shortcut(Text) | move(Point) | press(Point) | release(Point) | tick

// An event that's `ignored` wasn't meant for the menus, so the rest of your program should get it.
// `chosen` has the item's id. If that item is checkable, its mark has already changed.
pub type Outcome = ignored | handled | chosen(Text)

// An open panel, as you should draw it.
pub data Panel { id: PanelId, rows: List<Row>, highlight: Size? }

// `shortcut` is empty if the item has none.
pub data Row {
  id: Text,
  label: Text,
  shortcut: Text,
  kind: Kind,
  is_enabled: Bool,
  is_checked: Bool,
}

// Each case has the id that you gave.
pub type BadId = unknown(Text) | not_checkable(Text) | not_submenu(Text)

BadId is Shown {
  fn text(self) -> Text {
    match self {
      :unknown(id) => "no menu item has the id \"{id}\""
      :not_checkable(id) => "the menu item \"{id}\" isn't a checkbox or a radio item"
      :not_submenu(id) => "the menu item \"{id}\" isn't a submenu"
    }
  }
}

pub data WrongRowCount { expected: Size, given: Size }

WrongRowCount is Shown {
  fn text(self) -> Text {
    "the panel has {@expected.with_noun("row", "rows")}, but its layout has {@given}"
  }
}

pub type Menus {
  chain: Chain,
  marks: Marks,
  keyboard: Keyboard,
  pointer: Pointer,
  options: Options,
}
  // These hold for any method that's added later too.
  claim @pointer.is_up_to_date(@chain)
  claim every pub method { @options == old @options }
  claim every pub method except [set_label, set_items, set_bar] {
    identical(@chain.tree, old @chain.tree)
  }
  claim every pub method except [handle, set_checked, set_items, set_bar] {
    identical(@marks, old @marks)
  }
  claim every pub method except [set_enabled, set_items, set_bar] {
    identical(@chain.disabled, old @chain.disabled)
  }
  claim every pub method except [handle, close, set_layout, set_enabled, set_items, set_bar] {
    identical(@chain.levels, old @chain.levels)
  }
  claim every pub method except [handle, close, set_label, set_items, set_bar] {
    if (old @pointer).is_up_to_date(@chain) { identical(@pointer, old @pointer) }
  }
  claim every pub method except [handle, close] { pointer.keeps_press(old @pointer, @pointer) }
  claim every pub method except [handle, close] { @deadline() == (old self).deadline() }
  claim every pub method except [handle] { @pointer.position == old @pointer.position }

// `bar` has the titles, which are usually submenus.
pub fn Menus.new(take bar: List<Item>, options: Options = Options {}) -> Menus fails InvalidTree {
  claim if succeeds {
    not result.is_active() and result.deadline() is none and not result.pointer.is_held()
  }

  var menus = Menus {
    chain: Chain.new(),
    marks: Marks.new(),
    keyboard: Keyboard.new(),
    pointer: Pointer.new(),
    options,
  }

  menus.set_bar(bar)
  menus
}

// The bar, followed by each open submenu. Draw them in this order, so that later ones are on top.
pub fn Menus.panels(self) -> List<Panel> {
  // The panels form one chain from the bar, in which each is the submenu of a highlighted row.
  claim result.size == @chain.levels.size and result[0].id == 0
  claim every depth in 1..result.size {
    result[depth - 1].highlight is some(row)
      and result[depth - 1].rows[row].kind == :submenu(result[depth].id)
  }

  // No disabled row is highlighted, so no disabled submenu is open.
  claim every panel in result {
    if panel.highlight is some(row) {
      panel.rows[row].is_enabled and not @chain.disabled.has(panel.rows[row].id)
    }
  }

  // Each row is shown as it's recorded, under the id that the other methods know it by.
  claim every depth, panel in result {
    level = @chain.levels[depth]
    panel.id == level.panel
      and panel.highlight == level.highlight
      and panel.rows.size == @chain.entries(depth).size
      and every index, row in panel.rows {
        row.id == @chain.entries(depth)[index].id
          and row.shortcut == @chain.entries(depth)[index].shortcut
          and (row.kind is :separator or @chain.tree.kind_of(row.id) == row.kind)
          and row.is_enabled == (row.kind is not :separator and not @chain.disabled.has(row.id))
          and row.is_checked == @marks.has(row.id, row.kind)
      }
  }

  // A radio group never shows two marks, even in different panels.
  claim every one in result, other in result {
    every a in one.rows, b in other.rows {
      if a.kind is :radio(_) and a.kind == b.kind and a.is_checked and b.is_checked { a.id == b.id }
    }
  }

  @chain.levels.map(level => Panel {
    id: level.panel,
    rows: @chain.tree.panels[level.panel].entries.map(entry => Row {
      id: entry.id,
      label: entry.label,
      shortcut: entry.shortcut,
      kind: entry.kind,
      is_enabled: @chain.is_enabled(entry),
      is_checked: @marks.has(entry.id, entry.kind),
    }),
    highlight: level.highlight,
  })
}

// Says where you drew a panel, with a rectangle for each of its rows, separators included. The
// pointer can't reach a panel until you have, so call it each time that one opens or moves. One
// event can close a panel and open it again, so it's safest to call this after each, and after
// each change to the items. If the panel has closed since you drew it, there's nothing to record.
pub fn Menus.set_layout(edit self, panel: PanelId, bounds: Rect, take rows: List<Rect>)
    fails WrongRowCount {
  // Drawing opens, closes and highlights nothing.
  claim chain.has_same_highlights(old @chain, @chain)

  // An open panel takes any layout with a rectangle for each row, and the others keep theirs.
  claim fails == any depth, level in (old @chain).levels {
    level.panel == panel and (old @chain).entries(depth).size != (old rows).size
  }

  claim every depth, level in (old @chain).levels {
    @chain.levels[depth].layout
      == if succeeds and level.panel == panel {
        Layout { bounds, rows: old rows }
      } else {
        level.layout
      }
  }

  proof chain.panels_differ(@chain)
  depth = @chain.levels.find_where(level => level.panel == panel) else return
  expected = @chain.entries(depth).size
  if rows.size != expected { fail WrongRowCount { expected, given: rows.size } }
  @pointer.watch(edit @chain, :layout(depth, Layout { bounds, rows }))
}

// Whether the user is in the menus. If so, a title is highlighted, and the menus take all input.
pub fn Menus.is_active(self) -> Bool { @chain.is_active() }

// `now` is when the event happened, counted from any start that you like on a clock that never goes
// back.
pub fn Menus.handle(edit self, event: Event, now: Duration) -> Outcome {
  // Keys, in rules/keys.stet.
  claim key_chooses_only_highlighted(old self, event, result)
  claim enter_chooses_highlighted(old self, event, now, result)
  claim search_never_chooses(old self, event, now, result, self)
  claim space_types_or_chooses(old self, event, now, result, self)

  // Shortcuts, in rules/shortcuts.stet.
  claim shortcut_chooses_only_its_item(old self, event, result, self)
  claim shortcut_chooses_if_it_can(old self, event, result)
  claim idle_shortcut_only_ends_search(old self, event, now, result, self)

  // Moves, in rules/moves.stet.
  claim knows_position(old self, event, self)
  claim advance_switches_nothing(old self, event, now, self)
  claim advance_puts_off_deadline(old self, event, now, self)
  claim nudge_does_nothing(old self, event, now, self)
  claim nudge_starts_at_key(old self, event, now, result, self)
  claim move_highlights_or_waits(old self, event, now, self)
  claim waiting_row_stays(old self, event, now, self)
  claim open_row_keeps_submenu(old self, event, now, self)

  // The deadline, in rules/deadline.stet.
  claim deadline_is_kept_or_renewed(old self, now, self)
  claim resting_row_takes_over(old self, event, now, self)
  claim early_tick_does_nothing(old self, event, now, result, self)
  claim idle_event_keeps_deadline(old self, event, now, result, self)
  claim press_or_choice_ends_wait(event, result, self)
  claim key_ends_wait(old self, event, self)
  claim release_ends_wait(old self, event, now, result, self)

  // Presses and releases, in rules/releases.stet.
  claim press_is_held_until_release(old self, event, result, self)
  claim release_follows_press(old self, event, result)
  claim pressed_row_takes_over(old self, event, now, self)
  claim release_chooses_only_under_it(old self, event, now, result)
  claim press_begins_click(old self, event, now, result, self)
  claim click_chooses_its_row(old self, event, result, self)
  claim drag_comes_to_row(old self, event, now, self)
  claim drag_chooses_its_row(old self, event, result, self)
  claim change_guards_release(old self, event, now, result, self)

  // Any choice, in rules/choices.stet.
  claim never_fires_disabled(old self, result)
  claim chooses_from_open_panel(old self, event, result)
  claim only_some_events_choose(event, result)
  claim only_choices_mark(old self, result, self)
  claim choice_sets_mark(old self, result, self)
  claim never_fires_shut_in(old self, result)

  // Time passes first, so that a rest takes effect even if its tick is late or missing.
  shown = @chain.tip()
  has_rested = @pointer.settle(edit @chain, now)
  @keyboard.forget_ended_search(@chain, now, @options)

  tip = @chain.tip()
  deepest = @chain.deepest()
  request: Request = match event {
    :tick => if has_rested { :handle } else { :ignore }
    :key(key) => @keyboard.press(edit @chain, key, shown, now, @options)
    :shortcut(shortcut) => @keyboard.press_shortcut(@chain, shortcut)
    :move(to) => @pointer.move(edit @chain, to, now, @options)
    :press(at) => @pointer.press(edit @chain, at)
    :release(at) => @pointer.release(edit @chain, at, @options)
  }

  // Whatever the event was, a row that's about to be chosen was on offer before it. The rules about
  // choices all need that, and it takes a lemma to show that no disabled submenu holds such a row.
  prove if request is :choose | :choose_and_stay {
    if @chain.highlighted(@chain.deepest()) is some(entry) and entry.kind is not :submenu(_) {
      (old @chain).offers(entry.id) and not (old @chain).is_shut_in(entry.id)
    }
  } by {
    chain.offers_nothing_shut_in(old @chain)
  }

  @pointer.note_panels(@chain)
  outcome: Outcome = match request {
    :ignore => :ignored
    :handle => :handled
    :choose | :choose_and_stay | :choose_item(_) => @choose(request)
  }

  // A key with no effect has to leave the deadline, or the row under the pointer would never take
  // over.
  if event is :key(_) | :shortcut(_) and (outcome is :chosen(_) or @chain.tip() != tip) {
    @pointer.yield_to_key(@chain, deepest)
  }

  outcome
}

// Every command fires here.
fn Menus.choose(edit self, request: Request) -> Outcome {
  proved require if request is :choose_item(id) { @chain.tree.places.has(id) }

  claim identical(@chain.tree, old @chain.tree) and identical(@chain.disabled, old @chain.disabled)
  claim @options == old @options and @pointer.position == old @pointer.position
  claim result is not :ignored and @pointer.is_held() == (old @pointer).is_held()
  claim if result is not :chosen(_) { identical(self, old self) }
  claim if request is :choose_item(id) {
    result == if @chain.tree.kind_of(id) is some(:submenu(_)) { :handled } else { :chosen(id) }
  }

  claim if result is :chosen(_) and request is not :choose_and_stay {
    not @chain.is_active() and @chain.levels.size == 1
  }

  claim every at: Point, seen: Seen {
    if (old @pointer).remembers(at, seen) { @pointer.remembers(at, seen) }
  }

  claim if result is :chosen(id) and request is not :choose_item(_) {
    (old @chain).highlighted((old @chain).deepest()) is some(entry)
      and entry.id == id
      and @chain.tree.kind_of(id) == entry.kind
  }

  claim if result is :chosen(id) {
    @chain.tree.kind_of(id) is some(kind)
      and @marks.has(id, kind)
        == (kind is :radio(_) or (kind is :checkbox and not (old @marks).has(id, kind)))
      and marks.others_follow(old @marks, @marks, id, kind)
  }

  entry = if request is :choose_item(id) {
    @chain.tree.entry(id)
  } else {
    @chain.highlighted(@chain.deepest()) else return :handled
  }

  if entry.kind is :submenu(_) { return :handled }
  @marks.choose(entry.id, entry.kind)
  outcome = Outcome.chosen(entry.id)
  if request is not :choose_and_stay { @pointer.watch(edit @chain, :close) }
  outcome
}

// When to send a `tick` if nothing else has happened by then. Ask again after each event.
pub fn Menus.deadline(self) -> Duration? { @pointer.deadline() }

// Leaves the menus without choosing anything. Call it when your window loses the focus.
pub fn Menus.close(edit self) {
  claim not @is_active() and @deadline() is none and not @pointer.is_held()

  @chain.clear(0)
  @pointer.cancel()
}

pub fn Menus.is_enabled(self, id: Str) -> Bool fails BadId {
  claim succeeds == @chain.tree.places.has(id)
  claim if succeeds { result != @chain.disabled.has(id) }

  _ = @kind_of(id)
  not @chain.disabled.has(id)
}

// This takes effect at once, even while the item is highlighted or its submenu is open.
pub fn Menus.set_enabled(edit self, id: Str, is_enabled: Bool) fails BadId {
  claim succeeds == @chain.tree.places.has(id)
  claim if succeeds { @chain.disabled.has(id) != is_enabled }
  claim every other: Text {
    other == id or @chain.disabled.has(other) == (old @chain.disabled).has(other)
  }

  // The panels only change if a highlighted row is disabled.
  claim if is_enabled or not (old @chain).is_highlighted(id) {
    identical(@chain.levels, old @chain.levels)
  }

  _ = @kind_of(id)
  @pointer.watch(edit @chain, :enabled(id, is_enabled))
}

pub fn Menus.is_checked(self, id: Str) -> Bool fails BadId {
  claim succeeds == (@chain.tree.kind_of(id) is some(:checkbox | :radio(_)))
  claim if succeeds and @chain.tree.kind_of(id) is some(kind) { result == @marks.has(id, kind) }

  @marks.has(id, @checkable_kind_of(id))
}

// Checking a radio item unchecks the rest of its group. Unchecking it leaves the group with none.
pub fn Menus.set_checked(edit self, id: Str, is_checked: Bool) fails BadId {
  claim succeeds == (@chain.tree.kind_of(id) is some(:checkbox | :radio(_)))
  claim if fails { identical(@marks, old @marks) }
  claim if succeeds and @chain.tree.kind_of(id) is some(kind) {
    @marks.has(id, kind) == is_checked and marks.others_follow(old @marks, @marks, id, kind)
  }

  @marks.set(id, @checkable_kind_of(id), is_checked)
}

// Replaces a submenu's items. One that has the id, kind and radio group of an item that was in that
// submenu, at any depth, is kept. It keeps its mark, and stays enabled or disabled unless this list
// disagrees about that with the last that gave it. Draw the panels again afterward.
pub fn Menus.set_items(edit self, id: Str, take items: List<Item>) fails BadId | InvalidTree {
  claim (fails BadId) == ((old @chain).tree.kind_of(id) is not some(:submenu(_)))
  claim if fails { identical(self, old self) } else { carries_over(old self, self) }

  :submenu(panel) = @kind_of(id) else fail BadId.not_submenu(id)
  @replace_items(panel, items)
}

// Replaces the titles and all that's in them, as `set_items` does a submenu's items.
pub fn Menus.set_bar(edit self, take bar: List<Item>) fails InvalidTree {
  claim if fails { identical(self, old self) } else { carries_over(old self, self) }

  @replace_items(0, bar)
}

fn Menus.replace_items(edit self, panel: PanelId, take items: List<Item>) fails InvalidTree {
  require @chain.tree.panels.has(panel)

  claim if fails { identical(self, old self) } else { carries_over(old self, self) }

  planned = Change.new(@chain.tree, panel, items)
  if planned.is_idle(@chain.tree) { return }

  focused = keyboard.focused_cursor(@chain)
  planned.update_marks(edit @marks)
  @pointer.watch(edit @chain, :items(planned))
  @keyboard.follow_change(focused, @chain)

  // Each part of `carries_over` is proved on its own, which keeps the searches short.
  proof keyboard.focus_follows(old @chain, @chain)
  prove watches_pointer(old self, self)
  prove change.keeps_panel_ids(old @chain.tree, @chain.tree)
  prove keeps_marks(old self, self)
  prove keeps_searching(old self, self)
}

// Every panel keeps its layout, so draw them again if the new label needs more room.
pub fn Menus.set_label(edit self, id: Str, label: Str) fails BadId {
  claim succeeds == (old @chain).tree.places.has(id)
  claim if fails { identical(self, old self) } else { watches_pointer(old self, self) }
  claim identical(@chain.tree.places, old @chain.tree.places)
  claim identical(@chain.tree.shortcuts, old @chain.tree.shortcuts)
  claim every other, _ in @chain.tree.places {
    @chain.tree.entry(other).label
      == if other == id { label } else { (old @chain).tree.entry(other).label }
  }

  _ = @kind_of(id)
  if @chain.tree.entry(id).label == label { return }

  @pointer.watch(edit @chain, :label(id, label))
}

fn Menus.checkable_kind_of(self, id: Str) -> Kind fails BadId {
  kind = @kind_of(id)
  if marks.is_checkable(kind) { kind } else { fail :not_checkable(id) }
}

fn Menus.kind_of(self, id: Str) -> Kind fails BadId {
  @chain.tree.kind_of(id) else fail :unknown(id)
}
