// Runs a menu bar and its nested submenus. You give it a tree of items and your input events, and
// it tells you what to draw and what was chosen.

pub module

part proofs/changes
part proofs/click
part proofs/cycling
part proofs/drag
part proofs/journey
part proofs/nudge
part proofs/resting
part proofs/steps

// A panic would take its host down in the middle of a gesture.
must not panic

import ./src/change { Change }
import ./src/chain { Chain, Layout, RowId, Spot }
import ./src/geometry
import ./src/items
import ./src/keyboard { Keyboard }
import ./src/marks { Marks }
import ./src/options as settings
import ./src/pointer { Pointer }
import ./src/request { Request }
import ./src/tree

pub type Item = items.Item
pub type ItemKind = items.ItemKind
pub type InvalidTree = change.InvalidTree
pub type Kind = tree.Kind
pub type PanelId = tree.PanelId
pub type Options = settings.Options
pub type Delay = settings.Delay
pub type Key = keyboard.Key
pub type Coordinate = geometry.Coordinate
pub type Length = geometry.Length
pub type Point = geometry.Point
pub type Rect = geometry.Rect

// `press` and `release` are of the main button. A drag is a `move` between them. `tick` only says
// what time it is: send one when `deadline` arrives. A `shortcut` has the text that you gave its
// item.
pub type Event = key(Key) | shortcut(Text) | move(Point) | press(Point) | release(Point) | tick

// An event that's `ignored` wasn't meant for the menus, so the rest of your program should get it.
// `chosen` has the item's id. If that item is checkable, its mark has already changed.
pub type Outcome = ignored | handled | chosen(Text)

// An open panel, as you should draw it.
pub data Panel { id: PanelId, rows: List<Row>, highlight: Size? }

// `shortcut` is empty if the item has none.
pub data Row {
  id: Text,
  label: Text,
  shortcut: Text,
  kind: Kind,
  is_enabled: Bool,
  is_checked: Bool,
}

// Each case has the id that you gave.
pub type BadId = unknown(Text) | not_checkable(Text) | not_submenu(Text)

BadId is Shown {
  fn text(self) -> Text {
    match self {
      :unknown(id) => "no menu item has the id \"{id}\""
      :not_checkable(id) => "the menu item \"{id}\" isn't a checkbox or a radio item"
      :not_submenu(id) => "the menu item \"{id}\" isn't a submenu"
    }
  }
}

pub data WrongRowCount { expected: Size, given: Size }

WrongRowCount is Shown {
  fn text(self) -> Text {
    "the panel has {@expected.with_noun("row", "rows")}, but its layout has {@given}"
  }
}

pub type Menus {
  chain: Chain,
  marks: Marks,
  keyboard: Keyboard,
  pointer: Pointer,
  options: Options,
}
  // These hold for any method that's added later too.
  claim @pointer.has_seen(@chain)
  claim every pub method { @options == old @options }
  claim every pub method except [set_label, set_items, set_bar] {
    identical(@chain.tree, old @chain.tree)
  }
  claim every pub method except [handle, set_checked, set_items, set_bar] {
    identical(@marks, old @marks)
  }
  claim every pub method except [set_enabled, set_items, set_bar] {
    identical(@chain.disabled, old @chain.disabled)
  }
  claim every pub method except [handle, close, set_layout, set_enabled, set_items, set_bar] {
    identical(@chain.levels, old @chain.levels)
  }
  claim every pub method except [handle, close, set_label, set_items, set_bar] {
    if (old @pointer).has_seen(@chain) { identical(@pointer, old @pointer) }
  }
  claim every pub method except [handle, close] { @pointer.is_held_as(old @pointer) }
  claim every pub method except [handle, close] {
    @deadline() == (old self).deadline()
      and @pointer.is_held() == (old @pointer).is_held()
      and @pointer.click() == (old @pointer).click()
  }
  claim every pub method except [handle] { @pointer.position == old @pointer.position }

// `bar` has the titles, which are usually submenus.
pub fn Menus.new(take bar: List<Item>, options: Options = Options {}) -> Menus fails InvalidTree {
  claim if succeeds {
    not result.is_active() and result.deadline() is none and not result.pointer.is_held()
  }

  var menus = Menus {
    chain: Chain.new(),
    marks: Marks.new(),
    keyboard: Keyboard.new(),
    pointer: Pointer.new(),
    options,
  }

  menus.set_bar(bar)
  menus
}

// The bar, followed by each open submenu. Draw them in this order, so that later ones are on top.
pub fn Menus.panels(self) -> List<Panel> {
  // The panels form one chain from the bar, in which each is the submenu of a highlighted row.
  claim result.size == @chain.levels.size and result[0].id == 0
  claim every depth in 1..result.size {
    result[depth - 1].highlight is some(row)
      and result[depth - 1].rows[row].kind == :submenu(result[depth].id)
  }

  // No disabled row is highlighted, so no disabled submenu is open.
  claim every panel in result {
    if panel.highlight is some(row) {
      panel.rows[row].is_enabled and not @chain.disabled.has(panel.rows[row].id)
    }
  }

  // Each row is shown as it's recorded, under the id that the other methods know it by.
  claim every depth, panel in result {
    level = @chain.levels[depth]
    panel.id == level.panel
      and panel.highlight == level.highlight
      and panel.rows.size == @chain.entries(depth).size
      and every index, row in panel.rows {
        row.id == @chain.entries(depth)[index].id
          and row.shortcut == @chain.entries(depth)[index].shortcut
          and (row.kind is :separator or @chain.tree.kind_of(row.id) == row.kind)
          and row.is_enabled == (row.kind is not :separator and not @chain.disabled.has(row.id))
          and row.is_checked == @marks.has(row.id, row.kind)
      }
  }

  // A radio group never shows two marks, even in different panels.
  claim every one in result, other in result {
    every a in one.rows, b in other.rows {
      if a.kind is :radio(_) and a.kind == b.kind and a.is_checked and b.is_checked { a.id == b.id }
    }
  }

  @chain.levels.map(level => Panel {
    id: level.panel,
    rows: @chain.tree.panels[level.panel].entries.map(entry => Row {
      id: entry.id,
      label: entry.label,
      shortcut: entry.shortcut,
      kind: entry.kind,
      is_enabled: @chain.is_enabled(entry),
      is_checked: @marks.has(entry.id, entry.kind),
    }),
    highlight: level.highlight,
  })
}

// Says where you drew a panel, with a rectangle for each of its rows, separators included. The
// pointer can't reach a panel until you have, so call it each time that one opens or moves. One
// event can close a panel and open it again, so it's safest to call this after each, and after
// each change to the items. If the panel has closed since you drew it, there's nothing to record.
pub fn Menus.set_layout(edit self, panel: PanelId, bounds: Rect, take rows: List<Rect>)
    fails WrongRowCount {
  // Drawing opens, closes and highlights nothing.
  claim chain.has_same_highlights(old @chain, @chain)

  // An open panel takes any layout with a rectangle for each row, and the others keep theirs.
  claim fails == any depth, level in (old @chain).levels {
    level.panel == panel and (old @chain).entries(depth).size != (old rows).size
  }

  claim every depth, level in (old @chain).levels {
    @chain.levels[depth].layout
      == if succeeds and level.panel == panel {
        Layout { bounds, rows: old rows }
      } else {
        level.layout
      }
  }

  proof chain.panels_differ(@chain)
  depth = @chain.levels.find_where(level => level.panel == panel) else return
  expected = @chain.entries(depth).size
  if rows.size != expected { fail WrongRowCount { expected, given: rows.size } }
  @chain.set_layout(depth, Layout { bounds, rows })
  @pointer.note_panels(@chain)
}

// Whether the user is in the menus. If so, a title is highlighted, and the menus take all input.
pub fn Menus.is_active(self) -> Bool { @chain.is_active() }

// `now` is when the event happened, counted from any start that you like on a clock that never goes
// back.
pub fn Menus.handle(edit self, event: Event, now: Duration) -> Outcome {
  // A disabled command never fires, and no event enables one.
  claim if result is :chosen(id) { not (old @chain.disabled).has(id) }
  claim identical(@chain.disabled, old @chain.disabled)

  // What's chosen isn't inside any disabled submenu. Unless a shortcut chose it, it's a row of a
  // panel that was open.
  claim if result is :chosen(id) and event is not :shortcut(_) { (old @chain).offers(id) }
  claim if result is :chosen(id) { not (old @chain).is_shut_in(id) } by {
    chain.offers_nothing_shut_in(old @chain)
  }

  // A shortcut chooses only the item that has it now, and closes the menus. It always does, unless
  // that item is disabled or inside a disabled submenu.
  claim if event is :shortcut(shortcut) and result is :chosen(id) {
    (old @chain).tree.has_shortcut(id, shortcut)
      and @chain.tree.kind_of(id) is some(:command | :checkbox | :radio(_))
      and not @is_active()
      and @chain.levels.size == 1
  }

  claim if event is :shortcut(shortcut) {
    every id: Text {
      if (old @chain).tree.has_shortcut(id, shortcut)
          and not (old @chain.disabled).has(id)
          and not (old @chain).is_shut_in(id) {
        result == :chosen(id)
      }
    }
  }

  // One that chooses nothing ends a search and does no more. It's handled only in the menus.
  claim if event is :shortcut(_) and result is not :chosen(_) {
    @keyboard.is_idle()
      and (result is :handled) == (old self).is_active()
      and if not (old self).is_due(now) {
        identical(@chain, old @chain) and identical(@pointer, old @pointer)
      }
  }

  // However late a key comes, it chooses only the deepest row that was highlighted when it was
  // sent.
  claim if event is :key(_) and result is :chosen(id) {
    (old @chain).highlighted((old @chain).deepest())?.id == id
  }

  // Enter always does if that isn't a submenu, unless a rest has come first.
  claim if event == :key(:enter) and not (old self).is_due(now) {
    entry = (old @chain).highlighted((old @chain).deepest())
    result is :chosen(_) or entry is none or entry?.kind is some(:submenu(_))
  }

  // During a search, Space chooses nothing, however late it comes.
  claim if event == :key(:char(' ')) and (old @keyboard).is_searching(old @chain, now, @options) {
    result is not :chosen(_)
  }

  // If no label expects that Space, it ends the search and does no more. With no search, it chooses
  // the deepest highlighted row, if that isn't a submenu.
  claim if event == :key(:char(' ')) and (old self).is_active() and not (old self).is_due(now) {
    if (old @keyboard).is_searching(old @chain, now, @options) {
      result is :handled
        and @keyboard.is_idle() != (old @keyboard).expects_space(old @chain)
        and if @keyboard.is_idle() { identical(@chain, old @chain) }
    } else {
      entry = (old @chain).highlighted((old @chain).deepest())
      result is :chosen(_) or entry is none or entry?.kind is some(:submenu(_))
    }
  }

  // A release chooses only the row under it.
  claim if event is :release(at) and result is :chosen(id) and not (old self).is_due(now) {
    (old @chain).hit(at) is :row(spot) and (old @chain).entries(spot.depth)[spot.row].id == id
  }

  // A press begins a click, which lasts until the pointer is dragged and chooses only that row.
  claim if event is :press(at) and result is :handled and not (old self).is_due(now) {
    @pointer.click() == (at, (old @chain).row_at(at))
  }

  claim if (old @pointer).click() is some((at, row)) {
    if keeps_clicking(event, at, @options) { @pointer.click() == (at, row) }
      and if event is :release(end)
          and end.distance(at) <= @options.wobble
          and result is :chosen(id) {
            row is some(pressed) and pressed.id == id and @chain.tree.kind_of(id) == pressed.kind
          }
  }

  // After a change under the held pointer, a release within the wobble does nothing if another row
  // is there. That lasts until the pointer has moved further.
  claim every at: Point, row: RowId? {
    if (old @pointer).is_watching(at, row) {
      is_displaced = event is :release(end)
        and end.distance(at) <= @options.wobble
        and not (old self).is_due(now)
        and (old @chain).row_at(at) != row

      if keeps_clicking(event, at, @options) { @pointer.is_watching(at, row) }
        and if is_displaced { result is :handled and identical(@chain, old @chain) }
        and if event == :release(at) and result is :chosen(id) { row?.id == id }
    }
  }

  // A drag is on the row that it moves to, and a release there can choose no other.
  claim if event is :move(to)
      and (old @pointer).is_held()
      and (old @chain).is_drawn()
      and (old @pointer.position == to or not (old self).is_due(now)) {
    @pointer.is_held_on(to, (old @chain).row_at(to))
  }

  claim every at: Point, row: RowId? {
    if (old @pointer).is_held_on(at, row) {
      if keeps_still(event, at) { @pointer.is_held_on(at, row) }
        and if event == :release(at) and result is :chosen(id) {
          row is some(held) and held.id == id and @chain.tree.kind_of(id) == held.kind
        }
    }
  }

  // Moving the pointer or waiting never chooses anything, and only a choice changes a check mark.
  claim if event is :move(_) | :press(_) | :tick { result is not :chosen(_) }
  claim if result is not :chosen(_) { identical(@marks, old @marks) }

  // A choice flips a checkbox or checks a radio item, and unchecks only the rest of that group.
  claim if result is :chosen(id) {
    @chain.tree.kind_of(id) is some(kind)
      and @marks.has(id, kind)
        == (kind is :radio(_) or (kind is :checkbox and not (old @marks).has(id, kind)))
      and marks.others_follow(old @marks, @marks, id, kind)
  }

  // A pointer that's advancing toward an open submenu switches nothing, unless it had come to rest.
  claim if event is :move(to) and not (old self).is_due(now) {
    every depth: Int {
      if (old @pointer).is_advancing(old @chain, to, depth) {
        chain.has_same_panels(old @chain, @chain)
      }
    }
  }

  // An advance puts the deadline off, so the submenu stays open for the next one.
  claim if event is :move(to) {
    every depth in 1..(old @chain).levels.size {
      if (old @chain).levels[depth].layout is some(layout)
          and (old @pointer).gains_ground(to, layout.bounds)
          and not (old self).has_rested_short_of(depth, now) {
        chain.keeps_open(old @chain, @chain, depth)
          and @pointer.is_at_nearest(layout.bounds)
          and if @deadline() is some(due) {
            due == now + @options.rest_delay or chain.has_arrived(@chain, to, depth)
          }
      }
    }
  }

  // An enabled row that the pointer has come to rest on takes over.
  claim if event is :tick and (old self).is_due(now) and old @pointer.position is some(at) {
    every spot: Spot {
      if chain.is_over_enabled(old @chain, at, spot) { chain.has_taken_over(@chain, spot) }
    }
  }

  // A nudge changes no panel or highlight, starts no wait and ends no search.
  claim if event is :move(to) and (old @pointer).is_nudge(old @chain, to, @options) {
    identical(@chain, old @chain)
      and @pointer.nudge_origin == old @pointer.nudge_origin
      and @deadline() is none
      and if (old @keyboard).is_searching(old @chain, now, @options) { @keyboard == old @keyboard }
  }

  // Nudges are measured from where the pointer was at a key with an effect, and from nowhere else.
  claim if event is :key(_) | :shortcut(_) {
    if result is :chosen(_) or not (old self).is_due(now) {
      has_effect = result is :chosen(_) or @chain.tip() != (old @chain).tip()
      @pointer.nudge_origin
        == if has_effect { @pointer.position } else { old @pointer.nudge_origin }
    }
  } else {
    @pointer.nudge_origin is none or @pointer.nudge_origin == old @pointer.nudge_origin
  }

  // Any other move on an enabled row leaves a deadline, or else highlights it at once. If the
  // pointer is coming to that row, it takes over too.
  claim if event is :move(to)
      and old @pointer.position != to
      and not (old @pointer).is_nudge(old @chain, to, @options)
      and not (old self).is_due(now) {
    every spot: Spot {
      if chain.is_over_enabled(old @chain, to, spot) and @deadline() is none {
        @chain.levels[spot.depth].highlight == spot.row
          and if (old @pointer).is_coming_to(old @chain, spot) {
            chain.has_taken_over(@chain, spot)
          }
      }
    }
  }

  // A row that has to wait is still under the pointer.
  claim if event is :move(to) and not (old self).is_due(now) and @deadline() is not none {
    every spot: Spot {
      if chain.is_over_enabled(old @chain, to, spot) { chain.is_over_enabled(@chain, to, spot) }
    }
  }

  // A row that's moved over or pressed keeps its open submenu, where it was drawn. That has no
  // highlight if further panels have closed.
  claim if event is :move(at) | :press(at) and not (old self).is_due(now) {
    if (old @chain).hit(at) is :row(spot) and (old @chain).is_open(spot) {
      chain.keeps_open(old @chain, @chain, spot.depth + 1)
        and if @chain.levels.size < (old @chain).levels.size {
          @chain.deepest() == spot.depth + 1 and @chain.levels[spot.depth + 1].highlight is none
        }
    }
  }

  // A tick before the deadline does nothing, so it's safe to send one on every frame.
  claim if event is :tick and not (old self).is_due(now) {
    result is :ignored and identical(@chain, old @chain) and identical(@pointer, old @pointer)
  }

  // An event that does nothing else leaves that deadline as it was.
  claim if not (old self).is_due(now)
      and result is not :chosen(_)
      and chain.has_same_highlights(old @chain, @chain)
      and (event is :key(_) | :shortcut(_) | :tick
        or (event is :move(to) and old @pointer.position == to)) {
    @deadline() == (old self).deadline()
  }

  // A press, a choice, or a key that has an effect says what the user wants, and ends the wait.
  claim if event is :press(_) or result is :chosen(_) { @deadline() is none }
  claim if event is :key(_) and @chain.tip() != (old @chain).tip() { @deadline() is none }

  // So does a release, unless it does nothing.
  claim if event is :release(_) and not (old self).is_due(now) {
    does_nothing = identical(@chain, old @chain) and @deadline() == (old self).deadline()
    does_nothing or (result is not :ignored and @deadline() is none)
  }

  // The enabled row under a press takes over. So does one under a release, or the deadline stays.
  claim if event is :press(at) | :release(at) and not (old self).is_due(now) {
    every spot: Spot {
      if chain.is_over_enabled(old @chain, at, spot) and @is_active() {
        chain.has_taken_over(@chain, spot)
          or (event is :release(_) and @deadline() == (old self).deadline())
      }
    }
  }

  // The pointer is wherever it was last reported.
  claim @pointer.position
    == if event is :move(at) | :press(at) | :release(at) { at } else { old @pointer.position }

  // A release is ignored exactly when the menus didn't take its press.
  claim if event is :release(_) { (result is :ignored) != (old @pointer).is_held() }
  claim @pointer.is_held() == match event {
    :press(_) => result is :handled
    :release(_) => false
    :key(_) | :shortcut(_) | :move(_) | :tick => (old @pointer).is_held()
  }

  claim if @deadline() is some(due) {
    due == now + @options.rest_delay or due == (old self).deadline()
  }

  // Time passes first, so that a rest takes effect even if its tick is late or missing.
  shown_tip = @chain.tip()
  has_settled = @pointer.settle(edit @chain, now)
  @keyboard.forget_ended_search(@chain, now, @options)

  tip = @chain.tip()
  deepest = @chain.deepest()
  request: Request = match event {
    :tick => if has_settled { :handle } else { :ignore }
    :key(key) => @keyboard.press(edit @chain, key, now, @options)
    :shortcut(shortcut) => @keyboard.press_shortcut(@chain, shortcut)
    :move(to) => @pointer.move(edit @chain, to, now, @options)
    :press(at) => @pointer.press(edit @chain, at)
    :release(at) => @pointer.release(edit @chain, at, @options)
  }

  // A key with no effect has to leave the deadline, or the row under the pointer would never take
  // over.
  if event is :key(_) and @chain.tip() != tip { @pointer.yield_to_key() }
  if event is :key(_) and @chain.deepest() > deepest { @pointer.shield(@chain.deepest()) }

  prove identical(@chain.tree, old @chain.tree) and identical(@chain.disabled, old @chain.disabled)
  prove if request is :choose | :choose_and_stay and @chain.tip().highlight is not none {
    (old @chain).levels.get(@chain.deepest())?.panel == @chain.tip().panel
  }

  prove if request is :choose | :choose_and_stay {
    if @chain.highlighted(@chain.deepest()) is some(entry) and entry.kind is not :submenu(_) {
      (old @chain).offers(entry.id)
    }
  }

  @pointer.note_panels(@chain)
  match request {
    :ignore => :ignored
    :handle => :handled
    :choose | :choose_and_stay | :choose_item(_) => {
      // A key wasn't meant for a row that an overdue rest has only just highlighted.
      if event is :key(_) and tip != shown_tip { return :handled }

      id = @choose(request) else return :handled
      if event is :key(_) | :shortcut(_) { @pointer.yield_to_key() }
      if request is not :choose_and_stay { @chain.clear(0) }
      @pointer.note_panels(@chain)
      :chosen(id)
    }
  }
}

// When to send a `tick` if nothing else has happened by then. Ask again after each event.
pub fn Menus.deadline(self) -> Duration? { @pointer.deadline() }

spec fn Menus.is_due(self, now: Duration) -> Bool { @deadline() is some(due) and due <= now }

// Whether the pointer has come to rest by now, without having reached the panel at this depth.
spec fn Menus.has_rested_short_of(self, depth: Int, now: Duration) -> Bool {
  @is_due(now) and not (@pointer.position is some(at) and chain.has_arrived(@chain, at, depth))
}

// Whether an event leaves the button down, and the pointer within the wobble of where it was
// pressed.
spec fn keeps_clicking(event: Event, at: Point, options: Options) -> Bool {
  match event {
    :key(_) | :shortcut(_) | :tick => true
    :move(to) => to.distance(at) <= options.wobble
    :press(_) | :release(_) => false
  }
}

// Whether an event leaves the button down, and the pointer at this point.
spec fn keeps_still(event: Event, at: Point) -> Bool {
  event is :key(_) | :shortcut(_) | :tick or event == :move(at)
}

// Every command fires here.
fn Menus.choose(edit self, request: Request) -> Text? {
  proved require if request is :choose_item(id) { @chain.tree.places.has(id) }

  claim if result is some(id) and request is not :choose_item(_) {
    @chain.highlighted(@chain.deepest()) is some(entry)
      and entry.id == id
      and @chain.tree.kind_of(id) == entry.kind
  }

  claim if result is some(id) {
    @chain.tree.kind_of(id) is some(kind)
      and @marks.has(id, kind)
        == (kind is :radio(_) or (kind is :checkbox and not (old @marks).has(id, kind)))
      and marks.others_follow(old @marks, @marks, id, kind)
  }

  entry = if request is :choose_item(id) {
    @chain.tree.entry(id)
  } else {
    try @chain.highlighted(@chain.deepest())
  }

  if entry.kind is :submenu(_) { return none }
  @marks.choose(entry.id, entry.kind)
  entry.id
}

// Leaves the menus without choosing anything. Call it when your window loses the focus.
pub fn Menus.close(edit self) {
  claim not @is_active() and @deadline() is none and not @pointer.is_held()

  @chain.clear(0)
  @pointer.cancel()
}

pub fn Menus.is_enabled(self, id: Str) -> Bool fails BadId {
  claim succeeds == @chain.tree.places.has(id)
  claim if succeeds { result != @chain.disabled.has(id) }

  _ = @kind_of(id)
  not @chain.disabled.has(id)
}

// This takes effect at once, even while the item is highlighted or its submenu is open.
pub fn Menus.set_enabled(edit self, id: Str, is_enabled: Bool) fails BadId {
  claim succeeds == @chain.tree.places.has(id)
  claim if succeeds { @chain.disabled.has(id) != is_enabled }
  claim every other: Text {
    other == id or @chain.disabled.has(other) == (old @chain.disabled).has(other)
  }

  // The panels only change if a highlighted row is disabled.
  claim if is_enabled or not (old @chain).is_highlighted(id) {
    identical(@chain.levels, old @chain.levels)
  }

  _ = @kind_of(id)
  @chain.set_enabled(id, is_enabled)
  @pointer.note_panels(@chain)
}

pub fn Menus.is_checked(self, id: Str) -> Bool fails BadId {
  claim succeeds == (@chain.tree.kind_of(id) is some(:checkbox | :radio(_)))
  claim if succeeds and @chain.tree.kind_of(id) is some(kind) { result == @marks.has(id, kind) }

  @marks.has(id, @checkable_kind_of(id))
}

// Checking a radio item unchecks the rest of its group. Unchecking it leaves the group with none.
pub fn Menus.set_checked(edit self, id: Str, is_checked: Bool) fails BadId {
  claim succeeds == (@chain.tree.kind_of(id) is some(:checkbox | :radio(_)))
  claim if fails { identical(@marks, old @marks) }
  claim if succeeds and @chain.tree.kind_of(id) is some(kind) {
    @marks.has(id, kind) == is_checked and marks.others_follow(old @marks, @marks, id, kind)
  }

  @marks.set(id, @checkable_kind_of(id), is_checked)
}

// Replaces a submenu's items. One that has the id, kind and radio group of an item that was in that
// submenu, at any depth, is kept. It keeps its mark, and stays enabled or disabled unless this list
// disagrees about that with the last that gave it. Draw the panels again afterward.
pub fn Menus.set_items(edit self, id: Str, take items: List<Item>) fails BadId | InvalidTree {
  claim (fails BadId) == ((old @chain).tree.kind_of(id) is not some(:submenu(_)))
  claim if fails { identical(self, old self) } else { carries_over(old self, self) }

  :submenu(panel) = @kind_of(id) else fail BadId.not_submenu(id)
  @replace_items(panel, items)
}

// Replaces the titles and all that's in them, as `set_items` does a submenu's items.
pub fn Menus.set_bar(edit self, take bar: List<Item>) fails InvalidTree {
  claim if fails { identical(self, old self) } else { carries_over(old self, self) }

  @replace_items(0, bar)
}

fn Menus.replace_items(edit self, panel: PanelId, take items: List<Item>) fails InvalidTree {
  require @chain.tree.panels.has(panel)

  claim if fails { identical(self, old self) } else { carries_over(old self, self) }

  planned = Change.new(@chain.tree, panel, items)
  if planned.is_idle(@chain.tree) { return }

  @pointer.note_change(@chain)
  focused = keyboard.focused_cursor(@chain)
  planned.update_marks(edit @marks)
  @chain.apply(planned)
  @pointer.note_panels(@chain)
  @keyboard.follow_change(focused, @chain)

  proof keyboard.focus_follows(old @chain, @chain)
  prove watches_pointer(old self, self)
  prove change.keeps_panel_ids(old @chain.tree, @chain.tree)
  prove keeps_marks(old self, self)
  prove keeps_searching(old self, self)
}

// What a new list has to leave of the menus as they were.
spec fn carries_over(before: Menus, after: Menus) -> Bool {
  chain.has_followed(before.chain, after.chain)
    and chain.keeps_enabled(before.chain, after.chain)
    and change.keeps_panel_ids(before.chain.tree, after.chain.tree)
    and keeps_marks(before, after)
    and keeps_searching(before, after)
    and watches_pointer(before, after)
    and after.pointer.is_held_as(before.pointer)
}

// A change that does anything records the row that was drawn under a held pointer.
spec fn watches_pointer(before: Menus, after: Menus) -> Bool {
  identical(before, after)
    or if before.pointer.is_held()
        and before.chain.is_drawn()
        and before.pointer.position is some(at) {
          after.pointer.is_watching(at, before.chain.row_at(at))
        }
}

// A kept item keeps its mark, unless a new radio item takes it. Any other loses it.
spec fn keeps_marks(before: Menus, after: Menus) -> Bool {
  every id: Text, kind: Kind {
    if before.chain.tree.kind_of(id) == kind {
      is_kept = after.chain.tree.kind_of(id) == kind
      is_taken =
        after.marks.checked_radio(kind) is some(other) and before.chain.tree.kind_of(other) != kind
      after.marks.has(id, kind) == (is_kept and before.marks.has(id, kind))
        or (is_taken and not after.marks.has(id, kind))
    }
  }
}

// A search goes on exactly if it keeps its place, and is never started or put off.
spec fn keeps_searching(before: Menus, after: Menus) -> Bool {
  every now: Duration {
    after.keyboard.is_searching(after.chain, now, after.options)
      == (keyboard.keeps_focus(before.chain, after.chain)
        and before.keyboard.is_searching(before.chain, now, before.options))
  }
}

// Every panel keeps its layout, so draw them again if the new label needs more room.
pub fn Menus.set_label(edit self, id: Str, label: Str) fails BadId {
  claim succeeds == (old @chain).tree.places.has(id)
  claim if fails { identical(self, old self) } else { watches_pointer(old self, self) }
  claim identical(@chain.tree.places, old @chain.tree.places)
  claim identical(@chain.tree.shortcuts, old @chain.tree.shortcuts)
  claim every other, _ in @chain.tree.places {
    @chain.tree.entry(other).label
      == if other == id { label } else { (old @chain).tree.entry(other).label }
  }

  _ = @kind_of(id)
  if @chain.tree.entry(id).label == label { return }

  @pointer.note_change(@chain)
  @chain.set_label(id, label)
}

fn Menus.checkable_kind_of(self, id: Str) -> Kind fails BadId {
  kind = @kind_of(id)
  if marks.is_checkable(kind) { kind } else { fail :not_checkable(id) }
}

fn Menus.kind_of(self, id: Str) -> Kind fails BadId {
  @chain.tree.kind_of(id) else fail :unknown(id)
}
