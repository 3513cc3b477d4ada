// Works random menus with random input, and holds what's reported against the items themselves and
// a plain record of which are enabled and checked. Some runs change the items as they go, and
// some give them shortcuts.
import menus { Event, InvalidTree, Item, Key, Menus, Outcome, Panel, Point }
import random { Rng }
import ./helpers { User, draw }

// What the caller knows of one item. `group` is a radio item's.
data Known {
  parent: Text?,
  row: Size,
  label: Text,
  shortcut: Text,
  group: Text?,
  is_checkbox: Bool,
  is_submenu: Bool,
  is_enabled: Bool,
  is_given_enabled: Bool,
  is_checked: Bool = false,
}

fn Known.is_checkable(self) -> Bool { @is_checkbox or @group is not none }

fn Known.new(item: Item, parent: Text?, row: Size) -> Known {
  Known {
    parent,
    row,
    label: item.label,
    shortcut: item.shortcut,
    group: if item.kind is :radio(group, _) { group } else { none },
    is_checkbox: item.kind is :checkbox(_),
    is_submenu: item.kind is :submenu(_),
    is_enabled: item.is_enabled,
    is_given_enabled: item.is_enabled,
    is_checked: item.kind is :checkbox(true) | :radio(_, true),
  }
}

fn Known.is_like(self, other: Known) -> Bool {
  @group == other.group and @is_checkbox == other.is_checkbox and @is_submenu == other.is_submenu
}

// How often a run has met each thing that it's meant to try.
data Tally {
  choices: Int = 0,
  rests: Int = 0,
  refusals: Int = 0,
  moved_highlights: Int = 0,
  shortcut_choices: Int = 0,
  shut_in_shortcuts: Int = 0,
  shortcut_refusals: Int = 0,
}

// `is_held` says that the menus took the last press, and haven't had its release.
type World {
  has_shortcuts: Bool,
  known: Map<Text, Known> = Map(),
  is_held: Bool = false,
  tally: Tally = Tally {},
}

fn World.grow(edit self, edit rng: Rng, parent: Text?, depth: Int) -> List<Item> {
  var items = List<Item>()
  count = if depth == 0 { 4 } else { rng.below(6) }
  for row in 0..count {
    id: Text = "{parent else ""}/{row}"
    label: Text = ["a", "ab", "b"][rng.below(3)]
    group: Text = "{rng.below(2)}"
    var item = match rng.below(if depth < 3 { 9 } else { 4 }) {
      0 => Item.separator()
      1 => Item.command(id, label)
      2 => Item.checkbox(id, label)
      3 => Item.radio(id, label, group)
      else => Item.submenu(id, label, @grow(edit rng, id, depth + 1))
    }

    item.is_enabled = rng.below(6) > 0
    if @has_shortcuts and item.kind is not :submenu(_) | :separator and rng.below(3) > 0 {
      item.shortcut = "F{@known.size}"
    }

    if item.kind is not :separator { @known[id] = Known.new(item, parent, row) }
    items.push(item)
  }

  items
}

fn World.item(self, id: Str) -> edit Known { @known.get(id) else panic("no such item") }

fn World.can_reach(self, id: Str) -> Bool {
  @item(id).is_enabled and if @item(id).parent is some(parent) { @can_reach(parent) } else { true }
}

fn World.note_choice(edit self, id: Str) {
  chosen = copy @item(id)
  expect @can_reach(id) and not chosen.is_submenu
  if chosen.is_checkable() {
    @note_mark(id, not (chosen.is_checkbox and chosen.is_checked))
  }
}

fn World.note_mark(edit self, id: Str, is_checked: Bool) {
  group = copy @item(id).group
  for other in @known.keys() {
    if is_checked and group is not none and @item(other).group == group {
      @item(other).is_checked = false
    }
  }

  @item(id).is_checked = is_checked
}

// Sends an event, and checks what it does to the deadline and to the press that's held.
fn World.send(edit self, edit user: User, event: Event) -> Outcome {
  panels = user.menus.panels()
  deadline = user.menus.deadline()
  outcome = user.send(event)
  if event is :press(_) { @is_held = outcome == :handled }
  if event is :release(_) {
    expect (outcome != :ignored) == replace(edit @is_held, false)
  }

  if deadline is some(due) and due <= user.now { return outcome }

  is_idle = outcome is not :chosen(_) and user.menus.panels() == panels
  if event is :key(_) | :shortcut(_) {
    expect user.menus.deadline() == if is_idle { deadline } else { none }
  }

  if event is :release(_) and outcome == :ignored {
    expect is_idle and user.menus.deadline() == deadline
  }

  outcome
}

// Presses a shortcut, which is usually some item's, and looks for that item among them all.
fn World.press_shortcut(edit self, edit rng: Rng, edit user: User) {
  shortcut = @any_shortcut(edit rng)
  owners = @known.keys().filter(id => shortcut != "" and @item(id).shortcut == shortcut)
  expect owners.size <= 1

  check_without_tick(user.menus, :shortcut(shortcut))
  var settled = copy user.menus
  _ = settled.handle(:tick, user.now + 10ms)
  outcome = @send(edit user, :shortcut(shortcut))
  if owners is [id] and @can_reach(id) {
    expect outcome == :chosen(id) and user.sees() == "_" and user.menus.deadline() is none
    @note_choice(id)
    @tally.shortcut_choices += 1
  } else {
    expect outcome == if settled.is_active() { :handled } else { :ignored }
    expect user.menus.panels() == settled.panels() and user.menus.deadline() == settled.deadline()
    if owners is [id] and @item(id).is_enabled { @tally.shut_in_shortcuts += 1 }
  }

  for id in @known.keys() { @check_item(user.menus, id) }
}

fn World.any_shortcut(self, edit rng: Rng) -> Text {
  if rng.below(3) > 0 and rng.choice(@known.keys()) is some(id) {
    @item(id).shortcut
  } else {
    "F{rng.below(60)}"
  }
}

// An event after the deadline has to do the same whether or not the tick was sent, unless it's a
// key that would choose the row that the tick highlights. That only does what the tick would have.
fn check_without_tick(menus: Menus, event: Event) {
  deadline = menus.deadline() else return
  var ticked = copy menus, unticked = copy menus
  _ = ticked.handle(:tick, deadline)
  rested = copy ticked
  var expected = ticked.handle(event, deadline + 50ms)
  if event is :key(_) and expected is :chosen(_) and rested.panels() != menus.panels() {
    ticked = rested
    expected = :handled
  }

  expect unticked.handle(event, deadline + 50ms) == expected
  expect ticked.panels() == unticked.panels() and ticked.deadline() == unticked.deadline()
}

fn World.check(self, panels: [Panel]) {
  var parent: Text? = none
  for depth, panel in panels {
    expect (parent is none) == (depth == 0)
    rows = panel.rows.filter(row => row.kind is not :separator)
    expect rows.size == @known.count((_, known) => known.parent == parent)
    for row in rows {
      known = @item(row.id)
      expect known.parent == parent and panel.rows[known.row] == row and known.label == row.label
      expect row.shortcut == known.shortcut
      expect row.is_enabled == known.is_enabled and row.is_checked == known.is_checked
    }

    parent = panel.highlight.map(row => panel.rows[row].id)
    if parent is some(id) { expect @can_reach(id) }
  }
}

// A list for a panel. It has most of the items that are there now, some from other panels, and some
// new ones, so it may well be refused.
fn World.vary(self, edit rng: Rng, parent: Text?, depth: Int) -> List<Item> {
  var ids = @known.keys().filter(id => @item(id).parent == parent and rng.below(8) > 0)
  ids.sort_by(id => @item(id).row)
  if rng.below(3) == 0 { ids.insert(rng.below(ids.size + 1), "new {rng.below(40)}") }
  if rng.below(12) == 0 and rng.choice(@known.keys()) is some(id) { ids.push(id) }
  if rng.below(3) == 0 { rng.shuffle(edit ids) }

  var items = List<Item>()
  for id in ids {
    if rng.below(12) == 0 { items.push(Item.separator()) }
    label: Text = ["a", "ab", "b"][rng.below(3)]
    known = if rng.below(12) > 0 { copy @known.get(id) } else { none }
    shape = if known is some(was) {
      if was.is_submenu {
        0
      } else if was.is_checkbox {
        1
      } else if was.group is not none {
        2
      } else {
        3
      }
    } else {
      rng.below(4)
    }

    var item = match shape {
      0 => Item.submenu(id, label, if depth < 4 { @vary(edit rng, id, depth + 1) } else { [] })
      1 => Item.checkbox(id, label, rng.below(2) == 0)
      2 => Item.radio(id, label, known?.group else "{rng.below(2)}", rng.below(4) == 0)
      else => Item.command(id, label)
    }

    item.is_enabled = rng.below(8) > 0
    if @has_shortcuts and (shape != 0 or rng.below(40) == 0) {
      item.shortcut = if rng.below(5) == 0 {
        @any_shortcut(edit rng)
      } else {
        known?.shortcut else ""
      }
    }

    items.push(item)
  }

  items
}

fn flatten(items: [Item], parent: Text?) -> List<(Text, Known)> {
  var found = List<(Text, Known)>()
  for row, item in items {
    if item.kind is not :separator { found.push((item.id, Known.new(item, parent, row))) }
    if item.kind is :submenu(children) { found.append(flatten(children, item.id)) }
  }

  found
}

fn World.is_inside(self, id: Str, top: Text?) -> Bool {
  parent = @item(id).parent
  parent == top or (parent is some(above) and @is_inside(above, top))
}

fn World.objections(self, top: Text?, given: [(Text, Known)]) -> List<InvalidTree> {
  var found = List<InvalidTree>()
  for (id, known) in given {
    if given.count(other => other.0 == id) > 1 or (@known.has(id) and not @is_inside(id, top)) {
      found.push(:duplicate_id(id))
    }

    if known.group is some(group)
        and given.count(other => other.1.group == group and other.1.is_checked) > 1 {
      found.push(:two_checked(group))
    }

    if known.shortcut == "" { continue }
    if known.is_submenu { found.push(:misplaced_shortcut(known.shortcut)) }
    if given.count(other => other.1.shortcut == known.shortcut) > 1
        or @known.any(
          (other, was) => was.shortcut == known.shortcut and not @is_inside(other, top)
        ) {
      found.push(:duplicate_shortcut(known.shortcut))
    }
  }

  found
}

fn World.note_items(edit self, top: Text?, given: [(Text, Known)]) {
  before = copy self
  @known.retain((id, _) => not before.is_inside(id, top))
  var newly_checked = List<Text>()
  for (id, known) in given {
    @known[id] = known
    if before.known.get(id) is some(was) and was.is_like(known) {
      @item(id).is_checked = was.is_checked
      if was.is_given_enabled == known.is_given_enabled { @item(id).is_enabled = was.is_enabled }
    } else if known.is_checked {
      newly_checked.push(id)
    }
  }

  for id in newly_checked { @note_mark(id, true) }
}

fn give(edit menus: Menus, top: Text?, items: [Item]) -> InvalidTree? {
  if top is some(id) {
    menus.set_items(id, copy items) catch InvalidTree(reason) { return reason }
  } else {
    menus.set_bar(copy items) catch reason { return reason }
  }

  none
}

// Replaces the items of a panel, which is usually an open one.
fn World.change(edit self, edit rng: Rng, edit user: User) {
  before = copy self
  menus = copy user.menus
  panels = menus.panels()
  open = panels.filter_map(panel => panel.highlight.map(row => panel.rows[row].id))
  id = rng.choice(if rng.below(4) > 0 { open } else { @known.keys() })
  top: Text? = if id is some(one) and @item(one).is_submenu and rng.below(6) > 0 {
    one
  } else {
    none
  }

  items = @vary(edit rng, top, 0)
  given = flatten(items, top)
  objections = @objections(top, given)
  if give(edit user.menus, top, items) is some(reason) {
    expect objections.has(reason) and user.menus == menus
    @tally.refusals += 1
    if reason is :duplicate_shortcut(_) { @tally.shortcut_refusals += 1 }
    return
  }

  expect objections.is_empty() and user.menus.deadline() == menus.deadline()
  @note_items(top, given)
  @check_highlights(before, panels, user.menus.panels())
  for known_id in before.known.keys() + @known.keys() { @check_item(user.menus, known_id) }

  draw(edit user.menus)
  var again = copy user.menus
  expect give(edit again, top, items) is none and again == user.menus
}

fn World.check_item(self, menus: Menus, id: Str) {
  if @known.get(id) is some(known) {
    expect menus.is_enabled(id) == known.is_enabled
    expect not known.is_checkable() or menus.is_checked(id) == known.is_checked
  } else {
    expect menus.is_enabled(id) fails :unknown(id)
  }
}

// The chain goes on for as long as its items are kept, enabled and in the same panels.
fn World.check_highlights(edit self, before: World, were: [Panel], panels: [Panel]) {
  for depth, panel in were {
    expect panels[depth].id == panel.id
    if panel.highlight.map(row => panel.rows[row].id) is some(id)
        and @known.get(id) is some(known)
        and known.is_like(before.item(id))
        and known.parent == before.item(id).parent
        and known.is_enabled {
      expect panels[depth].highlight == known.row
      if panel.highlight != known.row { @tally.moved_highlights += 1 }
    } else {
      expect panels[depth].highlight is none and panels.size == depth + 1
      return
    }
  }

  expect panels.size == were.size
}

const keys: List<Key> = [
  :menu,
  :up,
  :down,
  :down,
  :left,
  :right,
  :right,
  :home,
  :end,
  :enter,
  :escape,
  :char('a'),
  :char('b'),
  :char(' '),
]

fn random_event(edit rng: Rng, edit pointer: Point) -> Event {
  match rng.below(10) {
    0..=2 => :key(keys[rng.below(keys.size)])
    3 => :press(pointer)
    4 => :release(pointer)
    5..=6 => {
      pointer = Point { x: rng.below(280), y: rng.below(90) }
      :move(pointer)
    }
    else => {
      pointer = Point { x: pointer.x + rng.below(40) - 8, y: pointer.y + rng.below(25) - 8 }
      :move(pointer)
    }
  }
}

fn run(seed: u32, has_changes: Bool = false, has_shortcuts: Bool = false) -> Tally {
  var rng = random.new(seed)
  var world = World { has_shortcuts }
  var pointer = Point { x: 0, y: 0 }
  var user = User.new(world.grow(edit rng, none, 0))
  var ids = world.known.keys()
  for _ in 0..150 {
    if has_changes and rng.below(8) == 0 {
      world.change(edit rng, edit user)
      ids = world.known.keys()
    }

    if has_changes and rng.below(12) == 0 and rng.choice(ids) is some(id) {
      world.item(id).label = ["a", "ab", "b"][rng.below(3)]
      user.menus.set_label(id, world.item(id).label)
    }

    if rng.below(12) == 0 and rng.choice(ids) is some(id) {
      world.item(id).is_enabled = rng.below(3) > 0
      user.menus.set_enabled(id, world.item(id).is_enabled)
    }

    if rng.below(6) == 0 and rng.choice(ids) is some(id) and world.item(id).is_checkable() {
      world.note_mark(id, rng.below(2) == 0)
      user.menus.set_checked(id, world.item(id).is_checked)
    }

    if rng.below(60) == 0 {
      user.menus.close()
      world.is_held = false
    }

    if rng.below(4) == 0 {
      if user.menus.deadline() is not none { world.tally.rests += 1 }
      user.wait(300ms)
      expect user.menus.deadline() is none
    }

    if has_shortcuts and rng.below(4) == 0 {
      world.press_shortcut(edit rng, edit user)
      world.check(user.menus.panels())
    }

    // Most input would be ignored otherwise.
    if not user.menus.is_active() and rng.below(4) > 0 {
      pointer = Point { x: rng.below(240), y: 10 }
      _ = world.send(edit user, :press(pointer))
    }

    event = random_event(edit rng, edit pointer)
    check_without_tick(user.menus, event)
    if world.send(edit user, event) is :chosen(id) {
      world.note_choice(id)
      world.tally.choices += 1
    }

    world.check(user.menus.panels())
  }

  world.tally
}

test "the chain, the marks and the choices follow the rules, whatever happens" (seed: u32) {
  _ = run(seed)
}

test "the chain, the marks and the choices follow the rules, whatever changes come between events" (
  seed: u32,
) {
  _ = run(seed, has_changes: true)
}

test "a shortcut chooses just the item that has it now, if that can be reached" (seed: u32) {
  _ = run(seed, has_changes: true, has_shortcuts: true)
}

test "the random runs do choose items and come to rest" {
  counts = List.filled_by(100, seed => run(u32(seed)))
  expect counts.sum(count => count.choices) > 200 and counts.sum(count => count.rests) > 20
}

test "the random runs with changes do refuse some, and move highlights" {
  counts = List.filled_by(50, seed => run(u32(seed), has_changes: true))
  expect counts.sum(count => count.choices) > 100 and counts.sum(count => count.refusals) > 50
  expect counts.sum(count => count.moved_highlights) > 50
}

test "the random runs with shortcuts choose by them, meet disabled submenus and refuse shared ones" {
  counts = List.filled_by(50, seed => run(u32(seed), has_changes: true, has_shortcuts: true))
  expect counts.sum(count => count.shortcut_choices) > 100
  expect counts.sum(count => count.shut_in_shortcuts) > 30
  expect counts.sum(count => count.shortcut_refusals) > 30
}
