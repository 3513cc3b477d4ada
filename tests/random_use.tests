// Works random menus with random input, and holds what's reported against the items themselves and
// a plain record of which are enabled and checked.
import menus { Event, Item, Key, Menus, Outcome, Panel, Point }
import random { Rng }
import ./helpers { User, draw }

// What the caller knows of one item. `group` is a radio item's.
data Known {
  parent: Text?,
  group: Text?,
  is_checkbox: Bool,
  is_submenu: Bool,
  is_enabled: Bool,
  is_checked: Bool = false,
}

fn Known.is_checkable(self) -> Bool { @is_checkbox or @group is not none }

// `is_held` says that the menus took the last press, and haven't had its release.
type World { known: Map<Text, Known> = Map(), is_held: Bool = false }

fn World.grow(edit self, edit rng: Rng, parent: Text?, depth: Int) -> List<Item> {
  var items = List<Item>()
  count = if depth == 0 { 4 } else { rng.below(6) }
  for row in 0..count {
    id: Text = "{parent else ""}/{row}"
    label: Text = ["a", "ab", "b"][rng.below(3)]
    group: Text = "{rng.below(2)}"
    var item = match rng.below(if depth < 3 { 9 } else { 4 }) {
      0 => Item.separator()
      1 => Item.command(id, label)
      2 => Item.checkbox(id, label)
      3 => Item.radio(id, label, group)
      else => Item.submenu(id, label, @grow(edit rng, id, depth + 1))
    }

    item.is_enabled = rng.below(6) > 0
    if item.kind is not :separator {
      @known[id] = Known {
        parent,
        group: if item.kind is :radio(_, _) { group } else { none },
        is_checkbox: item.kind is :checkbox(_),
        is_submenu: item.kind is :submenu(_),
        is_enabled: item.is_enabled,
      }
    }

    items.push(item)
  }

  items
}

fn World.item(self, id: Str) -> edit Known { @known.get(id) else panic("no such item") }

fn World.can_reach(self, id: Str) -> Bool {
  @item(id).is_enabled and if @item(id).parent is some(parent) { @can_reach(parent) } else { true }
}

fn World.note_choice(edit self, id: Str) {
  chosen = copy @item(id)
  expect @can_reach(id) and not chosen.is_submenu
  if chosen.is_checkable() {
    @note_mark(id, not (chosen.is_checkbox and chosen.is_checked))
  }
}

fn World.note_mark(edit self, id: Str, is_checked: Bool) {
  group = copy @item(id).group
  for other in @known.keys() {
    if is_checked and group is not none and @item(other).group == group {
      @item(other).is_checked = false
    }
  }

  @item(id).is_checked = is_checked
}

// Sends an event, and checks what it does to the deadline and to the press that's held.
fn World.send(edit self, edit user: User, event: Event) -> Outcome {
  panels = user.menus.panels()
  deadline = user.menus.deadline()
  outcome = user.send(event)
  if event is :press(_) { @is_held = outcome == :handled }
  if event is :release(_) {
    expect (outcome != :ignored) == replace(edit @is_held, false)
  }

  if deadline is some(due) and due <= user.now { return outcome }

  is_idle = outcome is not :chosen(_) and user.menus.panels() == panels
  if event is :key(_) {
    expect user.menus.deadline() == if is_idle { deadline } else { none }
  }

  if event is :release(_) and outcome == :ignored {
    expect is_idle and user.menus.deadline() == deadline
  }

  outcome
}

// An event after the deadline has to do the same whether or not the tick was sent.
fn check_without_tick(menus: Menus, event: Event) {
  deadline = menus.deadline() else return
  var ticked = copy menus, unticked = copy menus
  _ = ticked.handle(:tick, deadline)
  expect ticked.handle(event, deadline + 50ms) == unticked.handle(event, deadline + 50ms)
  expect ticked.panels() == unticked.panels() and ticked.deadline() == unticked.deadline()
}

fn World.check(self, panels: [Panel]) {
  var parent: Text? = none
  for depth, panel in panels {
    expect (parent is none) == (depth == 0)
    rows = panel.rows.filter(row => row.kind is not :separator)
    expect rows.size == @known.count((_, known) => known.parent == parent)
    for row in rows {
      known = @item(row.id)
      expect known.parent == parent
      expect row.is_enabled == known.is_enabled and row.is_checked == known.is_checked
    }

    parent = panel.highlight.map(row => panel.rows[row].id)
    if parent is some(id) { expect @can_reach(id) }
  }
}

const keys: List<Key> = [
  :menu,
  :up,
  :down,
  :down,
  :left,
  :right,
  :right,
  :home,
  :end,
  :enter,
  :escape,
  :char('a'),
  :char('b'),
  :char(' '),
]

fn random_event(edit rng: Rng, edit pointer: Point) -> Event {
  match rng.below(10) {
    0..=2 => :key(keys[rng.below(keys.size)])
    3 => :press(pointer)
    4 => :release(pointer)
    5..=6 => {
      pointer = Point { x: rng.below(280), y: rng.below(90) }
      :move(pointer)
    }
    else => {
      pointer = Point { x: pointer.x + rng.below(40) - 8, y: pointer.y + rng.below(25) - 8 }
      :move(pointer)
    }
  }
}

// Returns how many items were chosen, and how many times the pointer came to rest.
fn run(seed: u32) -> (Int, Int) {
  var rng = random.new(seed)
  var world = World {}
  var pointer = Point { x: 0, y: 0 }
  var choices = 0
  var rests = 0
  var user = User.new(world.grow(edit rng, none, 0))
  ids = world.known.keys()
  for _ in 0..150 {
    if rng.below(12) == 0 and rng.choice(ids) is some(id) {
      world.item(id).is_enabled = rng.below(3) > 0
      user.menus.set_enabled(id, world.item(id).is_enabled)
    }

    if rng.below(6) == 0 and rng.choice(ids) is some(id) and world.item(id).is_checkable() {
      world.note_mark(id, rng.below(2) == 0)
      user.menus.set_checked(id, world.item(id).is_checked)
    }

    if rng.below(60) == 0 {
      user.menus.close()
      world.is_held = false
    }

    if rng.below(4) == 0 {
      if user.menus.deadline() is not none { rests += 1 }
      user.wait(300ms)
      expect user.menus.deadline() is none
    }

    // Most input would be ignored otherwise.
    if not user.menus.is_active() and rng.below(4) > 0 {
      pointer = Point { x: rng.below(240), y: 10 }
      _ = world.send(edit user, :press(pointer))
    }

    event = random_event(edit rng, edit pointer)
    check_without_tick(user.menus, event)
    if world.send(edit user, event) is :chosen(id) {
      world.note_choice(id)
      choices += 1
    }

    world.check(user.menus.panels())
  }

  (choices, rests)
}

test "the chain, the marks and the choices follow the rules, whatever happens" (seed: u32) {
  _ = run(seed)
}

test "those runs do choose items and come to rest" {
  counts = List.filled_by(100, seed => run(u32(seed)))
  expect counts.sum(count => count.0) > 200 and counts.sum(count => count.1) > 20
}
