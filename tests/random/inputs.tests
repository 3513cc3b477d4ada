// Makes random bars, lists and events.
import menus { Event, Item, Key, Point }
import random { Rng }
import ./model { Model, Shape }

pub fn any_label(edit rng: Rng) -> Text { ["a", "ab", "b"][rng.below(3)] }

fn any_group(edit rng: Rng) -> Text { "{rng.below(2)}" }

// It's usually some item's.
pub fn any_shortcut(edit rng: Rng, model: Model) -> Text {
  if rng.below(3) > 0 and rng.choice(model.known.keys()) is some(id) {
    model.item(id).shortcut
  } else {
    "F{rng.below(60)}"
  }
}

// `made` counts the items so far, which gives each a shortcut of its own.
pub data ItemMaker { has_shortcuts: Bool, made: Int = 0 }

// A list that no menus would refuse, with nothing checked.
pub fn ItemMaker.grow(
  edit self,
  edit rng: Rng,
  parent: Text? = none,
  depth: Int = 0,
) -> List<Item> {
  var items = List<Item>()
  count = if depth == 0 { 4 } else { rng.below(6) }
  for row in 0..count {
    id: Text = "{parent else ""}/{row}"
    label = any_label(edit rng)
    group = any_group(edit rng)
    var item = match rng.below(if depth < 3 { 9 } else { 4 }) {
      0 => Item.separator()
      1 => Item.command(id, label)
      2 => Item.checkbox(id, label)
      3 => Item.radio(id, label, group)
      else => Item.submenu(id, label, @grow(edit rng, id, depth + 1))
    }

    item.is_enabled = rng.below(6) > 0
    if @has_shortcuts and item.kind is not :submenu(_) | :separator and rng.below(3) > 0 {
      item.shortcut = "F{@made}"
    }

    if item.kind is not :separator { @made += 1 }
    items.push(item)
  }

  items
}

// A new list for a panel. It has most of the items that are there now, some from other panels, and
// some new ones, so it may well be refused.
pub fn ItemMaker.vary(
  self,
  edit rng: Rng,
  model: Model,
  parent: Text?,
  depth: Int = 0,
) -> List<Item> {
  var ids = model.known.keys().filter(id => model.item(id).parent == parent and rng.below(8) > 0)
  ids.sort_by(id => model.item(id).row)
  if rng.below(3) == 0 { ids.insert(rng.below(ids.size + 1), "new {rng.below(40)}") }
  if rng.below(12) == 0 and rng.choice(model.known.keys()) is some(id) { ids.push(id) }
  if rng.below(3) == 0 { rng.shuffle(edit ids) }

  var items = List<Item>()
  for id in ids {
    if rng.below(12) == 0 { items.push(Item.separator()) }
    label = any_label(edit rng)
    known = if rng.below(12) > 0 { copy model.known.get(id) } else { none }
    shape = known?.shape else any_shape(edit rng)
    var item = match shape {
      :submenu =>
        Item.submenu(id, label, if depth < 4 { @vary(edit rng, model, id, depth + 1) } else { [] })
      :checkbox => Item.checkbox(id, label, rng.below(2) == 0)
      :radio(group) => Item.radio(id, label, group, rng.below(4) == 0)
      :command => Item.command(id, label)
    }

    item.is_enabled = rng.below(8) > 0
    if @has_shortcuts and (shape is not :submenu or rng.below(40) == 0) {
      item.shortcut = if rng.below(5) == 0 {
        any_shortcut(edit rng, model)
      } else {
        known?.shortcut else ""
      }
    }

    items.push(item)
  }

  items
}

fn any_shape(edit rng: Rng) -> Shape {
  match rng.below(4) {
    0 => :submenu
    1 => :checkbox
    2 => :radio(any_group(edit rng))
    else => :command
  }
}

const keys: List<Key> = [
  :menu,
  :up,
  :down,
  :down,
  :left,
  :right,
  :right,
  :home,
  :end,
  :enter,
  :escape,
  :char('a'),
  :char('b'),
  :char(' '),
]

pub fn any_event(edit rng: Rng, edit pointer: Point) -> Event {
  match rng.below(10) {
    0..=2 => :key(keys[rng.below(keys.size)])
    3 => :press(pointer)
    4 => :release(pointer)
    5..=6 => {
      pointer = Point { x: rng.below(280), y: rng.below(90) }
      :move(pointer)
    }
    else => {
      pointer = Point { x: pointer.x + rng.below(40) - 8, y: pointer.y + rng.below(25) - 8 }
      :move(pointer)
    }
  }
}
