// Runs a menu bar and its nested submenus. You give it a tree of items and your input events, and
// it tells you what to draw and what was chosen.

pub module

import ./src/chain { Chain }
import ./src/items
import ./src/keyboard { Request }
import ./src/tree { Tree }

pub type Item = items.Item
pub type ItemKind = items.ItemKind
pub type DuplicateId = tree.DuplicateId
pub type Kind = tree.Kind
pub type PanelId = tree.PanelId
pub type Key = keyboard.Key

pub type Event = key(Key)

// An event that's `ignored` wasn't meant for the menus, so the rest of your program should get it.
// `chosen` has the item's id.
pub type Outcome = ignored | handled | chosen(Text)

// An open panel, as you should draw it.
pub data Panel { id: PanelId, rows: List<Row>, highlight: Size? }

pub data Row { id: Text, label: Text, kind: Kind, is_enabled: Bool }

pub data UnknownId { id: Text }

UnknownId is Shown {
  fn text(self) -> Text { "no menu item has the id \"{@id}\"" }
}

pub type Menus { chain: Chain }

// `bar` has the titles, which are usually submenus.
pub fn Menus.new(take bar: List<Item>) -> Menus fails DuplicateId {
  Menus { chain: Chain.new(Tree.new(bar)) }
}

// The bar, followed by each open submenu. Draw them in this order, so that later ones are on top.
pub fn Menus.panels(self) -> List<Panel> {
  @chain.levels.map(level => Panel {
    id: level.panel,
    rows: @chain.tree.panels[level.panel].map(entry => Row {
      id: entry.id,
      label: entry.label,
      kind: entry.kind,
      is_enabled: @chain.is_enabled(entry),
    }),
    highlight: level.highlight,
  })
}

// Whether the user is in the menus. If so, a title is highlighted, and the menus take all input.
pub fn Menus.is_active(self) -> Bool { @chain.is_active() }

pub fn Menus.handle(edit self, event: Event) -> Outcome {
  was_active = @is_active()
  request: Request = match event {
    :key(key) => if was_active or key is :menu {
      keyboard.press_key(edit @chain, key)
    } else {
      :nothing
    }
  }

  if request is :choose and @choose() is some(id) { return :chosen(id) }
  if was_active or @is_active() { :handled } else { :ignored }
}

// Every command fires here.
fn Menus.choose(edit self) -> Text? {
  entry = try @chain.highlighted(@chain.deepest())
  if entry.kind is :submenu(_) { return none }
  id = copy entry.id
  @close()
  id
}

// Leaves the menus without choosing anything. Call it when your window loses the focus.
pub fn Menus.close(edit self) { @chain.clear(0) }

pub fn Menus.is_enabled(self, id: Str) -> Bool fails UnknownId {
  _ = @kind_of(id)
  not @chain.disabled.has(id)
}

// This takes effect at once, even while the item is highlighted or its submenu is open.
pub fn Menus.set_enabled(edit self, id: Str, is_enabled: Bool) fails UnknownId {
  _ = @kind_of(id)
  @chain.set_enabled(id, is_enabled)
}

fn Menus.kind_of(self, id: Str) -> Kind fails UnknownId {
  @chain.tree.kinds.get(id) else fail UnknownId { id }
}
