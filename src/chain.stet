// Which panels are open, and which row of each is highlighted. Keys and the pointer can only change
// that through the methods here, so neither can break the chain or highlight a disabled row.
import ./change { Change }
import ./geometry { Point, Rect }
import ./tree { Entry, Kind, PanelId, Tree }

// One open panel. Its depth is its position in the chain, where the bar's is 0.
pub data Level {
  panel: PanelId,
  highlight: Size? = none,
  layout: Layout? = none,
  // Whether keys act on it even with no highlight, since a key entered it or the program took that.
  is_focus_pinned: Bool = false,
}

// Where a panel was drawn. It's forgotten when the panel closes, since it may open somewhere else.
pub data Layout { bounds: Rect, rows: List<Rect> }

pub data Spot { depth: Size, row: Size }

// A panel, and the row that's highlighted in it.
pub data Cursor { panel: PanelId, highlight: Size? }

// A row of the tree. A Spot can't stand for one for long, since another panel may open at its
// depth, and a panel's items may change places.
pub data RowId { panel: PanelId, id: Text, kind: Kind }

// What's under a point. `margin` is the part of the panel at that depth that no row covers.
pub type Hit = row(Spot) | margin(Size) | outside

pub type Chain {
  pub readonly tree: Tree,
  pub readonly disabled: Set<Text>,
  pub readonly levels: List<Level>,
}
  // The chain starts at the bar.
  claim @levels.size >= 1 and @levels[0].panel == 0 and @tree.top == 0
  // Only a row that's enabled is ever highlighted.
  claim every level in @levels { is_sound(@tree, @disabled, level) }
  claim every level in @levels {
    if level.layout is some(layout) {
      @tree.panels.get(level.panel)?.entries.size == layout.rows.size
    }
  }
  // Each panel is the submenu of the row that's highlighted in the one before.
  claim every depth in 1..@levels.size { leads_to(@tree, @levels[depth - 1], @levels[depth].panel) }

pub spec fn is_sound(tree: Tree, disabled: Set<Text>, level: Level) -> Bool {
  tree.panels.has(level.panel)
    and if level.highlight is some(row) {
      tree.panels[level.panel].entries.get(row) is some(entry)
        and entry.kind is not :separator
        and not disabled.has(entry.id)
    }
}

pub spec fn leads_to(tree: Tree, level: Level, panel: PanelId) -> Bool {
  level.highlight is some(row)
    and tree.panels.get(level.panel) is some(sheet)
    and sheet.entries.get(row) is some(entry)
    and entry.kind == :submenu(panel)
}

// Whether this id is that of an enabled row in an open panel, and of one that can be chosen.
pub spec fn Chain.offers(self, id: Str) -> Bool {
  any level in @levels {
    any entry in @tree.panels[level.panel].entries {
      entry.id == id and entry.kind is :command | :checkbox | :radio(_) and not @disabled.has(id)
    }
  }
}

// Whether a row with this id is inside a disabled submenu, anywhere in the tree and at any depth.
pub spec fn Chain.is_shut_in(self, id: Str) -> Bool {
  any panel, sheet in @tree.panels {
    sheet.entries.any(entry => entry.id == id and entry.kind is not :separator)
      and @tree.is_shut_off(panel, @disabled)
  }
}

pub spec fn has_same_panels(before: Chain, after: Chain) -> Bool {
  after.levels.size == before.levels.size
    and every depth, level in before.levels { after.levels[depth].panel == level.panel }
}

pub spec fn has_same_highlights(before: Chain, after: Chain) -> Bool {
  has_same_panels(before, after)
    and every depth, level in before.levels { after.levels[depth].highlight == level.highlight }
}

// Whether the panels as far as this depth are still open, and still where they were drawn.
pub spec fn keeps_open(before: Chain, after: Chain, depth: Int) -> Bool {
  0 <= depth < min(before.levels.size, after.levels.size) and every shallower in 0..=depth {
    after.levels[shallower].panel == before.levels[shallower].panel
      and after.levels[shallower].layout == before.levels[shallower].layout
  }
}

// Whether the point is in the panel at this depth, or in one beyond it.
pub spec fn has_arrived(chain: Chain, at: Point, depth: Int) -> Bool {
  any deeper in depth..chain.levels.size { chain.covers(deeper, at) }
}

// Whether the pointer is over this row, and the row could take the highlight.
pub spec fn is_over_enabled(chain: Chain, at: Point, spot: Spot) -> Bool {
  chain.is_active()
    and chain.hit(at) == :row(spot)
    and chain.is_enabled(chain.entries(spot.depth)[spot.row])
}

// Whether the row has the highlight, and no panel is open beyond its own submenu.
pub spec fn has_taken_over(chain: Chain, spot: Spot) -> Bool {
  chain.levels.get(spot.depth)?.highlight == spot.row and chain.levels.size <= spot.depth + 2
}

// Whether a row at this point whose submenu was open still has it, where it was drawn, and with no
// highlight if further panels have closed.
pub spec fn keeps_submenu_at(before: Chain, after: Chain, at: Point) -> Bool {
  if before.hit(at) is :row(spot) and before.is_open(spot) {
    keeps_open(before, after, spot.depth + 1)
      and if after.levels.size < before.levels.size {
        after.deepest() == spot.depth + 1 and after.levels[spot.depth + 1].highlight is none
      }
  }
}

pub proof fn offers_nothing_shut_in(chain: Chain) {
  claim every id: Text {
    if chain.offers(id) { not chain.is_shut_in(id) }
  }

  prove every depth, level in chain.levels {
    not chain.tree.is_shut_off(level.panel, chain.disabled)
  } by {
    is_never_shut_off(chain, depth)
  }
}

proof fn is_never_shut_off(chain: Chain, depth: Int) {
  require 0 <= depth < chain.levels.size

  claim not chain.tree.is_shut_off(chain.levels[depth].panel, chain.disabled)

  if depth > 0 { is_never_shut_off(chain, depth - 1) }
}

// Each open panel is deeper than the last, so none is open twice.
pub proof fn panels_differ(chain: Chain) {
  claim every depth, level in chain.levels {
    chain.tree.depth_of(level.panel) == chain.tree.depth_of(0) + depth
  } by {
    is_at_its_depth(chain, depth)
  }
}

proof fn is_at_its_depth(chain: Chain, depth: Int) {
  require 0 <= depth < chain.levels.size

  claim chain.tree.depth_of(chain.levels[depth].panel) == chain.tree.depth_of(0) + depth

  if depth > 0 { is_at_its_depth(chain, depth - 1) }
}

// An empty bar.
pub fn Chain.new() -> Chain {
  Chain { tree: Tree.new(), disabled: Set(), levels: [Level { panel: 0 }] }
}

pub fn Chain.is_active(self) -> Bool { @levels[0].highlight is not none }

pub fn Chain.deepest(self) -> Size { @levels.size - 1 }

pub fn Chain.cursor(self, depth: Size) -> Cursor {
  require depth < @levels.size

  Cursor { panel: @levels[depth].panel, highlight: @levels[depth].highlight }
}

// The deepest panel's cursor. Only one chain leads there, so this changes whenever a panel opens or
// closes, or any highlight moves.
pub fn Chain.tip(self) -> Cursor { @cursor(@deepest()) }

pub fn Chain.entries(self, depth: Size) -> [Entry] {
  require depth < @levels.size

  @tree.panels[@levels[depth].panel].entries
}

pub fn Chain.highlighted(self, depth: Size) -> read Entry? {
  require depth < @levels.size

  @entries(depth)[try @levels[depth].highlight]
}

pub fn Chain.is_enabled(self, entry: Entry) -> Bool {
  entry.kind is not :separator and not @disabled.has(entry.id)
}

pub spec fn Chain.is_highlighted(self, id: Str) -> Bool {
  any depth in 0..@levels.size { @highlighted(depth) is some(entry) and entry.id == id }
}

pub fn Chain.is_drawn(self) -> Bool { @levels.all(level => level.layout is not none) }

// Whether a row's submenu is open.
pub fn Chain.is_open(self, spot: Spot) -> Bool {
  spot.depth < @deepest() and @levels[spot.depth].highlight == spot.row
}

// Whether a row's submenu is open, and further panels are open beyond that.
pub fn Chain.is_open_further(self, spot: Spot) -> Bool {
  @is_open(spot) and spot.depth + 1 < @deepest()
}

// Whether the panel at this depth is open, and was drawn where the point is.
pub spec fn Chain.covers(self, depth: Int, point: Point) -> Bool {
  @levels.get(depth) is some(level)
    and level.layout is some(layout)
    and layout.bounds.contains(point)
}

// A deeper panel covers those before it, and a row only counts where it's inside its panel.
pub fn Chain.hit(self, point: Point) -> Hit {
  claim if result is :row(spot) {
    spot.depth < @levels.size
      and @levels[spot.depth].layout is some(layout)
      and layout.bounds.contains(point)
      and spot.row < layout.rows.size
      and layout.rows[spot.row].contains(point)
      and every row in 0..spot.row { not layout.rows[row].contains(point) }
  }

  // It's in the deepest panel that was drawn there, and only misses a row if none has the point.
  claim every depth: Size {
    if @covers(depth, point) {
      (result is :row(spot) and spot.depth >= depth)
        or (result is :margin(found) and found >= depth)
    }
  }

  claim if result is :margin(depth) {
    @covers(depth, point)
      and @levels[depth].layout is some(layout)
      and every row in layout.rows { not row.contains(point) }
  }

  for depth, level in reverse @levels {
    if level.layout is some(layout) and layout.bounds.contains(point) {
      row = layout.rows.find_where(rect => rect.contains(point)) else return :margin(depth)
      return :row(Spot { depth, row })
    }
  }

  :outside
}

pub fn Chain.row_id(self, spot: Spot) -> RowId {
  require spot.depth < @levels.size and spot.row < @entries(spot.depth).size

  entry = @entries(spot.depth)[spot.row]
  RowId { panel: @levels[spot.depth].panel, id: entry.id, kind: entry.kind }
}

pub fn Chain.row_at(self, point: Point) -> RowId? {
  if @hit(point) is :row(spot) { @row_id(spot) } else { none }
}

// This copies nothing, so a held press can ask it after every event.
pub fn Chain.is_row_at(self, point: Point, row: RowId?) -> Bool {
  claim result == (@row_at(point) == row)

  :row(spot) = @hit(point) else return row is none
  entry = @entries(spot.depth)[spot.row]
  row is some(known)
    and known.panel == @levels[spot.depth].panel
    and known.id == entry.id
    and known.kind == entry.kind
}

// Where the panels beyond a depth were drawn, deepest first.
pub fn Chain.bounds_beyond(self, depth: Size) -> List<Rect> {
  require depth < @levels.size

  claim every deeper in depth + 1..@levels.size {
    if @levels[deeper].layout is some(layout) { result.has(layout.bounds) }
  }

  var found = List<Rect>()
  for deeper in reverse depth + 1..@levels.size {
    if @levels[deeper].layout is some(layout) { found.push(layout.bounds) }
  }

  found
}

pub fn Chain.set_layout(edit self, depth: Size, take layout: Layout) {
  require depth < @levels.size and layout.rows.size == @entries(depth).size

  @levels[depth].layout = layout
}

// Highlights a row, and closes the panels beyond its own.
pub fn Chain.highlight(edit self, depth: Size, row: Size) {
  require depth < @levels.size and row < @entries(depth).size and @is_enabled(@entries(depth)[row])

  @levels.truncate(depth + 1)
  @levels[depth].highlight = row
}

// Leaves a panel with no highlight, and closes those beyond it. At depth 0 that closes the menus.
pub fn Chain.clear(edit self, depth: Size) {
  require depth < @levels.size

  @levels.truncate(depth + 1)
  @levels[depth].highlight = none
}

pub fn Chain.close_beyond(edit self, depth: Size) {
  if depth < @levels.size { @levels.truncate(depth + 1) }
}

// Opens the submenu of the row that's highlighted in the deepest panel, if it has one.
pub fn Chain.open_submenu(edit self) {
  if @highlighted(@deepest())?.kind is some(:submenu(panel)) { @levels.push(Level { panel }) }
}

// Gives the deepest panel the keys, whether or not it has a highlight.
pub fn Chain.pin_focus(edit self) { @levels[@deepest()].is_focus_pinned = true }

// Leaves it to the highlights alone to say which panel has the keys.
pub fn Chain.unpin_focus(edit self) {
  claim @levels.size == (old @levels).size
  claim every depth, level in @levels {
    identical(level, Level { ..(old @levels)[depth], is_focus_pinned: false })
  }

  claim every point: Point { @hit(point) == (old self).hit(point) }

  for edit level in @levels { level.is_focus_pinned = false }
}

// A row that's disabled loses its highlight, and its submenu closes.
pub fn Chain.set_enabled(edit self, id: Str, is_enabled: Bool) {
  if is_enabled {
    _ = @disabled.swap_remove(id)
    return
  }

  for depth in 0..@levels.size {
    if @highlighted(depth) is some(entry) and entry.id == id {
      @clear(depth)
      @pin_focus()
      break
    }
  }

  @disabled.add(id)
}

pub fn Chain.set_label(edit self, id: Str, label: Str) {
  require @tree.places.has(id)

  claim every point: Point { @row_at(point) == (old self).row_at(point) }

  @tree.set_label(id, label)
}

// Whether a kept item is as enabled as it was, unless its list has changed its mind. Any other is
// as it's given, and one that was removed is forgotten.
pub spec fn keeps_enabled(before: Chain, after: Chain) -> Bool {
  every id: Text {
    if change.is_decided(before.tree, after.tree, id) {
      after.disabled.has(id) != after.tree.entry(id).is_given_enabled
    } else if after.tree.places.has(id) {
      after.disabled.has(id) == before.disabled.has(id)
    } else {
      not (before.tree.places.has(id) and after.disabled.has(id))
    }
  }
}

// Whether no panel has opened, and the chain goes on for as long as its highlights can follow their
// items.
pub spec fn has_followed(before: Chain, after: Chain) -> Bool {
  after.levels.size <= before.levels.size
    and (after.levels.size == before.levels.size or after.levels[after.deepest()].highlight is none)
    and every depth, level in after.levels {
      is_carried_over(before.levels[depth], before.tree, level, after.tree, after.disabled)
    }
}

// Whether the highlight is on the same item if that's still an enabled row of the panel, and
// nowhere otherwise, and the layout is kept exactly if the rows are the same items in the same
// order. A panel that loses its highlight keeps the keys.
pub spec fn is_carried_over(
  was: Level,
  before: Tree,
  level: Level,
  after: Tree,
  disabled: Set<Text>,
) -> Bool {
  level.panel == was.panel
    and before.panels.get(was.panel) is some(old_sheet)
    and after.panels.get(was.panel) is some(sheet)
    and level.layout
      == if is_same_list(old_sheet.entries, sheet.entries) { was.layout } else { none }
    and level.is_focus_pinned
      == (was.is_focus_pinned or (was.highlight is not none and level.highlight is none))
    and if was.highlight is some(row) {
      old_sheet.entries.get(row) is some(entry)
        and level.highlight == row_of(entry, was.panel, after, disabled)
    } else {
      level.highlight is none
    }
}

// Which row of the panel has this item, if it's there and is enabled.
spec fn row_of(entry: Entry, panel: PanelId, tree: Tree, disabled: Set<Text>) -> Size? {
  place = try tree.places.get(entry.id)
  is_there = place.panel == panel and place.kind == entry.kind
  if is_there and not disabled.has(entry.id) { place.row } else { none }
}

spec fn is_same_list(these: [Entry], those: [Entry]) -> Bool {
  these.size == those.size and every row in 0..these.size {
    (these[row].kind is :separator and those[row].kind is :separator)
      or (these[row].id == those[row].id and these[row].kind == those[row].kind)
  }
}

pub fn Chain.apply(edit self, take change: Change) {
  proved require change.fits(@tree)

  claim @tree.is_grafted(old @tree, (old change).old_panels, (old change).branch)
  claim keeps_enabled(old self, self)
  claim has_followed(old self, self)

  change.update_disabled(@tree, edit @disabled)
  follow(edit @levels, @tree, change.branch, @disabled)
  prove every depth, level in @levels {
    change.branch.panels.has(level.panel) or not change.old_panels.has(level.panel)
  } by {
    is_not_removed(old self, change, @levels, @disabled, depth)
  }

  @tree.graft(change.old_panels, take change.branch)
  prove every depth, level in @levels {
    is_carried_over((old @levels)[depth], old @tree, level, @tree, @disabled)
  }
}

// Whether the panels that are in the branch have been carried over to it, and the rest left alone.
spec fn are_followed(
  were: [Level],
  levels: [Level],
  tree: Tree,
  branch: Tree,
  disabled: Set<Text>,
) -> Bool {
  1 <= levels.size <= were.size
    and (levels.size == were.size or levels[levels.size - 1].highlight is none)
    and every depth in 1..levels.size { levels[depth - 1].highlight is not none }
    and every depth, level in levels {
      if branch.panels.has(were[depth].panel) {
        is_carried_over(were[depth], tree, level, branch, disabled)
      } else {
        identical(level, were[depth])
      }
    }
}

// A panel that's still open is in the branch, or is outside the part that's replaced.
proof fn is_not_removed(
  before: Chain,
  planned: Change,
  levels: [Level],
  disabled: Set<Text>,
  depth: Int,
) {
  require planned.fits(before.tree) and 0 <= depth < levels.size
  require are_followed(before.levels, levels, before.tree, planned.branch, disabled)

  claim planned.branch.panels.has(levels[depth].panel)
    or not planned.old_panels.has(levels[depth].panel)

  if depth > 0 { is_not_removed(before, planned, levels, disabled, depth - 1) }
}

// Carries the open panels over to a branch. The chain ends at the first highlight that can't follow
// its item.
fn follow(edit levels: List<Level>, tree: Tree, branch: Tree, disabled: Set<Text>) {
  proved require every level in levels {
    tree.panels.get(level.panel) is some(sheet)
      and if level.highlight is some(row) { row < sheet.entries.size }
  }

  proved require levels.size >= 1
  proved require every depth in 1..levels.size { levels[depth - 1].highlight is not none }

  claim are_followed(old levels, levels, tree, branch, disabled)

  for depth in 0..levels.size {
    invariant levels.size == (old levels).size
    invariant every deeper in 1..levels.size { levels[deeper - 1].highlight is not none }
    invariant every other, level in levels {
      if other < depth and branch.panels.has((old levels)[other].panel) {
        is_carried_over((old levels)[other], tree, level, branch, disabled)
      } else {
        identical(level, (old levels)[other])
      }
    }

    edit level = levels[depth]
    sheet = branch.panels.get(level.panel) else continue
    before = tree.panels[level.panel].entries
    if not has_same_items(before, sheet.entries) { level.layout = none }

    entry = before[level.highlight else return]
    if branch.places.get(entry.id) is some(place)
        and place.panel == level.panel
        and place.kind == entry.kind
        and not disabled.has(entry.id) {
      level.highlight = place.row
    } else {
      level.highlight = none
      level.is_focus_pinned = true
      levels.truncate(depth + 1)
      return
    }
  }
}

fn has_same_items(before: [Entry], after: [Entry]) -> Bool {
  claim result == is_same_list(before, after)

  before.size == after.size and every row, entry in before {
    after[row].kind == entry.kind and (entry.kind is :separator or after[row].id == entry.id)
  }
}
