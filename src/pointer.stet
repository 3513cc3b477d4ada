// What the pointer does to the chain.
import ./aim { Trip }
import ./chain {
  Chain, Hit, RowId, Spot, has_arrived, has_same_panels, is_over_enabled, keeps_open,
}
import ./geometry { Point, Rect }
import ./heading { heads_for }
import ./options { Options }
import ./request { Request }

// A press that the menus took, and that hasn't been released yet.
type Press {
  at: Point,
  row: RowId?,
  was_on_open_title: Bool,
  has_dragged: Bool = false,
  // The row that the pointer was last seen on. A panel that's waiting to be drawn doesn't alter it.
  last_row: RowId?,
  // The points at which the items changed, or a panel changed the row under the pointer, until the
  // pointer is beyond the wobble from them.
  sightings: List<Sighting> = [],
}

// The row that was under the pointer when the items changed. What the change put there isn't known
// until the panels are drawn again, so that's judged at the release, or at the next change.
type Sighting { at: Point, row: RowId?, was_displaced: Bool = false }

fn Sighting.is_displaced(self, chain: Chain) -> Bool { @was_displaced or chain.row_at(@at) != @row }

pub type Pointer {
  pub readonly position: Point? = none,
  held: Press? = none,
  trip: Trip? = none,
  // The least depth at which a key has opened a panel since the pointer came onto its row. While a
  // panel is open there, moving within that row closes none.
  shield_depth: Size? = none,
  // Where the pointer was at the last key that had an effect, if it has only been nudged since.
  pub readonly nudge_origin: Point? = none,
}
  claim @nudge_origin is none or @trip is none

pub fn Pointer.new() -> Pointer { Pointer {} }

// Whether the menus took the last press, and are still waiting for its release.
pub spec fn Pointer.is_held(self) -> Bool { @held is not none }

// Where that press was and which row it was on, unless it has become a drag.
pub spec fn Pointer.click(self) -> (Point, RowId?)? {
  if @held is some(press) and not press.has_dragged { (press.at, press.row) } else { none }
}

// Whether a change came while the pointer was held at this point, so that a release near there may
// only act if this row is still at it.
pub spec fn Pointer.is_watching(self, at: Point, row: RowId?) -> Bool {
  @held is some(press) and any sighting in press.sightings {
    sighting.at == at and (sighting.was_displaced or sighting.row == row)
  }
}

// Whether a held pointer was last seen on the row that's drawn under it.
pub spec fn Pointer.has_seen(self, chain: Chain) -> Bool {
  if @held is some(press) {
    @position is some(at) and if chain.is_drawn() { press.last_row == chain.row_at(at) }
  }
}

// Whether the pointer is held at this point, and a release there may choose no row but this one.
pub spec fn Pointer.is_held_on(self, at: Point, row: RowId?) -> Bool {
  @position == at and @held is some(press) and (press.last_row == row or @is_watching(at, row))
}

// Whether a release may still choose no row that it couldn't have before.
pub spec fn Pointer.is_held_as(self, before: Pointer) -> Bool {
  every at: Point, row: RowId? {
    if before.is_held_on(at, row) { @is_held_on(at, row) }
  }
}

// Whether a move heads straight for the panel at this depth, and hasn't yet reached a row of that
// panel or a deeper one.
pub spec fn Pointer.is_advancing(self, chain: Chain, to: Point, depth: Int) -> Bool {
  @position is some(from)
    and 1 <= depth < chain.levels.size
    and chain.levels[depth].layout is some(layout)
    and heads_for(from, to, layout.bounds)
    and if chain.hit(to) is :row(spot) { spot.depth < depth }
}

// Whether the pointer is as near to the target as it has been since it set out.
pub spec fn Pointer.is_at_nearest(self, target: Rect) -> Bool {
  @position is some(at) and aim.has_kept_back(@trip, target, target.distance(at))
}

pub spec fn Pointer.gains_ground(self, to: Point, target: Rect) -> Bool {
  @position is some(from) and aim.gains_ground(@trip, from, to, target)
}

// Whether a move to this row comes from somewhere else, or during a wait.
pub spec fn Pointer.is_coming_to(self, chain: Chain, spot: Spot) -> Bool {
  @trip is not none or if @position is some(from) { chain.hit(from) != :row(spot) }
}

// Whether a move stays on its row, and within the wobble of where a key left the pointer.
pub spec fn Pointer.is_nudge(self, chain: Chain, to: Point, options: Options) -> Bool {
  @nudge_origin is some(at)
    and to.distance(at) <= options.wobble
    and @position is some(from)
    and chain.hit(from) == chain.hit(to)
}

pub fn Pointer.move(
  edit self,
  edit chain: Chain,
  to: Point,
  now: Duration,
  options: Options,
) -> Request {
  claim result is :ignore | :handle
  claim every depth: Int {
    if (old self).is_advancing(old chain, to, depth) { has_same_panels(old chain, chain) }
  }

  claim every depth in 1..(old chain).levels.size {
    if (old chain).levels[depth].layout is some(layout) {
      if (old self).gains_ground(to, layout.bounds) {
        keeps_open(old chain, chain, depth)
          and @is_at_nearest(layout.bounds)
          and if @deadline() is some(due) {
            due == now + options.rest_delay or has_arrived(chain, to, depth)
          }
      }
    }
  }

  // A row that has to wait is still under the pointer.
  claim every spot: Spot {
    if is_over_enabled(old chain, to, spot) and @deadline() is not none {
      is_over_enabled(chain, to, spot)
    }
  }

  previous = @position
  is_nudge = @is_nudged_to(chain, to, options)
  if not is_nudge { @nudge_origin = none }
  @go_to(chain, to, options)
  if not chain.is_active() { return :ignore }

  // A nudge mustn't undo what a key did, and nor must the move that some systems report after each
  // redraw.
  if is_nudge or previous == to { return :handle }

  trip = @trip.take()
  hit = chain.hit(to)
  if previous is some(from) and chain.hit(from) is :row(left) and hit != :row(left) {
    leave(edit chain, left)
  }

  :row(spot) = hit else return :handle
  chain.unpin_focus()

  // A row of the chain only has something to take over from if further panels are open. If keys
  // opened them while the pointer was here, moving within the row mustn't undo that.
  is_shielded = trip is none and @shield_depth is some(depth) and depth <= chain.deepest()
  if chain.is_open(spot) and (is_shielded or not chain.is_open_further(spot)) { return :handle }

  if previous is some(from) {
    @trip = aim.follow(trip, from, to, chain.bounds_beyond(spot.depth), now, options)
  }

  if @trip is none { point_at(edit chain, spot) }
  :handle
}

pub fn Pointer.deadline(self) -> Duration? { @trip?.deadline }

// Lets the row under the pointer take over, if the pointer has come to rest there by now.
pub fn Pointer.settle(edit self, edit chain: Chain, now: Duration) -> Bool {
  // A panel that it opens has no highlight and no layout, so the event that follows can't choose
  // there.
  claim every depth, level in chain.levels {
    (old chain).levels.get(depth)?.panel == level.panel
      or (level.highlight is none and level.layout is none)
  }

  if not (@deadline() is some(deadline) and deadline <= now) { return false }
  @end_trip()
  if chain.is_active() and @position is some(at) and chain.hit(at) is :row(spot) {
    point_at(edit chain, spot)
  }

  true
}

fn Pointer.end_trip(edit self) { @trip = none }

// A key that has an effect says what the user wants, so there's no longer any need to guess.
pub fn Pointer.yield_to_key(edit self) {
  @end_trip()
  @nudge_origin = @position
}

pub fn Pointer.shield(edit self, depth: Size) {
  @shield_depth = min(depth, @shield_depth else depth)
}

// Call this after anything that may open, close or move a panel.
pub fn Pointer.note_panels(edit self, chain: Chain) {
  claim @is_held() == (old self).is_held() and @click() == (old self).click()
  claim @has_seen(chain) or @position is none
  claim if (old self).has_seen(chain) { identical(self, old self) }
  claim @is_held_as(old self)
  claim every at: Point, row: RowId? {
    if (old self).is_watching(at, row) { @is_watching(at, row) }
  }

  edit press = @held else return
  at = @position else return
  if not chain.is_drawn() { return }

  row = chain.row_at(at)
  if row == press.last_row { return }
  press.last_row = row
  press.sightings.push_unique(Sighting { at, row: none, was_displaced: true })
}

// Call this just before the items or a label change.
pub fn Pointer.note_change(edit self, chain: Chain) {
  claim @position == old @position and @deadline() == (old self).deadline()
  claim @is_held() == (old self).is_held() and @click() == (old self).click()
  claim if @is_held() and chain.is_drawn() and @position is some(at) {
    @is_watching(at, chain.row_at(at))
  }

  claim if (old self).has_seen(chain) { @has_seen(chain) and @is_held_as(old self) }

  if edit @trip is some(trip) { trip.note_change() }
  edit press = @held else return
  at = @position else return

  // Judge the earlier changes now, since this one might put the same row back.
  is_drawn = chain.is_drawn()
  if is_drawn {
    press.sightings.retain(sighting => sighting.is_displaced(chain))
  }

  for edit sighting in press.sightings {
    is_removed = sighting.row is some(row) and chain.tree.kind_of(row.id) != row.kind
    if is_drawn or is_removed { sighting.was_displaced = true }
  }

  if not press.sightings.any(sighting => sighting.at == at) {
    press.sightings.push(Sighting { at, row: chain.row_at(at) })
  }
}

// Forgets a press and a wait, but not where the pointer is.
pub fn Pointer.cancel(edit self) {
  @held = none
  @end_trip()
}

pub fn Pointer.press(edit self, edit chain: Chain, at: Point) -> Request {
  claim result is :ignore | :handle
  claim if result is :handle { @click() == (at, (old chain).row_at(at)) }

  @position = at
  @shield_depth = none
  @nudge_origin = none
  @cancel()
  hit = chain.hit(at)
  if is_away(hit) and not chain.is_active() { return :ignore }

  was_on_open_title = hit is :row(title) and title.depth == 0 and chain.is_open(title)
  row = chain.row_at(at)
  @held = Press { at, row, was_on_open_title, last_row: row }
  if hit is :row(spot) {
    chain.unpin_focus()
    point_at(edit chain, spot)
  } else if is_away(hit) {
    chain.clear(0)
  }

  :handle
}

// A release goes to whoever took its press, so the end of some other drag never chooses anything.
pub fn Pointer.release(edit self, edit chain: Chain, at: Point, options: Options) -> Request {
  claim if result is :choose {
    (old chain).row_at(at) is some(row)
      and chain.highlighted(chain.deepest()) is some(entry)
      and entry.id == row.id
      and entry.kind == row.kind
      and (old chain).covers(chain.deepest(), at)
      and (old chain).levels[chain.deepest()].panel == chain.tip().panel
      and if (old self).click() is some((start, pressed)) and at.distance(start) <= options.wobble {
        pressed == row
      }
      and every meant: RowId? {
        if (old self).is_held_on(at, meant) or (old self).is_watching(at, meant) { meant == row }
      }
  }

  if not @is_nudged_to(chain, at, options) { @nudge_origin = none }
  @go_to(chain, at, options)
  press = @held.take() else return :ignore

  // A panel may have opened over the row that was clicked, and the click wasn't meant for it.
  is_click = not press.has_dragged
  is_covered = is_click and chain.row_at(press.at) != press.row
  if is_covered or not chain.is_active() { return :handle }

  // Nor was any release meant for a row that has come under the pointer, whatever put it there.
  if chain.row_at(at) != press.last_row { return :handle }
  if press.sightings.any(sighting => sighting.is_displaced(chain)) { return :handle }

  // The releases above do nothing, so they leave the deadline of a row that is waiting.
  @end_trip()
  @nudge_origin = none
  hit = chain.hit(at)
  is_on_pressed_row = chain.row_at(at) == press.row
  if (press.was_on_open_title and (is_click or is_on_pressed_row))
      or (not is_click and is_away(hit)) {
    chain.clear(0)
  } else if hit is :row(spot) {
    point_at(edit chain, spot)

    // A click that has slipped over the edge of its row wasn't meant for the next one.
    if is_click and not is_on_pressed_row { return :handle }
    if chain.levels[spot.depth].highlight == spot.row and not chain.is_open(spot) { return :choose }
  }

  :handle
}

fn Pointer.is_nudged_to(self, chain: Chain, to: Point, options: Options) -> Bool {
  @nudge_origin is some(origin)
    and to.distance(origin) <= options.wobble
    and stays_on_row(chain, @position, to)
}

fn Pointer.go_to(edit self, chain: Chain, to: Point, options: Options) {
  claim every at: Point, row: RowId? {
    if (old self).is_watching(at, row) and to.distance(at) <= options.wobble {
      @is_watching(at, row)
    }
  }

  if edit @held is some(press) {
    if to.distance(press.at) > options.wobble { press.has_dragged = true }
    press.sightings.retain(sighting => to.distance(sighting.at) <= options.wobble)
    is_near = @position is some(from) and to.distance(from) <= options.wobble
    if not (is_near and stays_on_row(chain, @position, to)) { press.last_row = chain.row_at(to) }
  }

  if @shield_depth is not none and not stays_on_row(chain, @position, to) { @shield_depth = none }
  @position = to
}

fn stays_on_row(chain: Chain, from: Point?, to: Point) -> Bool {
  from is some(start) and chain.hit(start) == chain.hit(to)
}

// The empty part of the bar counts as the rest of the window.
fn is_away(hit: Hit) -> Bool { hit is :outside | :margin(0) }

// A row loses its highlight when the pointer leaves it, unless the chain goes through it.
fn leave(edit chain: Chain, spot: Spot) {
  if spot.depth > 0
      and spot.depth == chain.deepest()
      and chain.levels[spot.depth].highlight == spot.row {
    chain.clear(spot.depth)
  }
}

// Lets a row take over: it has the highlight, and its submenu is the last panel that's open. A row
// that can't have the highlight takes it from the others, except in the bar, where that would close
// the menus.
fn point_at(edit chain: Chain, spot: Spot) {
  require spot.depth < chain.levels.size and spot.row < chain.entries(spot.depth).size

  if chain.is_open(spot) {
    if chain.is_open_further(spot) { chain.clear(spot.depth + 1) }
  } else if chain.is_enabled(chain.entries(spot.depth)[spot.row]) {
    chain.highlight(spot.depth, spot.row)
    chain.open_submenu()
  } else if spot.depth > 0 {
    chain.clear(spot.depth)
  }
}
