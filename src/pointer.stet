// What the pointer does to the chain.
import ./aim { Trip }
import ./chain {
  Chain, Hit, Layout, RowId, Spot, has_arrived, has_same_panels, is_over_enabled, keeps_open,
  keeps_submenu_at,
}
import ./change { Change }
import ./geometry { Point, Rect }
import ./heading { heads_for }
import ./options { Options }
import ./press { Press, Seen }
import ./request { Request }

// Something that's done to the chain, other than by a key or the pointer.
pub type Update =
  | layout(Size, Layout)
  | enabled(Str, Bool)
  | label(Str, Str)
  | items(Change)
  | close

pub type Pointer {
  pub readonly position: Point? = none,
  held: Press? = none,
  trip: Trip? = none,
  // The least depth at which a key has opened a panel since the pointer came onto its row. While a
  // panel is open there, moving within that row closes none.
  shield_depth: Size? = none,
  // Where the pointer was at the last key that had an effect, if it has only been nudged since.
  pub readonly nudge_origin: Point? = none,
}
  claim @nudge_origin is none or @trip is none
  claim if @held is some(press) { @position == press.position() }

pub fn Pointer.new() -> Pointer { Pointer {} }

// Whether the menus took the last press, and are still waiting for its release.
pub spec fn Pointer.is_held(self) -> Bool { @held is not none }

// Whether that press has such a sighting.
pub spec fn Pointer.remembers(self, at: Point, seen: Seen) -> Bool {
  @held is some(press) and press.remembers(at, seen)
}

// Whether a held pointer was last seen on the row that's drawn under it.
pub spec fn Pointer.is_up_to_date(self, chain: Chain) -> Bool {
  if @held is some(press) { press.is_up_to_date(chain) }
}

// Whether the same press is held, as a click or a drag as before, and has forgotten nothing. A
// change may only dismiss the sighting of an earlier one that the pointer has left.
pub spec fn keeps_press(before: Pointer, after: Pointer) -> Bool {
  after.is_held() == before.is_held() and every at: Point, seen: Seen {
    if seen is :pressed(_) {
      after.remembers(at, seen) == before.remembers(at, seen)
    } else if seen is not :before_change(_) or before.position == at {
      if before.remembers(at, seen) { after.remembers(at, seen) }
    }
  }
}

// Whether a sighting is still there after a move.
spec fn outlasts(at: Point, seen: Seen, to: Point, options: Options) -> Bool {
  if seen is :latest(_) { to == at } else { to.distance(at) <= options.wobble }
}

// Whether a move heads straight for the panel at this depth, and hasn't yet reached a row of that
// panel or a deeper one.
pub spec fn Pointer.is_advancing(self, chain: Chain, to: Point, depth: Int) -> Bool {
  @position is some(from)
    and 1 <= depth < chain.levels.size
    and chain.levels[depth].layout is some(layout)
    and heads_for(from, to, layout.bounds)
    and if chain.hit(to) is :row(spot) { spot.depth < depth }
}

// Whether the pointer is as near to the target as it has been since it set out.
pub spec fn Pointer.is_at_nearest(self, target: Rect) -> Bool {
  @position is some(at) and aim.has_kept_back(@trip, target, target.distance(at))
}

pub spec fn Pointer.gains_ground(self, to: Point, target: Rect) -> Bool {
  @position is some(from) and aim.gains_ground(@trip, from, to, target)
}

// Whether a move to this row comes from somewhere else, or during a wait.
pub spec fn Pointer.is_coming_to(self, chain: Chain, spot: Spot) -> Bool {
  @trip is not none or if @position is some(from) { chain.hit(from) != :row(spot) }
}

// Whether a move stays on its row, and within the wobble of where a key left the pointer.
pub spec fn Pointer.is_nudge(self, chain: Chain, to: Point, options: Options) -> Bool {
  @nudge_origin is some(at)
    and to.distance(at) <= options.wobble
    and @position is some(from)
    and chain.hit(from) == chain.hit(to)
}

pub fn Pointer.move(
  edit self,
  edit chain: Chain,
  to: Point,
  now: Duration,
  options: Options,
) -> Request {
  claim result is :ignore | :handle
  claim keeps_submenu_at(old chain, chain, to)
  claim every depth: Int {
    if (old self).is_advancing(old chain, to, depth) { has_same_panels(old chain, chain) }
  }

  claim every depth in 1..(old chain).levels.size {
    if (old chain).levels[depth].layout is some(layout) {
      if (old self).gains_ground(to, layout.bounds) {
        keeps_open(old chain, chain, depth)
          and @is_at_nearest(layout.bounds)
          and if @deadline() is some(due) {
            due == now + options.rest_delay or has_arrived(chain, to, depth)
          }
      }
    }
  }

  // A row that has to wait is still under the pointer.
  claim every spot: Spot {
    if is_over_enabled(old chain, to, spot) and @deadline() is not none {
      is_over_enabled(chain, to, spot)
    }
  }

  // A held pointer keeps its sightings as `go_to` leaves them.
  claim @is_held() == (old self).is_held()
  claim every at: Point, seen: Seen {
    if (old self).remembers(at, seen) and outlasts(at, seen, to, options) { @remembers(at, seen) }
  }

  claim if @is_held() and (old chain).is_drawn() and (old self).is_up_to_date(old chain) {
    @remembers(to, :latest((old chain).row_at(to)))
  }

  previous = @position
  is_nudge = @is_nudged_to(chain, to, options)
  if not is_nudge { @nudge_origin = none }
  @go_to(chain, to, options)
  if not chain.is_active() { return :ignore }

  // A nudge mustn't undo what a key did, and nor must the move that some systems report after each
  // redraw.
  if is_nudge or previous == to { return :handle }

  trip = @trip.take()
  hit = chain.hit(to)
  if previous is some(from) and chain.hit(from) is :row(left) and hit != :row(left) {
    leave(edit chain, left)
  }

  :row(spot) = hit else return :handle
  chain.unpin_focus()

  // A row of the chain only has something to take over from if further panels are open. If keys
  // opened them while the pointer was here, moving within the row mustn't undo that.
  is_shielded = trip is none and @shield_depth is some(depth) and depth <= chain.deepest()
  if chain.is_open(spot) and (is_shielded or not chain.is_open_further(spot)) { return :handle }

  if previous is some(from) {
    @trip = aim.follow(trip, from, to, chain.bounds_beyond(spot.depth), now, options)
  }

  if @trip is none { point_at(edit chain, spot) }
  :handle
}

pub fn Pointer.deadline(self) -> Duration? { @trip?.deadline }

// Lets the row under the pointer take over, if the pointer has come to rest there by now.
pub fn Pointer.settle(edit self, edit chain: Chain, now: Duration) -> Bool {
  claim result == ((old self).deadline() is some(due) and due <= now)
  claim identical(self, Pointer { ..old self, trip: if result { none } else { old @trip } })
  claim result or identical(chain, old chain)

  // A panel that it opens has no highlight and no layout, so the event that follows can't choose
  // there.
  claim every depth, level in chain.levels {
    (old chain).levels.get(depth)?.panel == level.panel
      or (level.highlight is none and level.layout is none)
  }

  if not (@deadline() is some(deadline) and deadline <= now) { return false }
  @end_trip()
  if chain.is_active() and @position is some(at) and chain.hit(at) is :row(spot) {
    point_at(edit chain, spot)
  }

  true
}

fn Pointer.end_trip(edit self) { @trip = none }

// A key that has an effect says what the user wants, so there's no longer any need to guess.
// `deepest_before` is how deep the chain went before that key.
pub fn Pointer.yield_to_key(edit self, chain: Chain, deepest_before: Size) {
  claim identical(@held, old @held) and @position == old @position
  claim @deadline() is none and @nudge_origin == @position

  @end_trip()
  @nudge_origin = @position

  deepest = chain.deepest()
  if deepest > deepest_before { @shield_depth = min(deepest, @shield_depth else deepest) }
}

// Makes an update where the pointer can see it, since it may move the row under a held press or the
// target of a trip.
pub fn Pointer.watch(edit self, edit chain: Chain, take update: Update) {
  proved require match update {
    :layout(depth, layout) =>
      depth < chain.levels.size and layout.rows.size == chain.entries(depth).size
    :label(id, _) => chain.tree.places.has(id)
    :items(change) => change.fits(chain.tree)
    :enabled(_, _) | :close => true
  }

  match take update {
    :layout(depth, layout) => chain.set_layout(depth, layout)
    :enabled(id, is_enabled) => chain.set_enabled(id, is_enabled)
    :close => chain.clear(0)
    :items(change) => {
      @note_change(chain)
      chain.apply(change)
    }
    :label(id, label) => {
      @note_change(chain)
      chain.set_label(id, label)
      return  // No row moves until the next layout.
    }
  }

  @note_panels(chain)
}

// Lets a held press see what an event or an update has done to the panels.
pub fn Pointer.note_panels(edit self, chain: Chain) {
  claim @is_up_to_date(chain) and keeps_press(old self, self)
  claim if (old self).is_up_to_date(chain) { identical(self, old self) }
  claim every at: Point, seen: Seen {
    if (old self).remembers(at, seen) { @remembers(at, seen) }
  }

  if edit @held is some(press) { press.note_panels(chain) }
}

fn Pointer.note_change(edit self, chain: Chain) {
  claim @position == old @position and @deadline() == (old self).deadline()
  claim if @is_held() and chain.is_drawn() and @position is some(at) {
    @remembers(at, :before_change(chain.row_at(at)))
  }

  claim keeps_press(old self, self)
  claim if (old self).is_up_to_date(chain) { @is_up_to_date(chain) }

  if edit @trip is some(trip) { trip.note_change() }
  if edit @held is some(press) { press.note_change(chain) }
}

// Forgets a press and a wait, but not where the pointer is.
pub fn Pointer.cancel(edit self) {
  @held = none
  @end_trip()
}

pub fn Pointer.press(edit self, edit chain: Chain, at: Point) -> Request {
  claim result is :ignore | :handle
  claim keeps_submenu_at(old chain, chain, at)
  claim @is_held() == (result is :handle) and @deadline() is none
  claim if result is :handle { @remembers(at, :pressed((old chain).row_at(at))) }

  @cancel()
  @position = at
  @shield_depth = none
  @nudge_origin = none
  hit = chain.hit(at)
  if is_away(hit) and not chain.is_active() { return :ignore }

  is_on_open_title = hit is :row(title) and title.depth == 0 and chain.is_open(title)
  row = if hit is :row(pressed) { some(chain.row_id(pressed)) } else { none }
  @held = Press.new(at, row, is_on_open_title)
  if hit is :row(spot) {
    chain.unpin_focus()
    point_at(edit chain, spot)
  } else if is_away(hit) {
    chain.clear(0)
  }

  :handle
}

// A release goes to whoever took its press, so the end of some other drag never chooses anything.
pub fn Pointer.release(edit self, edit chain: Chain, at: Point, options: Options) -> Request {
  claim not @is_held()
  claim (result is :ignore) != (old self).is_held()
  claim result is :ignore | :handle | :choose

  // It does nothing if a change has put another row where the pointer was.
  claim every point: Point, row: RowId? {
    if (old self).remembers(point, :before_change(row))
        and at.distance(point) <= options.wobble
        and (old chain).row_at(point) != row {
      result is :handle and identical(chain, old chain)
    }
  }

  claim if result is :choose {
    (old chain).row_at(at) is some(row)
      and chain.highlighted(chain.deepest()) is some(entry)
      and entry.id == row.id
      and entry.kind == row.kind
      and (old chain).covers(chain.deepest(), at)
      and (old chain).levels[chain.deepest()].panel == chain.tip().panel
      and every point: Point, meant: RowId? {
        is_click =
          (old self).remembers(point, :pressed(meant)) and at.distance(point) <= options.wobble
        is_still = (old self).remembers(at, :latest(meant))
          or (old self).remembers(at, :before_change(meant))
        if is_click or is_still { meant == row }
      }
  }

  if not @is_nudged_to(chain, at, options) { @nudge_origin = none }
  @go_to(chain, at, options)
  press = @held.take() else return :ignore

  // A release that does nothing leaves the deadline of a row that is waiting.
  if not chain.is_active() or not press.is_as_meant(chain) { return :handle }

  @end_trip()
  @nudge_origin = none
  hit = chain.hit(at)
  if press.closes_title(chain, at) or (is_away(hit) and not press.is_click()) {
    chain.clear(0)
  } else if hit is :row(spot) {
    // A click that has slipped over the edge of its row wasn't meant for the next one.
    has_slipped = press.has_slipped(chain, at)
    point_at(edit chain, spot)
    if has_slipped { return :handle }
    if chain.levels[spot.depth].highlight == spot.row and not chain.is_open(spot) { return :choose }
  }

  :handle
}

// The claims have their own `is_nudge`, so that a slip here doesn't change them too.
fn Pointer.is_nudged_to(self, chain: Chain, to: Point, options: Options) -> Bool {
  @nudge_origin is some(origin)
    and to.distance(origin) <= options.wobble
    and stays_on_row(chain, @position, to)
}

fn Pointer.go_to(edit self, chain: Chain, to: Point, options: Options) {
  claim every at: Point, seen: Seen {
    if (old self).remembers(at, seen) and outlasts(at, seen, to, options) { @remembers(at, seen) }
  }

  claim if @is_held() and chain.is_drawn() and (old self).is_up_to_date(chain) {
    @remembers(to, :latest(chain.row_at(to)))
  }

  if edit @held is some(press) { press.move(chain, to, options.wobble) }
  if @shield_depth is not none and not stays_on_row(chain, @position, to) { @shield_depth = none }
  @position = to
}

fn stays_on_row(chain: Chain, from: Point?, to: Point) -> Bool {
  from is some(start) and chain.hit(start) == chain.hit(to)
}

// The empty part of the bar counts as the rest of the window.
fn is_away(hit: Hit) -> Bool { hit is :outside | :margin(0) }

// A row loses its highlight when the pointer leaves it, unless the chain goes through it.
fn leave(edit chain: Chain, spot: Spot) {
  if spot.depth > 0
      and spot.depth == chain.deepest()
      and chain.levels[spot.depth].highlight == spot.row {
    chain.clear(spot.depth)
  }
}

// Lets a row take over: it has the highlight, and its submenu is the last panel that's open. A row
// that can't have the highlight takes it from the others, except in the bar, where that would close
// the menus.
fn point_at(edit chain: Chain, spot: Spot) {
  require spot.depth < chain.levels.size and spot.row < chain.entries(spot.depth).size

  if chain.is_open(spot) {
    if chain.is_open_further(spot) { chain.clear(spot.depth + 1) }
  } else if chain.is_enabled(chain.entries(spot.depth)[spot.row]) {
    chain.highlight(spot.depth, spot.row)
    chain.open_submenu()
  } else if spot.depth > 0 {
    chain.clear(spot.depth)
  }
}
