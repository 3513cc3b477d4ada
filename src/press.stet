// A press that the menus took, and that hasn't been released yet. It's here to answer one question
// at the release: is this still the row that the user meant?
//
// So it records sightings, each of which says what was at one point. A sighting lasts until the
// pointer is more than the wobble from that point, and a release only acts if they all still hold.
import ./chain { Chain, RowId }
import ./geometry { Length, Point }

// A row is none if there was no row at that point.
pub type Seen =
  // The row that was pressed. The press is a click for as long as this lasts, and then a drag.
  | pressed(RowId?)
  // The row that the pointer is on, as of the last time that every panel was drawn.
  | latest(RowId?)
  // The row that the pointer was on when the items changed. What the change put there isn't known
  // until the panels are drawn again, so that's judged at the release, or at the next change.
  | before_change(RowId?)
  // One row gave way to another here. This never holds, even if the first comes back.
  | swap

type Sighting { at: Point, seen: Seen }

fn Sighting.holds(self, chain: Chain) -> Bool {
  @seen is :pressed(row) | :latest(row) | :before_change(row) and chain.is_row_at(@at, row)
}

pub type Press {
  // This one follows the pointer, and the others stay where they were made.
  latest: Sighting,
  earlier: List<Sighting>,
  // The title that was pressed, if its menu was already open.
  open_title: RowId?,
}
  claim @latest.seen is :latest(_)

pub fn Press.new(at: Point, take row: RowId?, is_on_open_title: Bool) -> Press {
  Press {
    open_title: if is_on_open_title { row } else { none },
    earlier: [Sighting { at, seen: :pressed(row) }],
    latest: Sighting { at, seen: :latest(row) },
  }
}

pub spec fn Press.position(self) -> Point { @latest.at }

// Whether there's such a sighting. A swap stands for any that it may have replaced, since it
// forbids all that they would.
pub spec fn Press.remembers(self, at: Point, seen: Seen) -> Bool {
  sighting = Sighting { at, seen }
  is_recorded = if seen is :latest(_) { @latest == sighting } else { @earlier.has(sighting) }
  is_recorded or (seen is not :pressed(_) and @earlier.has(Sighting { at, seen: :swap }))
}

// Whether the latest sighting is of the row that's drawn under the pointer.
pub spec fn Press.is_up_to_date(self, chain: Chain) -> Bool {
  if chain.is_drawn() { @latest.seen == :latest(chain.row_at(@latest.at)) }
}

// Whether every row that was sighted is still in its place.
pub fn Press.is_as_meant(self, chain: Chain) -> Bool {
  @latest.holds(chain) and @earlier.all(sighting => sighting.holds(chain))
}

pub fn Press.is_click(self) -> Bool { @earlier.any(sighting => sighting.seen is :pressed(_)) }

// Whether it's a click that began on some other row than the one at this point.
pub fn Press.has_slipped(self, chain: Chain, to: Point) -> Bool {
  @earlier.any(sighting => sighting.seen is :pressed(row) and not chain.is_row_at(to, row))
}

// Whether it began on an open title, and is a click or has come back there.
pub fn Press.closes_title(self, chain: Chain, to: Point) -> Bool {
  @open_title is not none and (@is_click() or chain.is_row_at(to, @open_title))
}

pub fn Press.move(edit self, chain: Chain, to: Point, wobble: Length) {
  if to == @latest.at { return }

  @earlier.retain(sighting => to.distance(sighting.at) <= wobble)

  // A wobble within a row says nothing new, and that row's panel may be waiting to be drawn.
  is_steady = to.distance(@latest.at) <= wobble and chain.hit(@latest.at) == chain.hit(to)
  if not is_steady { @latest.seen = :latest(chain.row_at(to)) }
  @latest.at = to
}

// Notices whether a panel that opened, closed or moved has put another row under the pointer.
pub fn Press.note_panels(edit self, chain: Chain) {
  if not chain.is_drawn() or @latest.holds(chain) { return }

  @latest.seen = :latest(chain.row_at(@latest.at))
  @earlier.push_unique(Sighting { at: @latest.at, seen: :swap })
}

// Records the row under the pointer, just before the items or a label change.
pub fn Press.note_change(edit self, chain: Chain) {
  // Judge the earlier changes now, since this one might put the same row back.
  is_drawn = chain.is_drawn()
  if is_drawn {
    @earlier.retain(sighting => not (sighting.seen is :before_change(_) and sighting.holds(chain)))
  }

  for edit sighting in @earlier {
    if sighting.seen is :before_change(row) and (is_drawn or is_removed(chain, row)) {
      sighting.seen = :swap
    }
  }

  at = @latest.at
  if not @earlier.any(
    sighting => sighting.at == at and sighting.seen is :before_change(_) | :swap
  ) {
    @earlier.push(Sighting { at, seen: :before_change(chain.row_at(at)) })
  }
}

fn is_removed(chain: Chain, row: RowId?) -> Bool {
  row is some(known) and chain.tree.kind_of(known.id) != known.kind
}
