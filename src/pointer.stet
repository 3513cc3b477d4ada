// What the pointer does to the chain.
import ./chain { Chain, Spot }
import ./geometry { Point }

pub type Pointer { position: Point? = none }

pub fn Pointer.new() -> Pointer { Pointer {} }

pub fn Pointer.move(edit self, edit chain: Chain, to: Point) {
  previous = replace(edit @position, to)

  // Some systems report a move after each redraw, which mustn't undo what a key did.
  if previous == to or not chain.is_active() { return }

  hit = chain.hit(to)
  if previous is some(from) and chain.hit(from) is :row(left) and hit != :row(left) {
    leave(edit chain, left)
  }

  if hit is :row(spot) { point_at(edit chain, spot) }
}

// A row loses its highlight when the pointer leaves it, unless the chain goes through it.
fn leave(edit chain: Chain, spot: Spot) {
  if spot.depth > 0
      and spot.depth == chain.deepest()
      and chain.levels[spot.depth].highlight == spot.row {
    chain.clear(spot.depth)
  }
}

// Gives a row the highlight, and opens its submenu. A row that can't have it takes it from the
// others, except in the bar, where that would close the menus.
fn point_at(edit chain: Chain, spot: Spot) {
  if chain.is_open(spot) { return }
  if chain.is_enabled(chain.entries(spot.depth)[spot.row]) {
    chain.highlight(spot.depth, spot.row)
    chain.open_submenu()
  } else if spot.depth > 0 {
    chain.clear(spot.depth)
  }
}
