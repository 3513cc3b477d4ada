// What each key does to the chain.
import ./chain { Chain }
import ./ring

// `menu` is the key that moves to the bar and back again, which is often F10 or Alt.
pub type Key = menu | up | down | left | right | home | end | enter | escape

// Input never fires a command itself. It asks for the deepest highlighted row to be chosen.
pub type Request = nothing | choose

type Direction = forward | backward

pub fn press_key(edit chain: Chain, key: Key) -> Request {
  depth = focus(chain)
  match key {
    :menu => if chain.is_active() { chain.clear(0) } else { go_to_end(edit chain, 0, :forward) }
    :down => go_vertically(edit chain, depth, :forward)
    :up => go_vertically(edit chain, depth, :backward)
    :home => go_to_end(edit chain, depth, :forward)
    :end => go_to_end(edit chain, depth, :backward)
    :left => if chain.deepest() >= 2 {
      close_one(edit chain)
    } else {
      go_along_bar(edit chain, :backward)
    }
    :right => if depth > 0 and is_on_submenu(chain, depth) {
      enter_submenu(edit chain, depth, :forward)
    } else {
      go_along_bar(edit chain, :forward)
    }
    :enter => {
      if not is_on_submenu(chain, depth) { return :choose }
      enter_submenu(edit chain, depth, :forward)
    }
    :escape => close_one(edit chain)
  }

  :nothing
}

// The depth of the panel that keys act on. A nested submenu that has opened under the pointer
// doesn't take the keys from its parent until it has been entered, but a drop-down does.
pub fn focus(chain: Chain) -> Size {
  claim result < chain.levels.size

  deepest = chain.deepest()
  if deepest >= 2 and chain.levels[deepest].highlight is none { deepest - 1 } else { deepest }
}

fn is_on_submenu(chain: Chain, depth: Size) -> Bool {
  chain.highlighted(depth)?.kind is some(:submenu(_))
}

fn close_one(edit chain: Chain) {
  if chain.deepest() == 0 { chain.clear(0) } else { chain.close_beyond(chain.deepest() - 1) }
}

fn go_vertically(edit chain: Chain, depth: Size, direction: Direction) {
  if depth > 0 {
    step(edit chain, depth, chain.levels[depth].highlight, direction)
  } else if is_on_submenu(chain, 0) {
    enter_submenu(edit chain, 0, direction)
  }
}

// If a drop-down was open, the next title's opens in its place.
fn go_along_bar(edit chain: Chain, direction: Direction) {
  was_open = chain.deepest() > 0
  step(edit chain, 0, chain.levels[0].highlight, direction)
  if was_open and is_on_submenu(chain, 0) { enter_submenu(edit chain, 0, :forward) }
}

fn enter_submenu(edit chain: Chain, depth: Size, direction: Direction) {
  if depth == chain.deepest() { chain.open_submenu() }
  go_to_end(edit chain, chain.deepest(), direction)
}

// Highlights the first enabled row, or going backward, the last.
fn go_to_end(edit chain: Chain, depth: Size, direction: Direction) {
  step(edit chain, depth, none, direction)
}

// Highlights the next enabled row after `from`, going around at the end.
fn step(edit chain: Chain, depth: Size, from: Size?, direction: Direction) {
  enabled = chain.entries(depth).map(entry => chain.is_enabled(entry))
  found = match direction {
    :forward => ring.next(enabled, from)
    :backward => ring.previous(enabled, from)
  }

  if found is some(row) { chain.highlight(depth, row) }
}
