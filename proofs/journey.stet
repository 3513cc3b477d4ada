// A law about a whole journey to a submenu. Nothing calls its function, which is only here to be
// proved.
part of menus

import ../src/heading { heads_for }

data Move { to: Point, at: Duration }

// Whether a move leaves a point outside the target, and points straight at any part of it.
spec fn is_advance(from: Point, to: Point, target: Rect) -> Bool {
  to != from and not target.contains(from) and heads_for(from, to, target)
}

// Whether each move is an advance that comes before the pointer has rested. They may be any length,
// and needn't be in one line. If a wait is already under way, the first has to reach new ground.
spec fn is_journey(menus: Menus, moves: [Move], target: Rect) -> Bool {
  menus.pointer.position is some(start)
    and moves.first() is some(first)
    and is_advance(start, first.to, target)
    and (menus.deadline() is none or menus.pointer.gains_ground(first.to, target))
    and not menus.is_due(first.at)
    and every index in 1..moves.size {
      is_advance(moves[index - 1].to, moves[index].to, target)
        and moves[index].at < moves[index - 1].at + menus.options.rest_delay
    }
}

// Makes the moves. `target` is where the panel at `depth` was drawn.
fn travel(edit menus: Menus, moves: [Move], depth: Size, target: Rect) {
  spec is_bound_for_it = depth >= 1
    and (old menus.chain).levels.get(depth)?.layout?.bounds == target
    and is_journey(old menus, moves, target)

  // The submenu is still open, however long the journey took and whatever rows it crossed. The
  // first part of a journey is a journey too, so it was open all the way.
  claim if is_bound_for_it { chain.keeps_open(old menus.chain, menus.chain, depth) }

  for index, move in moves {
    invariant if index == 0 { identical(menus, old menus) }
    invariant if is_bound_for_it and index > 0 {
      last = moves[index - 1]
      chain.keeps_open(old menus.chain, menus.chain, depth)
        and menus.pointer.position == last.to
        and menus.pointer.is_at_nearest(target)
        and if menus.deadline() is some(due) {
          due == last.at + menus.options.rest_delay
            or chain.has_arrived(menus.chain, last.to, depth)
        }
    }

    if menus.pointer.position is some(from) {
      proof heading.heading_gets_closer(from, move.to, target)
    }

    _ = menus.handle(:move(move.to), move.at)
  }
}
