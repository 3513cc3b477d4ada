// A law about several events. Nothing calls this function, which is only here to be proved.
part of menus

import ../src/ring
import ../src/typeahead

spec fn can_cycle(menus: Menus, letter: Str, now: Duration) -> Bool {
  not menus.is_due(now)
    and (menus.keyboard.has_only_typed(letter)
      or not menus.keyboard.is_searching(menus.chain, now, menus.options))
}

// Types one letter at each of these times, and returns whether `row` was ever highlighted.
fn visits_by_repeating(edit menus: Menus, typed: Char, times: [Duration], row: Size) -> Bool {
  spec letter = typeahead.letter_of(typed)
  spec start = keyboard.focus((old menus).chain)

  require menus.is_active()
  require typed != ' ' and not typeahead.letter_of(typed).is_empty()

  // At the first letter, no rest is due, and no search for other letters is under way.
  proved require if times.first() is some(first) { can_cycle(menus, letter, first) }

  // Every enabled match is reached before the letter has been typed more times than there are rows.
  claim if keyboard.is_match(old menus.chain, start, row, letter)
      and times.size >= (old menus.chain).entries(start).size {
    result
  }

  depth = keyboard.focus(menus.chain)
  size = menus.chain.entries(depth).size
  for count, now in times {
    invariant if keyboard.is_match(old menus.chain, depth, row, letter) {
      menus.is_active()
        and if count == 0 {
          identical(menus, old menus)
        } else {
          menus.deadline() is none and menus.keyboard.has_only_typed(letter)
        }
        and keyboard.focus(menus.chain) == depth
        and menus.chain.entries(depth).size == size
        and keyboard.is_match(menus.chain, depth, row, letter)
        and ring.place(row, menus.chain.levels[depth].highlight, size) <= size - count
    }

    _ = menus.handle(:key(:char(typed)), now)
    if menus.chain.levels.get(depth) is some(level) and level.highlight == row { return true }
  }

  false
}
