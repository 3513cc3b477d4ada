// Searches a panel's rows as a ring, in which the first row comes after the last.

// The first wanted row after `from`, which is `from` itself if no other is wanted. With no `from`,
// it's the first of all.
pub fn next(is_wanted: [Bool], from: Size?) -> Size? {
  claim if result is some(row) {
    row < is_wanted.size and is_wanted[row]
  } else {
    not is_wanted.has(true)
  }

  claim if result is some(found) {
    every row, wanted in is_wanted {
      if wanted {
        place(found, from, is_wanted.size) <= place(row, from, is_wanted.size)
      }
    }
  }

  if from is some(start) {
    for row in start + 1..is_wanted.size {
      if is_wanted[row] { return row }
    }
  }

  is_wanted.find(true)
}

// Orders the rows as they're met going forward from `from`, which comes last.
pub spec fn place(row: Int, from: Size?, size: Int) -> Int {
  if from is some(start) {
    if row > start { row - start } else { row - start + size }
  } else {
    row + 1
  }
}

// The same as `next`, going the other way.
pub fn previous(is_wanted: [Bool], from: Size?) -> Size? {
  claim if result is some(row) {
    row < is_wanted.size and is_wanted[row]
  } else {
    not is_wanted.has(true)
  }

  if from is some(start)
      and is_wanted.first_items(start).find_last_where(wanted => wanted) is some(row) {
    return row
  }

  is_wanted.find_last_where(wanted => wanted)
}

expect next([true, false, true], 0) == 2 and next([true, false, true], 2) == 0
expect previous([true, false, true], 2) == 0 and previous([true, false, true], 0) == 2
expect next([false, true], 1) == 1 and next([false], none) is none
