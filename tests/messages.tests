import menus { BadId, InvalidTree, WrongRowCount }

test "each failure says what was wrong, and with what" {
  expect "{BadId.unknown("x")}" == `no menu item has the id "x"`
  expect "{BadId.not_checkable("x")}" == `the menu item "x" isn't a checkbox or a radio item`
  expect "{BadId.not_submenu("x")}" == `the menu item "x" isn't a submenu`
  expect "{InvalidTree.duplicate_id("x")}" == `two menu items have the id "x"`
  expect "{InvalidTree.two_checked("g")}" == `two items are checked in the radio group "g"`
  expect "{InvalidTree.duplicate_shortcut("F1")}" == `two menu items have the shortcut "F1"`
  expect "{InvalidTree.misplaced_shortcut("F1")}"
    == `a submenu or a separator has the shortcut "F1"`

  wrong_count = WrongRowCount { expected: 1, given: 2 }
  expect "{wrong_count}" == "the panel has 1 row, but its layout has 2"
}
