# Reviews

## 2027-01-06, at a4fc520
Two bugs, both narrow, and none in shortcuts.

Unless they say otherwise, the cases use the default options, with a redraw after each event and each
change. The title File is 60 by 24, at (0, 0). Rows are 200 by 24. File's panel is at (0, 24), and holds
New, the submenu Recent and Quit. Recent's is at (200, 48), and holds a, b and c.

### Bugs
**1. Disabling a submenu during a drag fires the command that was hidden under it.**
- Input: draw Recent's panel at (150, 48), so that it overlaps its parent, as README.md allows. Press at
  (30, 10), and drag to (100, 60) and (175, 84), which highlights b. Call `set_enabled("Recent", false)`.
  Release at (175, 84).
- Right answer: `:handled`, with nothing chosen. The user was on b and hasn't moved. README.md says that
  "if another item ends up under the pointer while the button is down, the release does nothing". It says
  so of new lists and labels, but the user can't tell which call the program made. The release is
  `:handled` if a new list disables Recent, or if it ends a click on b.
- It gave: `:chosen("Quit")`, a row that was never highlighted.

**2. Typeahead skips a Japanese or Korean label that's in decomposed form,** as file names from macOS
often are.
- Input: a menu of "New", "ガム" (U+30AC U+30E0) and "ガス" (U+30AB U+3099 U+30B9). Press the menu key and
  Down, and type ガ (U+30AC) four times.
- Right answer: ガム, ガス, ガム, ガス. Both labels start with ガ, which Unicode counts as the same text in
  either form, and SPEC.md says that repeating a letter cycles through every enabled match. A decomposed
  é or й is found.
- It gave: ガム all four times. Likewise 파 (U+D30C) never reaches a label that starts with U+1111 U+1161.

### For the owner to decide
README.md or NOTES.md allows each of these, or names it as a gap, but it could hurt a user.
1. **Enter after a missed tick can fire an item that a change has just added.** Click at (30, 10), and
   move to (100, 60) and (150, 75), which waits on Quit. Replace File's items with New, Recent, Delete and
   Quit. Press Enter at the deadline, with no tick. Recent was drawn highlighted, and Delete is chosen.
   Rule 8 has no such exception, though its proof does. With no change, Quit is chosen.
2. **A slip of one pixel gets past the guard on a drag's release.** Drag to (300, 95), the last pixel of
   b. Replace Recent's items with a, b, Delete and c. A release at (300, 96) chooses Delete, since b is
   still where the pointer was at the change.
3. **So does a click that slips three pixels,** which counts as a drag. Press on b at (300, 84), and
   replace Recent's items with d, a and b. A release at (303, 84) chooses a.
4. **Escape doesn't cancel a drag.** In bug 1, press Escape in place of `set_enabled`. The release chooses
   Quit.
5. **Typing a whole label can pick a longer one.** In a menu of Save, Save As and Quit, with Save
   highlighted, "save" and Enter choose Save As.
6. **A disabled item's shortcut goes to the rest of the program** while the menus are closed, so a
   fallback there could still run the command. It's the first open question in NOTES.md.
7. **The "few rare letters" that match only in their own case are 681** of 1,446 capitals. They include
   the Cherokee and Osage alphabets.

### What I tried
All through a caller that added the package with `stet add`. Nothing else went wrong.
- README.md's example, the demo, and each gap that README.md or NOTES.md names for Enter, releases and
  typing.
- 120,000 lines into a submenu, rounded to pixels, on either side, with margins, gaps and overlap. A third
  reported each step across and down separately, and a third had new lists on the way. Then 30,000 more
  with a `drift` of 0. None lost the submenu.
- 21,000 trembling rests in random, overlapping menus, while labels changed. Each row took over.
- 28,000 releases after one to four changes, with and without redraws between them. None chose another
  item than the one that had been under the pointer.
- Each letter up to U+1FFFE as a label, typed as it is, in its other case and without its accents.
- Speed: giving each of 100,000 submenus a new list, label and mark, and pressing its shortcut, takes
  0.4 s in all. One redraw of 100,000 open panels takes 13 s, and of 25,000 takes 0.2 s. No real menu is
  that deep.
- Five slips in a scratch copy, with which `stet prove` still passed: no letter starts a search, a new
  label isn't searched, `.disabled()` is dropped, Escape acts as Enter, and the pointer opens only a first
  row's submenu. README.md now says that those jobs are only tested.
