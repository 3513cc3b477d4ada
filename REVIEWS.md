# Reviews

## 2027-01-06, at a4fc520
Two bugs, both narrow, and none in shortcuts.

Unless they say otherwise, the cases use the default options, with a redraw after each event and each
change. The title File is 60 by 24, at (0, 0). Rows are 200 by 24. File's panel is at (0, 24), and holds
New, the submenu Recent and Quit. Recent's is at (200, 48), and holds a, b and c.

### Bugs
**1. Disabling a submenu during a drag fires the command that was hidden under it.**
- Input: draw Recent's panel at (150, 48), so that it overlaps its parent, as README.md allows. Press at
  (30, 10), and drag to (100, 60) and (175, 84), which highlights b. Call `set_enabled("Recent", false)`.
  Release at (175, 84).
- Right answer: `:handled`, with nothing chosen. The user was on b and hasn't moved. README.md says that
  "if another item ends up under the pointer while the button is down, the release does nothing". It says
  so of new lists and labels, but the user can't tell which call the program made. The release is
  `:handled` if a new list disables Recent, or if it ends a click on b.
- It gave: `:chosen("Quit")`, a row that was never highlighted.

**2. Typeahead skips a Japanese or Korean label that's in decomposed form,** as file names from macOS
often are.
- Input: a menu of "New", "ガム" (U+30AC U+30E0) and "ガス" (U+30AB U+3099 U+30B9). Press the menu key and
  Down, and type ガ (U+30AC) four times.
- Right answer: ガム, ガス, ガム, ガス. Both labels start with ガ, which Unicode counts as the same text in
  either form, and SPEC.md says that repeating a letter cycles through every enabled match. A decomposed
  é or й is found.
- It gave: ガム all four times. Likewise 파 (U+D30C) never reaches a label that starts with U+1111 U+1161.

### For the owner to decide
README.md or NOTES.md allows each of these, or names it as a gap, but it could hurt a user.
1. **Enter after a missed tick can fire an item that a change has just added.** Click at (30, 10), and
   move to (100, 60) and (150, 75), which waits on Quit. Replace File's items with New, Recent, Delete and
   Quit. Press Enter at the deadline, with no tick. Recent was drawn highlighted, and Delete is chosen.
   Rule 8 has no such exception, though its proof does. With no change, Quit is chosen.
2. **A slip of one pixel gets past the guard on a drag's release.** Drag to (300, 95), the last pixel of
   b. Replace Recent's items with a, b, Delete and c. A release at (300, 96) chooses Delete, since b is
   still where the pointer was at the change.
3. **So does a click that slips three pixels,** which counts as a drag. Press on b at (300, 84), and
   replace Recent's items with d, a and b. A release at (303, 84) chooses a.
4. **Escape doesn't cancel a drag.** In bug 1, press Escape in place of `set_enabled`. The release chooses
   Quit.
5. **Typing a whole label can pick a longer one.** In a menu of Save, Save As and Quit, with Save
   highlighted, "save" and Enter choose Save As.
6. **A disabled item's shortcut goes to the rest of the program** while the menus are closed, so a
   fallback there could still run the command. It's the first open question in NOTES.md.
7. **The "few rare letters" that match only in their own case are 681** of 1,446 capitals. They include
   the Cherokee and Osage alphabets.

### What I tried
All through a caller that added the package with `stet add`. Nothing else went wrong.
- README.md's example, the demo, and each gap that README.md or NOTES.md names for Enter, releases and
  typing.
- 120,000 lines into a submenu, rounded to pixels, on either side, with margins, gaps and overlap. A third
  reported each step across and down separately, and a third had new lists on the way. Then 30,000 more
  with a `drift` of 0. None lost the submenu.
- 21,000 trembling rests in random, overlapping menus, while labels changed. Each row took over.
- 28,000 releases after one to four changes, with and without redraws between them. None chose another
  item than the one that had been under the pointer.
- Each letter up to U+1FFFE as a label, typed as it is, in its other case and without its accents.
- Speed: giving each of 100,000 submenus a new list, label and mark, and pressing its shortcut, takes
  0.4 s in all. One redraw of 100,000 open panels takes 13 s, and of 25,000 takes 0.2 s. No real menu is
  that deep.
- Five slips in a scratch copy, with which `stet prove` still passed: no letter starts a search, a new
  label isn't searched, `.disabled()` is dropped, Escape acts as Enter, and the pointer opens only a first
  row's submenu. README.md now says that those jobs are only tested.

## 2027-01-06, at c881a81
A second look at the same code, where the first didn't go. One narrow bug, which fires no command. The
two bugs above haven't been fixed. The cases use the same menus and options as above.

### Bug
**3. A trembling hand doesn't come to rest while the open submenu is being resized,** as by an animation.
- Input: click at (30, 10), and move to (100, 60) and (150, 75), which waits on Quit. Then move every
  16 ms, to (151, 75) and (150, 75) in turn. After each move, draw Recent's panel in the same place, 201
  and 200 wide in turn. Change no item or label, and send each tick that's due.
- Right answer: Quit takes over after about 300 ms, by rule 3. The submenu's near edge never moves, and
  NOTES.md says that "a submenu that changes size doesn't make a trembling hand count as advancing". It
  says so of changes to the items, but the user can't tell why a panel was resized. Quit takes over after
  320 ms if the width stays the same, or if a `set_label` comes before each new width.
- It gave: Recent was still open after 60 s, and Quit was never highlighted. With a random tremble between
  those two points, eight runs took from 0.4 s to 10 s. A panel that grew for one second took 1.3 s.

### For the owner to decide
README.md or NOTES.md allows each of these, but it could hurt a user. The numbers go on from those above.

8. **Letting go on a submenu's row can fire a command inside it.** Draw Recent's panel at (150, 48), over
   its parent. Press at (30, 10), and drag to (175, 60), on Recent. Its panel opens under the pointer, with
   no highlight. A release at that same point chooses a. The same goes for a panel that a rest opens. A
   click is guarded against this, and so is a row that a change puts there.
9. **A drag that stops a pixel short of the submenu fires the row that it was crossing.** Press at
   (30, 10), and drag to (100, 60) and (199, 84). Recent is still highlighted and open. A release there
   chooses Quit, which was never highlighted.
10. **A nudge of the mouse turns a search's Space into a choice.** In a menu of Quit, Save and Save As,
    click at (30, 10), move to (30, 30) and type "save". Move to (31, 30), which is within the `wobble` and
    on the same row. The Space of "save as" then chooses Quit.
11. **A nudge also undoes the keys 300 ms later.** Click at (30, 10), move to (100, 84) on Quit, and press
    Up, Right and Down, which highlights b. Move to (101, 84). At first nothing changes, but at the
    deadline Recent closes, and Enter then chooses Quit.
12. **A change can hand the keys to the parent while the submenu stays open.** Go to b by the keys, and
    replace Recent's items with a and c. Down and Enter choose Quit. So they do if Right opened Recent
    while it held only a disabled "Loading", and the real list came afterward.
13. **A click on a title that slips three pixels fires its first row.** Press at (30, 22), and release at
    (30, 25), 10 ms later. New is chosen.

### What I tried
All but the last went through a caller that added the package with `stet add`.
- A million random keys, shortcuts, lists, labels and calls of `set_enabled` and `set_checked`, against a
  separate model of the rules. It covered the arrows, Escape, searches of several letters, Space, an empty
  id and which lists are refused. Every outcome, highlight, mark and row agreed.
- 8,500 rests and 2,400 clicks after random pointer events, keys and changes, in overlapping menus, with
  other values of `wobble`, `drift` and `rest_delay`. Each did what NOTES.md says.
- Paths that aren't straight, rounded to pixels. None of 8,000 arcs lost the submenu. Of 8,000 that kept
  changing their aim within it, 85 did, and the 12 that I read had doubled back within 5 pixels of its
  edge. So did 2% of 6,700 lines that began with a few pixels straight down. I count those under
  README.md's limit on crooked paths.
- A hand that trembles on and off a row's outer edge never rests. It's off the row half the time, so I
  don't count that.
- Typing in about 40 labels with ligatures, vowel points, direction marks, odd spaces and so on. It doesn't
  see past a byte order mark or the non-joiner in a Persian word, and doesn't match half-width kana to
  full-width. फ doesn't reach U+095E, though it reaches the same letter decomposed, which is bug 2 again.
- The least and greatest options, a clock that counts from 1970, and a point at the limit of both axes.
- Speed: 100,000 radio items with one label take 3 ms a letter. Refusing or copying a chain of 100,000
  submenus, a label with a million accents and a key held for an hour each take under a second.
- `stet test --js` passes, with 214 tests.
