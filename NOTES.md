# Notes

## Rules that must always hold
They hold whatever changes to the items come between my events.

1. The panels that I see form one unbroken chain: each hangs from the highlighted row of the one
   before it, all the way back to the bar.
2. While I move the pointer toward any open submenu, it stays open, whatever rows I cross, even a row
   of the chain.
3. If I come to an enabled row and rest there, it takes over, and no panel stays open beyond its own
   submenu.
4. If I keep typing one letter, I visit every enabled row that starts with it, in turn.
5. A disabled command never fires, and nor does one inside a disabled submenu, even by its shortcut.
6. Nothing swaps the item that I'm choosing for another. Enter and Space choose the item that I had
   highlighted or nothing, however late they come, and a click chooses the item that I pressed or
   nothing. No release chooses an item that came under my still pointer while the button was down,
   whatever put it there.
7. The Space that ends a search never chooses anything.
8. A nudge of the mouse never undoes what a key did.
9. A shortcut chooses no item but the one that has it now, and never opens a panel.
10. A check mark changes only when I choose its item, or another in its radio group, or the program
    sets it or gives a new checked item in that group. A radio group never shows two.
11. A refused change does nothing. Nor does giving the same list again, with no other change to its
    items or labels in between.

## Other rules
These are the ones that neither SPEC.md nor README.md gives. A key *has an effect* if it chooses, moves a
highlight, or opens or closes a panel.

### Pointing
- Moving over the bar does nothing until the menus have been entered by a press or the menu key. A move
  to where the pointer already is never does anything.
- A submenu opens as soon as its row takes the highlight from the pointer, but not from a key.
- Moving out of the panels leaves them open. The row that the pointer left loses its highlight, unless
  it's a title or its submenu is open.
- A drop-down is protected like any submenu, so cutting across the next title doesn't switch menus.
- Backing away from a submenu by more than twice the `wobble` switches at once. After a smaller slip,
  the pointer has to get closer again within the `drift`, however straight it goes.
- A row or title of the chain takes over like any other when further panels are open beyond its
  submenu. That submenu stays open, with its layout and no highlight. If no further panel is open, it
  keeps its highlight.
- If a key has opened any of those further panels since the pointer came onto the row, they're all
  *shielded*: moving within the row leaves them open. A press there still closes them, and so does a
  release that acts. A key that opens no panel shields none.
- A nudge starts no wait, ends no search, and doesn't count as coming to rest. Its row is the one
  that's there now, even if the key put it there. After any other move, a press or a release that acts,
  nothing is a nudge until the next key that has an effect.
- The pointer can't reach a panel, or aim at it, until its layout has been given since it last opened
  or its rows last changed. That's so even if one event closes and reopens it, as Right does in a bar
  of one title. So rules 2 and 3 rely on a redraw after each event and each change.

### Resting
- Resting on a disabled row or a separator closes the open submenu, and highlights nothing. A disabled
  title in the bar changes nothing.
- The wait for a row that the pointer has stopped on is ended by a press, a release that acts, a key
  that has an effect or a shortcut that chooses, and by no other key, shortcut or release. After such a
  key, the row doesn't take over until the pointer moves by more than a nudge.
- If a tick is overdue, the rest takes effect before the next event. A submenu that it opens is the
  rest's doing, even if that event is a shortcut. An Enter or Space that would choose the row that took
  over is only handled, but does enter that row's submenu.

### Presses and releases
- A press or a release acts on the row under the pointer, even one that it seemed to be only crossing.
  A release on a submenu's row, a disabled row, a separator or a margin leaves the menus open.
- A click on a title opens its menu, and a second click closes it.
- A press outside the panels, or on the empty part of the bar, closes the menus and isn't passed on. So
  does a drag that ends there.
- A release is `:ignored` exactly when the menus didn't take its press, or `close` has been called
  since. All that it does then is say where the pointer is, for a wait that's under way.
- Any other release is handled. It does nothing if the menus have closed, or if the row that I meant
  has gone. That covers the row under the pointer, the row that I pressed and the row that I was on at a
  change to the items, each until the pointer is more than the `wobble` from where it was then. It makes
  no difference if no row has taken its place, or if it left the pointer and came back after a redraw.
- A click that slips onto the next row chooses nothing.

### Keys
- The arrow keys and typeahead go around from the last row to the first.
- A nested submenu that has kept the keys with no highlight keeps them even with no enabled row, and
  through a press on a margin. Down goes to its first enabled row and Up to its last, letters search it,
  Enter and Space choose nothing, Left and Escape close it, and Right moves along the bar.
- A letter never chooses a row or opens a submenu, even if it has only one match.
- "aa" is a repeated letter, and cycles. "aar" does find Aardvark.
- Labels are searched as if composed, so カ finds ガ in neither form, and nor does 파 find 팔.
- A letter that continues no label starts a new search. Any other key ends a search, and so does
  pointing at another row, even if the pointer comes back.
- After the Space that ends a search, the next does what Space does with no search, however soon it
  comes.

### Changing the items
- A change chooses nothing, opens no panel and highlights nothing under a still pointer.
- Giving a list again undoes a `set_label` that came after it, and a change to a submenu inside it.
- A row that loses its highlight, through a list or by being disabled, closes its submenu. For a title,
  that closes the menus. An emptied submenu stays open.
- A search goes on among the new labels, unless the change takes its highlight away.
- A kept submenu's panel keeps its id. A new one doesn't get the id of one that was removed.
- A panel keeps its layout exactly if its rows are still the same items in the same order, whatever
  their labels and shortcuts. One separator counts as the same item as another.
- A wait keeps its deadline, and the row that's then under the pointer takes over. A change that
  resizes the submenu doesn't make a trembling hand count as advancing.
- A radio group may have nothing checked. A list that checks two in one group is refused even if both
  are kept, and a new radio item that's checked unchecks the rest of its group, wherever they are.
- A disabled item's shortcut is still taken. A removed item's is free even for the list that removes it.
- Replacing a short list all day makes the menus no slower and no larger.
