# Notes

## Open questions
- **What does Right do in a submenu that has kept the keys, and has no highlight?** The ticket doesn't
  name it. We move along the bar, as from any row that's no submenu.
- **Does a press on a panel's margin take the keys from such a submenu?** We read "presses or moves on a
  row" as a press on a row, so it doesn't.
- **Is a small move still a nudge after a press?** We say no, and nor after a release that acts, since the
  pointer has then had the last word.

## Rules that must always hold
1. The panels that I see form one unbroken chain: each hangs from the highlighted row of the one
   before it, all the way back to the bar.
2. While I move the pointer toward any open submenu, it stays open, whatever rows I cross, even a row
   of the chain.
3. If I come to an enabled row and rest there, it takes over, and no panel stays open beyond its own
   submenu.
4. If I keep typing one letter, I visit every enabled row that starts with it, in turn.
5. A disabled command never fires, and nor does one inside a disabled submenu, even by its shortcut.
6. A check mark changes only when I choose its item, or another in its radio group, or the program
   sets it or gives a new checked item in that group. A radio group never shows two.
7. The Space that ends a search never chooses anything.
8. A change to the items never makes my click or my Enter choose an item other than the one that I
   pressed or had highlighted.
9. A refused change leaves everything as it was. So does giving the same list again, with no other
   change to its items or labels in between.
10. A shortcut never chooses an item other than the one that has it now.
11. A shortcut never opens a panel, and chooses one item at most.
12. A release never chooses an item that came under my still pointer while the button was down, whatever
    put it there.
13. Enter and Space choose the item that was highlighted when they were sent, or nothing, however late
    they come.
14. A nudge of the mouse never undoes what a key did.

They all hold whatever changes to the items come between my events.

## Other rules
- The root is a bar, for now. There are no context menus.
- A submenu opens as soon as its row takes the highlight from the pointer, but not from a key.
- A row or title of the chain takes over like any other when further panels are open beyond its
  submenu: at once, unless the move is on its way to an open submenu beyond that row. Its own submenu
  stays open, with its layout and no highlight. If no further panel is open, that keeps its highlight.
- If a key has opened any of those further panels since the pointer came onto the row, moving within
  the row leaves them all open. A press there still closes them, and so does a release that acts.
- A key that opens no panel doesn't shield them. It may end the wait, but the next move within the row
  lets the row take over, unless it's a nudge.
- After a key that chooses, moves a highlight, or opens or closes a panel, a move is a nudge so long as
  the pointer stays on its row, and within the `wobble` of where it was at the last such key. Its row is
  the one that's there now, even if the key put it there.
- A nudge changes no highlight or panel, starts no wait, ends no search, and doesn't count as coming to
  rest. After any other move, nothing is a nudge until the next such key.
- A drop-down is protected like any submenu, so cutting across the next title doesn't switch menus.
- Backing away from a submenu by more than twice the `wobble` switches at once. After a smaller slip,
  the pointer has to get closer again within the `drift`, however straight it goes.
- Next to a tall submenu, a sweep along the rows may switch late, since it begins like a steep advance.
- Creeping back over a slip counts as resting, since it looks like a tremble.
- A path that's more crooked than the `wobble` may lose the submenu. README.md gives these three limits.
- Resting on a disabled row or a separator closes the open submenu, and highlights nothing. A disabled
  title in the bar changes nothing.
- The wait for a row that the pointer has stopped on is ended by a press, by a release that acts on
  what's under it, by a key that chooses, moves a highlight or opens or closes a panel, and by a
  shortcut that chooses. Any other key, shortcut or release leaves the deadline as it was.
- So a key that has an effect overrules a rest, and the row doesn't take over until the pointer moves
  by more than a nudge.
- If a tick is overdue, the rest takes effect before the next event. An Enter or Space that would then
  choose the newly highlighted row is handled, and chooses nothing. It does enter that row's submenu.
- A press or a release acts on the row under the pointer, even one that it seemed to be only crossing.
- A release that's `:ignored` highlights nothing and starts no wait. It does say where the pointer is,
  for a wait that's under way.
- Moving over the bar does nothing until the menus have been entered by a press or the menu key.
- Moving out of the panels leaves them open. The row that the pointer left loses its highlight, unless
  it's a title or its submenu is open.
- A move to where the pointer already is does nothing, so it can't undo a key.
- A click on a title opens its menu, and a second click closes it.
- A press outside the panels, or on the empty part of the bar, closes the menus and isn't passed on. So
  does a drag that ends there.
- A release on a submenu's row, a disabled row, a separator or a margin leaves the menus open.
- A release is `:ignored` exactly when the menus didn't take its press, or `close` has been called since.
- Until the pointer has been dragged by more than the `wobble`, a release chooses only the row that
  was pressed. It chooses nothing if it slips onto the next row, or another panel has opened there.
- If the item under the pointer changes while the button is down, because the items change or a panel
  opens, closes or moves, the release is handled and does nothing, unless the pointer has since moved by
  more than the `wobble`. That's so even if the first item comes back after a redraw.
- The same goes if that leaves no item under the pointer, though a drag that ends outside the menus would
  usually close them.
- The pointer can't reach a panel, or aim at it, until its layout has been given since it last opened
  or its rows last changed. So rules 2 and 3 rely on a redraw after each event and each change.
- A panel that closes and reopens forgets its layout, even if one event does both, as Right does in a
  bar of one title.
- Keys act on the deepest panel. A nested submenu with no highlight leaves them with its parent, unless
  a key entered it, or it lost its highlight through a change or by disabling.
- Then it keeps them, even with no enabled row, until it closes, or the pointer presses a row or moves on
  one by more than a nudge. Down goes to its first enabled row and Up to its last, letters search it,
  Enter and Space choose nothing until a row is highlighted, and Left and Escape close it.
- The arrow keys and typeahead go around from the last row to the first.
- A letter never chooses a row or opens a submenu, even if it has only one match.
- "aa" is a repeated letter, and cycles. "aar" does find Aardvark.
- Two labels that Unicode counts as the same text, composed or decomposed, match the same searches. Both
  are searched as if composed, so カ finds ガ in neither form, and nor does 파 find 팔.
- During a search, Space is a letter if the search with that space added starts an enabled label in
  the panel. Any other Space is handled, and only ends the search. The next, however soon it comes,
  does what Space does with no search.
- A letter that continues no label starts a new search. Any other key ends a search, and so does
  pointing at another row, even if the pointer comes back.
- Disabling the highlighted row removes its highlight and closes its submenu. For a title, that closes
  the menus.
- A radio group may have nothing checked, but a tree that checks two in one group is refused.

## Changing the items
- The program may replace the items of the bar or of any submenu, or change a label, at any time. That
  chooses nothing, opens no panel and highlights nothing under a still pointer.
- An item in the new list, at any depth, is kept if the replaced part had one with the same id, kind
  and radio group. It takes its new label and place, and keeps its mark whatever the list says.
- So giving a list again undoes a `set_label` that came after it, and a change to a submenu inside it.
- A kept item stays enabled or disabled, unless this list disagrees about that with the last list that
  gave it. Then the new list wins.
- Any other item starts as it's given. A new radio item that's checked unchecks the rest of its group,
  wherever they are.
- A removed item is forgotten, and its id is unknown until it's given again.
- A change is refused if its id is unknown, if it replaces the items of something that's no submenu, if
  two items in the whole tree would share an id, or if the new list checks two in a radio group, even
  two that are kept.
- A highlight follows its item to any row of the same panel, and that item's submenu stays open.
- If the highlighted item isn't kept, moves to another panel or becomes disabled, the highlight goes and
  its submenu closes. For a title, the menus close. An emptied submenu stays open.
- A kept submenu's panel keeps its id. A new one doesn't get the id of one that was removed.
- A panel whose rows are no longer the same items in the same order forgets its layout. Every other
  panel keeps its layout, even if labels or shortcuts changed. One separator counts as the same item as
  another.
- A wait keeps its deadline, and the row that's then under the pointer takes over. A submenu that
  changes size doesn't make a trembling hand count as advancing.
- A search goes on among the new labels, unless the change takes its highlight away.
- Whatever later comes to where a held pointer was at a change counts as put there by it. So a release
  does nothing even if the pointer had wobbled off that point first.
- Replacing a short list all day makes the menus no slower and no larger.

## Shortcuts
- A command, a checkbox or a radio item may have one shortcut, even if it's in the bar. It's a text
  that's compared exactly, and an empty one means none. Each row gives its own.
- A shortcut chooses the item that has it, wherever that is, and whether the menus are open or closed.
  Marks change as they do for Enter, and the menus close.
- It doesn't reach an item that's disabled, or inside a disabled submenu. It then counts as a shortcut
  that chooses nothing.
- If it comes after the deadline with no tick, the rest takes effect first. A submenu that opens in that
  call is the rest's doing (rule 3), and not the shortcut's (rule 11).
- If the button was down, its release is still handled, and chooses nothing while the menus are closed.
- A shortcut that chooses nothing is ignored while the menus are closed. Otherwise it's handled, ends a
  search, and leaves the panels, the highlights and the deadline as they were.
- A kept item takes the shortcut that its new list gives it, or loses it if that gives none. A removed
  item's shortcut is free again, even for the list that removes it. A disabled item's isn't.
- New menus or a new list are refused if two items in the whole tree would share a shortcut, or if a
  submenu or a separator has one. The reason names the shortcut.
