# Notes

## Open questions
- **Does a press or a release count as advancing?** We say no. It acts on the row under the pointer,
  even one that isn't highlighted because the pointer seemed to be on its way to a submenu.
- **Is "aa" a repeated letter, or the start of "Aardvark"?** We say a repeated letter, since SPEC.md
  promises that it cycles. "aar" does find Aardvark.

## Rules that must always hold
1. The panels that I see form one unbroken chain: each hangs from the highlighted row of the one
   before it, all the way back to the bar.
2. While I move the pointer toward the open submenu, it stays open, whatever rows I cross.
3. If I rest the pointer on another row, that row takes over.
4. If I keep typing one letter, I visit every enabled row that starts with it, in turn.
5. A disabled command never fires, and nor does one inside a disabled submenu.
6. A check mark changes only when I choose its item, or another in its radio group, or the program
   sets it. A radio group never shows two.
