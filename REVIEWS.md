# Reviews

## 2027-01-09, at bbfde21

I found one small bug, and no wrong answer or lost ink. A place is (row, column, side), counting from 1.

### What I tried

All but the first of these used the released site in Chromium 156.

- A separate search found exactly one answer, the game's own, on each of the 3,996 sheets.
- 11,250 random clicks, drags, keys, buttons and reloads, on 75 sheets of all levels, were compared with a separate model: the card's lines and figures, its buttons, Undo and the save. They turned 620 guesses and took 152 conclusions, and nothing differed.
- Hints finished 24 sheets, with right and wrong moves of my own in between, and never left a mistake.
- Two tabs on one sheet, also under Melt's question; the Back button; full and damaged storage; odd links; keys under both dialogs and in mid-drag; touch; and ten window sizes.
- Glacier 12 with 111 in pencil, and Glacier 763, the slowest sheet to make, which opened in 1.5 seconds.

I didn't try another browser or a real screen reader.

### Bugs

**1. A trial's list stops showing its latest line once it's been scrolled to the end.**

- **Input:** On Frost 1, in a window of 1360 by 860 at a pixel ratio of 1, press S. Pencil (1, 1, right), (1, 3, left), (1, 3, right), (2, 2, left), (2, 3, left), (2, 4, left), (3, 2, left), (3, 2, right), (3, 4, left), (4, 2, left), (4, 3, left), (4, 3, right), (2, 1, up) and (2, 1, down). Turn the wheel one notch *down* over the list, or Tab to it and press End. Then pencil (3, 1, down), (1, 2, down) and (2, 2, down).
- **Right answer:** The list shows line 16. README.md says, "The list shows its latest line unless you've scrolled back", and this hasn't scrolled back.
- **What it did:** The list stays at line 13, and lines 14 to 16 are out of sight. The same happens after reading back and returning to the end, and scrolling down again shows only the lines so far. If the list is never scrolled, it does follow.
- A page test shows it too, with `scroll_by` or `scroll_by_keys`. With eight in pencil I also saw it in three other window sizes, but not at a pixel ratio of 1.25 or 2.

### For the owner to decide

I saw each of these, and none breaks a stated rule. They're on Frost 1 unless they say otherwise.

1. **"So the guess is wrong" can blame a right guess that had no part in the red.** Pencil (1, 1, right), the guesses (3, 1, right) and (3, 4, left), and then (3, 1, down). G turns (3, 4, left), which was right, and says that "its other end led to the oxygen at row 3, column 1 turning red". Pencil (3, 1, down) again, and the same oxygen is red. One guess is enough: try (1, 1, down), (3, 4, left), (1, 2, left) and (2, 2, up). The step is sound, since an earlier hydrogen is wrong, but the card gives a false cause, and Keep then inks a wrong hydrogen that it called settled.
2. **Escape drops a whole trial, and Undo can't bring it back.** It does so even in the sheet's number, where it's a natural way to cancel typing, and when it's held a little too long to close the help.
3. **A click that isn't meant as a move can make one.** On Glacier 12, a click on the tag of patch C's badge inks a wrong hydrogen at (4, 8, left), and a click on the letter D inks another hydrogen. On a phone, typing a sheet's number and then tapping a bond to leave the field inks a hydrogen on the old sheet just as it closes, where Undo can't reach it.
4. **A damaged save hides every sheet's progress, with no notice.** With the stored notebook cut short, or one sheet's number in it changed to 0, the next visit has no hydrogens and no shelf. The old text is kept under `notebook.unread`, but the page doesn't offer it. I had to damage the save by hand.
5. **On a small laptop, a long list still pushes the lean card out of view.** In a window of 1366 by 650, the card ends at 766 pixels. The ticket asked only for 1360 by 860.
