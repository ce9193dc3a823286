# Reviews

## 2027-01-09, at bbfde21

I found one small bug, and no wrong answer or lost ink. A place is (row, column, side), counting from 1.

### What I tried

All but the first of these used the released site in Chromium 156.

- A separate search found exactly one answer, the game's own, on each of the 3,996 sheets.
- 11,250 random clicks, drags, keys, buttons and reloads, on 75 sheets of all levels, were compared with a separate model: the card's lines and figures, its buttons, Undo and the save. They turned 620 guesses and took 152 conclusions, and nothing differed.
- Hints finished 24 sheets, with right and wrong moves of my own in between, and never left a mistake.
- Two tabs on one sheet, also under Melt's question; the Back button; full and damaged storage; odd links; keys under both dialogs and in mid-drag; touch; and ten window sizes.
- Glacier 12 with 111 in pencil, and Glacier 763, the slowest sheet to make, which opened in 1.5 seconds.

I didn't try another browser or a real screen reader.

### Bugs

**1. A trial's list stops showing its latest line once it's been scrolled to the end.**

- **Input:** On Frost 1, in a window of 1360 by 860 at a pixel ratio of 1, press S. Pencil (1, 1, right), (1, 3, left), (1, 3, right), (2, 2, left), (2, 3, left), (2, 4, left), (3, 2, left), (3, 2, right), (3, 4, left), (4, 2, left), (4, 3, left), (4, 3, right), (2, 1, up) and (2, 1, down). Turn the wheel one notch *down* over the list, or Tab to it and press End. Then pencil (3, 1, down), (1, 2, down) and (2, 2, down).
- **Right answer:** The list shows line 16. README.md says, "The list shows its latest line unless you've scrolled back", and this hasn't scrolled back.
- **What it did:** The list stays at line 13, and lines 14 to 16 are out of sight. The same happens after reading back and returning to the end, and scrolling down again shows only the lines so far. If the list is never scrolled, it does follow.
- A page test shows it too, with `scroll_by` or `scroll_by_keys`. With eight in pencil I also saw it in three other window sizes, but not at a pixel ratio of 1.25 or 2.

### For the owner to decide

I saw each of these, and none breaks a stated rule. They're on Frost 1 unless they say otherwise.

1. **"So the guess is wrong" can blame a right guess that had no part in the red.** Pencil (1, 1, right), the guesses (3, 1, right) and (3, 4, left), and then (3, 1, down). G turns (3, 4, left), which was right, and says that "its other end led to the oxygen at row 3, column 1 turning red". Pencil (3, 1, down) again, and the same oxygen is red. One guess is enough: try (1, 1, down), (3, 4, left), (1, 2, left) and (2, 2, up). The step is sound, since an earlier hydrogen is wrong, but the card gives a false cause, and Keep then inks a wrong hydrogen that it called settled.
2. **Escape drops a whole trial, and Undo can't bring it back.** It does so even in the sheet's number, where it's a natural way to cancel typing, and when it's held a little too long to close the help.
3. **A click that isn't meant as a move can make one.** On Glacier 12, a click on the tag of patch C's badge inks a wrong hydrogen at (4, 8, left), and a click on the letter D inks another hydrogen. On a phone, typing a sheet's number and then tapping a bond to leave the field inks a hydrogen on the old sheet just as it closes, where Undo can't reach it.
4. **A damaged save hides every sheet's progress, with no notice.** With the stored notebook cut short, or one sheet's number in it changed to 0, the next visit has no hydrogens and no shelf. The old text is kept under `notebook.unread`, but the page doesn't offer it. I had to damage the save by hand.
5. **On a small laptop, a long list still pushes the lean card out of view.** In a window of 1366 by 650, the card ends at 766 pixels. The ticket asked only for 1360 by 860.

## 2027-01-09, a second look, at bb65532

I found two small bugs, and no wrong clue or lost save. The code hasn't changed since the review above, so its bug is still open.

### What I tried

I used the released site in Chromium 156, and looked where the review above didn't.

- README.md says that the page's JavaScript is compared with the native code on only seven sheets. I opened all 3,996 in the page, each from a save of the native answer with four hydrogens lifted. None was red, and the lean card's letter and figures matched a separate count at all 77,288 oxygens in patches.
- The shelf with 12, 300 and 3,995 frozen sheets, where a move still took under 0.1 seconds; the saved picture; and 150 sheets opened in a row.
- Double clicks, and what lies under each button once it's pressed; held keys, Caps Lock and odd sheet numbers; short drags, a pinch, a pen, and a drag that ends off the sheet.
- Blocked storage, which gets a notice; a suspended tab while another played its sheet; a restart of the browser's graphics; high contrast; and windows down to 320 by 256.

Touch, phones and high contrast were emulated. I didn't try another browser or a real screen reader.

### Bugs

**1. On a phone, a hydrogen that's dragged to one end of its bond can land at the other.**

- **Input:** Open Glacier 12 in a window of 390 by 664. Press on the waiting hydrogen between row 2's second and third oxygens, within a pixel to the right of its center. Drag it left to its place at (2, 2, right), which is about 9 pixels, and let go. In a page test, that's `point(1.52, 1.0)`, `pointer_down()`, `point(1.4, 1.0)`, `point(1.29, 1.0)` and `pointer_up()`.
- **Right answer:** It sits at (2, 2, right). The card says, "Click the end where it should sit, or drag it there."
- **What it did:** It inked (2, 3, left), against the drag. That's the wrong end, but nothing turns red, and the next hint says "Something has slipped".
- It happens by touch and by mouse, to the right as well, and in pencil. I also saw it on Pond 1 at 844 by 340. Every drag of more than 10 pixels went the right way, so it takes a small screen and a drag that stops at the hydrogen's place.

**2. The sheet, the frozen pattern and the shelf go blank if the browser's graphics restart.**

- **Input:** Finish Frost 1, and let it freeze. Then restart Chromium's GPU process, as a fault in a graphics driver would. I sent the DevTools command `Browser.crashGpuProcess`, with the canvas accelerated by `--enable-gpu --use-angle=swiftshader --enable-unsafe-swiftshader --ignore-gpu-blocklist --enable-gpu-rasterization`.
- **Right answer:** The pictures come back, since the browser restores both canvases, and the rest of the page goes on working.
- **What it did:** The sheet is an empty square beside "This is your sheet, mirrored four ways", and the shelf has no picture. "Show the molecules" and then "Show the pattern" leave it empty.
- An unfinished sheet goes blank too, until the pointer moves over it, and the shelf stays blank even then. A reload mends it, with no ink lost, but would cost a trial and Undo.

### For the owner to decide

I saw each of these, and none breaks a stated rule.

1. **A pinch on the sheet inks hydrogens, and doesn't zoom.** On Glacier 12 at 390 by 664, where the badges are tiny, spreading two fingers from row 4's middle oxygens inked two hydrogens and turned patch D red.
2. **Holding H solves the sheet.** Each repeat of the key counts as a press, so a press that's a little long carries out hints unread. 21 repeats, about a second's worth, froze Frost 1 and put it on the shelf. Holding Enter on the Hint button doesn't repeat.
3. **Outside a trial, a screen reader isn't told which oxygen is red.** On Frost 1, ink (1, 1, right) and (1, 1, down). The card says only "A red oxygen has more than two hydrogens", and the keys' description of that oxygen doesn't call it red. A trial's card gives its row and column.
4. **In a light high-contrast theme, the example molecules have no hydrogens to see.** On the card that gives the rules, they're white on white. The sheet itself is unchanged.
5. **The shelf shows only the latest ten patterns.** It says "13 sheets frozen", but nothing names the other three, so a student has to remember their numbers.
