# Reviews

## 2027-01-09, at 47a92de

Two bugs, both of which select a piece that the player didn't choose. Neither loses an answer or a star. Each case starts with nothing saved, on the built page in Chromium. The finger was Chromium's emulated one.

### Bugs

**1. By finger, the tap that turns a loose piece into place can select a different piece.**

- Input: open `/?round=8` on a touch screen. Tap Hint twice, which places piece 2 and then piece 4. Tap Turn three times, so that piece 4 lies loose. Tap the middle of its dotted ring, and then "Put back".
- Right: the tap turns piece 4 into place and leaves it selected, so "Put back" takes piece 4 off. README.md says that tapping the selected piece turns it, and a mouse does just that at the same point.
- Seen: piece 4 goes on, but piece 2 becomes selected, and "Put back" takes piece 2 off. It's the same at 320 × 568, 390 × 664 and 768 × 1024. Along the hints' answer to round 14, at 390 × 664, it happened to two of the nine pieces (3 and 9).

**2. Coming back to the tab changes which piece is selected.**

- Input: in round 1, press 2 and then H, which places and selects piece 1. Switch to another tab and back, and press →.
- Right: piece 1 is still selected, and → steps it. Looking at another tab isn't one of README.md's ways to select a piece.
- Seen: piece 2 is selected on return, and → puts it on the display. If piece 1 was lying loose (press R before switching), it has gone back to the tray.
- It also breaks the ticket's "with none selected" for a second tab. Drag piece 1 on in round 1, start round 1 over in another tab, and come back. Piece 1 is selected, and the host says "Tap it again to turn it, or drag it onto the display."

### For the owner to decide

- **Going back to an earlier version turns every answer face up again.** Win round 2 with 1 < 5 and start it over. Load the version from before starting over (eb5686f), move a piece in round 7, and load today's again. Round 2 lists 1 < 5. README.md names this gap for a tab that was left running, but such a tab did no harm here: it saved nothing, and said "Your changes couldn't be saved on this device."
- **If the browser refuses to save, starting over lasts only until a reload.** The page gives that same notice. After the reload the win is lit and its answer is listed, which would spoil the round for someone it was handed to.
- **On a phone, a tap that's meant to place a piece often selects a wire nearby.** In round 14 at 390 × 664, a tap on the middle of where each piece belongs did that for four of the nine. A mouse did it for two, whose middles are on another wire. Dragging is the way round it.
- **Windows smaller than those tested lose buttons.** At 280 × 653, "How to play" is off the screen in encore 9984. At 420 × 340, Hint and Pencil can't be tapped in round 9 while it's won or the pad is open. Below 320 high, the page has to be scrolled.

### Tried, with nothing found

- About 7,700 random keys, taps, drags, reloads and start-overs in nine rounds, by mouse and by finger, with 121 answers found and 122 start-overs. After each step, a separate model checked that no bar was covered twice, the small digits, the win, the tally and the list of answers, and that no star had gone.
- Starting over: Escape twice, keys while each dialog is open, Forward while it asks, and a tab that's restored by Back. At 21 sizes, a double tap on "Start over" can't land on "Yes, start over".
- Progress that's cut short while the page is open, which the next move saved whole again.
- Odd addresses, such as round 0, 10000, 007 and 1.5, and Caps Lock, the number pad and digits that need Shift.
- Speed: 120 of the larger encores each loaded in under 0.4 s, and a hint on a jumbled round 14 took under 0.05 s.

Not tried: a real phone, another browser, a screen reader, and two tabs that save at the same instant.

## 2027-01-09, again, at 5046cc0

No new bug. The code hasn't changed since the review above, so its two bugs stand. This one looked at what that one's model left out, at every encore, at older saves and at other browser settings. Each case starts with nothing saved, on the built page in Chromium, with its emulated finger.

### For the owner to decide

- **With the browser's text set larger, buttons are lost.** At 24 px ("Very large") and 1024 × 650, press H nine times in round 14. The applause runs over the host's line and the buttons, and a click on Undo does nothing. At 900 × 700, more than half of Turn and of Pencil is off the screen, with no way to scroll to them. At 20 px ("Large") and 360 × 640, most of "How to play" is off the screen in round 12.
- **A screen reader isn't told which piece is selected.** In round 1, press 2 and then H. The accessibility tree has the focus on piece 2 and no mark on piece 1, and the host says only "Try that one there." Enter then moves piece 1. The signs also come before all of the digits, as in "+, =, Digit 1, Digit 2, Digit 3", so they don't say where one number ends.
- **On a phone, a tap on a digit that has a wire can close the pad.** In round 1 at 390 × 664, tap Hint, Pencil and then the middle of the first digit. That's 21 pixels from the wire, but it selects piece 1, where a mouse chooses the position. It's akin to the tap on a nearby wire above. The pad's own positions are the way round it.
- **A second tab decides which round the next visit opens.** With round 3 open, open round 7 in another tab and close it. Play on in round 3, and then open `/`. It's round 7. Round 3's board is kept.
- **With a Russian keyboard layout, the R key doesn't turn a piece,** though Ctrl+Z still undoes.
- **With forced colors on a light theme, the Sound button can hardly be seen** while the sound is on. It's cream on white, with no border.

For whoever mends bug 2 above: if a script clicks through "Start over" while a piece has the focus, that piece is selected afterward. A mouse and a finger don't do that in Chromium, so it isn't counted here. A browser that doesn't focus a pressed button might.

### Tried, with nothing found

- All 9,999 rounds, as the page deals them. A separate solver read each one's pieces from the page, and found the number of answers that the page gives, which was never zero. The slowest round was dealt in 0.33 s.
- About 29,000 random steps in the 15 rounds and 146 encores, against that solver. It checked about 4,900 hints (what's placed, taken off or rubbed out, and the host's reason), 3,400 steps of Undo and Redo, where 595 drags landed by mouse and by finger, and the number of stars after each step.
- Progress saved by four earlier builds (f8e7168, 3b82423, f7e3e25 and eb5686f). Each opened with the same boards, answers and stars, and kept its stars through a start over.
- 283 window sizes from 320 × 454 and 568 × 320 up to 2560 × 1440, in six rounds, each fresh, with the pad open and won. With the usual text size, no button or tray cell was covered or off the screen.
- Doing things twice: a double tap on a round's tile that lies over Hint takes no hint, and nor does one on "Yes, start over", though that can select the piece beneath. Quick taps on the pad and on Hint all count. Undo goes back 1,000 moves, and no further.
- Storage that's blocked, or wiped while the page is open, and a tab that's frozen while another wins. Two tabs that save at once lose a change, as README.md accepts, and 20 ms apart they didn't.
- A drop on a button or outside the window, a long press before a drag, turning the phone during one, a right-click on a loose piece's ring, and a tap on each bar of a win in rounds 9 and 14.

Not tried: a real phone, another browser and a real screen reader.
