# Reviews

## 2027-01-09, at 47a92de

Two bugs, both of which select a piece that the player didn't choose. Neither loses an answer or a star. Each case starts with nothing saved, on the built page in Chromium. The finger was Chromium's emulated one.

### Bugs

**1. By finger, the tap that turns a loose piece into place can select a different piece.**

- Input: open `/?round=8` on a touch screen. Tap Hint twice, which places piece 2 and then piece 4. Tap Turn three times, so that piece 4 lies loose. Tap the middle of its dotted ring, and then "Put back".
- Right: the tap turns piece 4 into place and leaves it selected, so "Put back" takes piece 4 off. README.md says that tapping the selected piece turns it, and a mouse does just that at the same point.
- Seen: piece 4 goes on, but piece 2 becomes selected, and "Put back" takes piece 2 off. It's the same at 320 × 568, 390 × 664 and 768 × 1024. Along the hints' answer to round 14, at 390 × 664, it happened to two of the nine pieces (3 and 9).

**2. Coming back to the tab changes which piece is selected.**

- Input: in round 1, press 2 and then H, which places and selects piece 1. Switch to another tab and back, and press →.
- Right: piece 1 is still selected, and → steps it. Looking at another tab isn't one of README.md's ways to select a piece.
- Seen: piece 2 is selected on return, and → puts it on the display. If piece 1 was lying loose (press R before switching), it has gone back to the tray.
- It also breaks the ticket's "with none selected" for a second tab. Drag piece 1 on in round 1, start round 1 over in another tab, and come back. Piece 1 is selected, and the host says "Tap it again to turn it, or drag it onto the display."

### For the owner to decide

- **Going back to an earlier version turns every answer face up again.** Win round 2 with 1 < 5 and start it over. Load the version from before starting over (eb5686f), move a piece in round 7, and load today's again. Round 2 lists 1 < 5. README.md names this gap for a tab that was left running, but such a tab did no harm here: it saved nothing, and said "Your changes couldn't be saved on this device."
- **If the browser refuses to save, starting over lasts only until a reload.** The page gives that same notice. After the reload the win is lit and its answer is listed, which would spoil the round for someone it was handed to.
- **On a phone, a tap that's meant to place a piece often selects a wire nearby.** In round 14 at 390 × 664, a tap on the middle of where each piece belongs did that for four of the nine. A mouse did it for two, whose middles are on another wire. Dragging is the way round it.
- **Windows smaller than those tested lose buttons.** At 280 × 653, "How to play" is off the screen in encore 9984. At 420 × 340, Hint and Pencil can't be tapped in round 9 while it's won or the pad is open. Below 320 high, the page has to be scrolled.

### Tried, with nothing found

- About 7,700 random keys, taps, drags, reloads and start-overs in nine rounds, by mouse and by finger, with 121 answers found and 122 start-overs. After each step, a separate model checked that no bar was covered twice, the small digits, the win, the tally and the list of answers, and that no star had gone.
- Starting over: Escape twice, keys while each dialog is open, Forward while it asks, and a tab that's restored by Back. At 21 sizes, a double tap on "Start over" can't land on "Yes, start over".
- Progress that's cut short while the page is open, which the next move saved whole again.
- Odd addresses, such as round 0, 10000, 007 and 1.5, and Caps Lock, the number pad and digits that need Shift.
- Speed: 120 of the larger encores each loaded in under 0.4 s, and a hint on a jumbled round 14 took under 0.05 s.

Not tried: a real phone, another browser, a screen reader, and two tabs that save at the same instant.
