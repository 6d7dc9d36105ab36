# Bent Wire Arithmetic

A quiz show's scoreboard has fallen apart into bends of glowing wire. Turn them, flip them and fit them back until every digit is whole and the statement is true. Nobody says which numbers to make, and many sets of pieces have more than one answer.

There are fifteen rounds, from `? < ?` to `?? + ?? = ??`, and then thousands of encores that are cut to order. Each has its own address, such as `/?round=12`, and is the same puzzle for everyone. Progress is kept in the browser. Tabs that have the same round open share its board and its pencil, and a move in one clears the others' Undo.

It's written in Stet, whose pages are experimental, and it has been tried only in Chromium.

    stet run --watch    # serves it at http://127.0.0.1:8080
    stet test           # runs the tests, some of which need Chromium
    stet test --scripts # also tries other text sizes and forced colors, in Chromium
    stet prove          # proves the claims
    stet release        # writes the site to site/dist

## How to play

| To | With a mouse or a finger | With keys |
|-|-|-|
| Select a piece | Tap it | Tab, or 1 to 9 |
| Place it | Drag it, or tap where it should go | ← and → step through the spots that it fits |
| Turn it | Tap it again, or press Turn | R |
| Flip it | Right-click it, or press Flip | F |
| Take it off | Drag it away, or press Put back | Backspace |
| Pencil in a guess | Press Pencil | P |

The selected piece is always marked, and it's the only one that these keys move. On a winning display its mark is a blue band, and the wires stay gold. On any piece, Enter and Space do what → does. If none is selected, they select the one that has the focus, and move nothing. On a button or a link, they're the browser's own.

To a screen reader, the selected piece is the one whose button is pressed, and a hint that moves a piece says which, as in "The hint placed piece 1, which is selected." The digits and signs come in their written order, on the display and on the pad.

A piece becomes selected only when you choose it or a hint moves it. Coming back to the tab or the window, or closing a dialog, selects nothing, lets go of nothing and leaves the host's line as it was. Leaving does give up a drag, and another tab's move in the same round is followed, with no piece selected.

A tap acts on one piece at most. In a loose piece's ring it's that piece's, and in the tray it goes by the cell. **Near misses have one rule,** for a mouse and a finger, whatever is selected and whether or not the pad is open: a tap within three tenths of a bar of a wire's center line is on that wire, or on the nearest if there are several. Any other tap selects no piece. A finger can start a drag from farther off, as far as the browser allows.

A piece that doesn't fit lies loose where it was dropped, and counts for nothing until it's turned or moved so that it does. It goes back to the tray if another is selected. Hint places one piece, takes off one that's in the way, or rubs out a pencilled digit, and leads toward an answer that you haven't found.

The answers that you've found are listed under the question. When they don't fit there, their count becomes a button that opens the list, so the display never moves to make room. The face-down "?" of each other answer is shown only while they all fit too.

A round has three stars: "Won", "No hints" and "Every answer". A star that you've earned is never taken away.

- A round earns "No hints" exactly when it's first won before any hint has been taken in it. That goes by when the hint was taken, however little it helped, so one that takes a piece off or rubs a digit out counts like one that places a piece.
- Once a hint has come before the first win, no later answer earns that star. Undo, Clear, starting over, a reload and a visit to another round don't wipe the hint out.
- Hints after the first win cost nothing, and a hint never affects another round.
- Progress that an earlier version of the page saved keeps all of its answers and stars. A saved round that has had a hint, and lacks "No hints", can't earn it.

## Pencilling in a guess

Pencil opens a pad in the tray's place, on the first position, and lets go of the selected piece. Each position takes one digit, or is left blank. The pencil is only a note: it never changes where a piece fits, which small digits are offered, or what wins.

| To | With a mouse or a finger | With keys |
|-|-|-|
| Choose a position | Tap it on the pad, or on the display clear of any wire | ← and →, which stop at the ends |
| Fill it and go on to the next, staying on the last | Tap a digit | 0 to 9 |
| Blank it | Press Blank | Backspace |
| Blank every one | Press "Rub out all" | |
| Close the pad | Press Done or Pencil | Escape or P |

Blank, "Rub out all" and Done stand in for Turn, Flip and Put back while the pad is open. Hint, Undo, Redo and Clear still work. Selecting a piece closes the pad, even when a hint does it, and so does a win, a change of round or starting over in any tab. Another tab's move closes it only by winning.

**On the display,** a pencilled digit is a hatched stencil. Any digit may be pencilled. One that doesn't fit the placed bars stays, and is crossed out as clashing. A screen reader is told both. On a winning display the stencils are hidden, Pencil is unavailable, and no hint rubs a digit out.

**The tally** gives the bars in the pencilled digits and in all of the round's pieces, as in "9 of 12 bars pencilled", and says how many true statements fit. It never lists them. A statement fits exactly when it:

- is true, and has every pencilled digit in its place,
- has a digit in each position that still fits the placed bars, and
- has as many bars as all of the pieces.

It makes no difference whether the pieces can make it, or whether you've found it. Neither pencilling nor the tally is a hint.

**Hints follow the pencil.** The wanted answers are those that you haven't found, or all of them once you have.

- If any has every pencilled digit, Hint leads toward those alone. When it takes off a piece that only the pencil rules out, the host says "No answer has those digits and pieces, so I’ve taken a piece off.", since the usual line would be false.
- Otherwise it moves no piece, not even a loose one, and rubs out one digit. Of the wanted answers that differ from the pencil in the fewest positions, it takes the leftmost digit that differs from at least one. A blank never differs. This is a hint like any other, for the stars.

**Each change to the pencil is a move,** and one step of Undo and Redo. It makes no sound, and it's saved with its round. Opening the pad, choosing a position and writing a digit over itself aren't moves. Clear leaves the pencil alone, and "Find another" rubs it out in the same step. Progress that an earlier version saved opens with nothing pencilled.

## Starting a round over

"Start over" is in the "Pick a round" dialog, and is for the round in play, encores too. It's unavailable while that round has no piece placed, nothing pencilled and no answer face up. A piece that's only turned, or lies loose, isn't placed. It asks once, as in "Start round 14 over?". Cancel and Escape go back to the dialog, and change nothing. On yes, the dialog closes, and:

- Every piece is in the tray, lying as it was dealt, with none selected.
- Nothing is pencilled, and the pad is closed.
- Every answer is face down.
- There's nothing to undo or redo.

It makes no sound, and it lasts through a reload. Another tab on that round starts over too, in all four ways, even if its display was already empty. A move that it makes before it hears is dropped.

**An answer then counts as found only once you've made it again.** The list, the count, "Find another", the host and Hint all go by that, and the list is in the new order of finding. "Every answer" needs all of the answers face up at once.

**No star is taken away, and no other round changes.** The show's total stays, and so do the encores that the dialog lists. "No hints" still goes by the round's very first win, so starting over gives no second chance at it, and a hint can't cost it once it's earned.

Progress that an earlier version saved has all of its answers face up until you start their round over. A tab that's still running an earlier version doesn't know of starting over, so if it saves, every answer that was ever found is face up again. No star is lost by that.

## Text sizes and window sizes

With the browser's text at 16, 20 or 24 pixels, and in each window below, every button can be seen whole and pressed, and no words lie over others. That goes for a fresh round, the pad, a win and the dialogs. All of the words grow with the text size, but the display is a drawing, and goes by the room that's left.

| Window, in pixels | Scrolling |
|-|-|
| 320 × 454, 320 × 568, 360 × 560, 360 × 640, 390 × 664, 412 × 780, 500 × 500, 540 × 521, 568 × 320, 640 × 400, 667 × 331, 730 × 540, 740 × 360, 768 × 1024, 844 × 340, 1110 × 700 and 1366 × 650 | None with text of 16 pixels, but for a long dialog |
| Those with larger text, and 280 × 653, 420 × 340, 480 × 320, 900 × 700 and 1024 × 650 | Up and down, where there's no room. A finger scrolls from anywhere but on or near a piece |

Larger text and smaller windows than these aren't promised.

With forced colors, on a light theme or a dark one, the buttons take the theme's colors and have a border. Sound's icon says whether it's on.

## The rules

1. Pieces are rigid. They turn and flip, and never bend.
2. No bar is covered twice.
3. A digit counts only when its bars exactly match one of the ten displayed forms.
4. A round is won when every piece is used, every digit is whole and the statement is true. Any true statement wins.
5. A digit that still fits the placed bars is never ruled out.

The brief left these open, and they were decided here:

- A piece that spans two digits has a dark link. That covers no bar and has to lie across a gap between digits. It may pass over a sign, or share its gap with another link.
- Each digit has one form. The 6 and the 9 have tails, the 7 has no hook, and the 1 is on the right.
- A number may begin with a zero, so 3 + 4 = 07 wins. Equal numbers aren't rising, and a division by zero is never true.
- The small digits under a position go by its bars alone. They don't say whether the remaining pieces could finish that digit, or whether the statement would then be true.

## The owner's decisions

- A leading zero counts toward "Every answer" like any true statement, as 1 + 5 = 06 does in encore 5. So no question says how many digits a number has.
- The selected piece is always marked, and keys move no other. Every found answer can be read in full, on a phone too. "How to play" has the details.
- When the page opens on progress that it can't read, the show starts afresh, and the old text is kept under "progress.unread" in the browser's storage. The host warns of that until the first move, hint or change of round. Turning, flipping or dragging a piece is a move there, even in the tray, and so is a change to the pencil. Selecting a piece or opening the pad isn't.

These limits are accepted:

- Damaged progress isn't salvaged, however little of it is damaged.
- Progress that's damaged while the page is open gets no warning.
- Saved answers that are edited by hand aren't checked.
- Two tabs that save at the same instant can lose one change.
- If an earlier version of the page saves, every answer that was ever found is face up again.
- A start over that the browser won't save lasts only until a reload.
- The next visit opens the round that was last opened in any tab.
- The letter keys need a Latin keyboard layout.
- The encores rely on Stet's `random` giving the same numbers, as the end of this page explains.

## What's proved

The proofs are about the game's rules, and not the page around them. That a tap or a key makes the right move on the right piece, and that the result is drawn and saved, is only tested. No proof says that the page never stops with an error, or that a search ends.

**The board,** for every question and set of pieces. The claims are in site/src/rules.

- A wire's joints follow its bends, and it has a bar or a link midway along each stroke and nowhere else. No two of the display's bars are in the same place, and a gap lies midway between two digits and is never a bar.
- Turning, flipping and moving a piece keeps the distance between any two of its points. A turn is a quarter turn clockwise and a flip is from left to right, however the piece already lies.
- A new board has the question and the pieces that it was given, with none placed.
- No two pieces cover the same bar, and no piece covers one twice. The board takes a piece at a spot exactly when it lines up with the display there and is clear of the others.
- A position reads as a digit exactly when its lit bars are that digit's form.
- The board is judged correct exactly when every piece is placed, every position reads as a digit, and those digits make the statement true. Each kind of statement is checked against its arithmetic, written out in full.
- A position offers a digit exactly when all of its lit bars are in that digit's form. So a digit that could be reached by adding pieces is never ruled out.

**Answers and hints,** on a board of any size. The claims are in solver.stet and hints.stet there, and in game/rounds.stet and game/progress.stet.

- A round lists a statement as an answer exactly when some way of placing its pieces wins with it.
- The answers that are wanted for a hint are exactly those that aren't face up, or all of them once each is.
- A hint rubs out a digit exactly when there are wanted answers, but none has every pencilled digit. It looks at those that differ from the pencil in the fewest positions, and rubs out the leftmost digit that differs from at least one of them.
- Otherwise it aims for the wanted answers that do have every pencilled digit:
  - There's a hint exactly when the pieces can make one of those, and the display isn't already showing one.
  - A piece that it places was off the display and fits there. One of those answers can then be finished without moving a placed piece.
  - It takes a piece off only when none of them can be finished that way. It finds a win that moves the fewest placed pieces, and takes off one that has to move.

**The pencil,** on any board. The claims are in pencil.stet there.

- The statements that the tally counts are exactly those that fit, by the three conditions above, and each is counted once.
- If adding pieces could win with the pencilled digits, that statement is counted, so the count isn't zero.
- A pencilled digit clashes exactly when a lit bar in its position isn't in its form.

**Moves,** from any state that play can reach. The claims are in site/src/game/game.stet.

- Clear and "Find another" take every piece off. Any other move leaves each placed piece where it is, apart from the selected one. None changes the question or a piece's shape. This leaves out Undo and Redo, which are only tested.
- The board that's shown is the one that the latest move left, apart from a piece that's being dragged.
- Turn and Flip turn and flip the selected piece, and Put back returns it to the tray. A dragged piece that has a spot to land on lands there, the same way round. Stepping places a piece unless it fits nowhere that way round. A hint to place a piece places it if it fits, and a hint to take one off takes it off.
- Pencilling, blanking and a hint that rubs out a digit change just that position, and "Rub out all" leaves none filled. None of them moves, turns or selects a piece. "Find another" rubs the pencil out too, and no other move but Undo and Redo changes it.

**Progress,** from any saved record that can be read. These cover what this version records, and not what an earlier one saves over it. The claims are in site/src/game/progress.stet.

- Recording a move or a hint never takes away a star or turns an answer face down, and changes no other round's record.
- Recording a board turns an answer face up exactly when the board is correct and its statement, as written, isn't face up yet. That statement goes last in the list, and no other joins it. Nothing else that's recorded turns one face up.
- Starting a round over leaves it with no answer face up, no piece placed and nothing pencilled. It changes none of its stars, wipes out no hint that came before its first win, changes no other round's record, and adds or removes no record.
- A round gains "No hints" only by a win, and never once a hint has been recorded before its first win. That a first win with no hint does earn the star is only tested.
- A round gains "Every answer" exactly when a win is recorded and each of its answers is then face up. So it's never gained while the pieces can make a statement that isn't.
- A round's own board, once recorded, comes back with every piece where it was.
- Recording the pencil changes nothing else in any record, so it's never a hint, and recording a board or a hint leaves it alone. A pencil with an entry for each position comes back as it was, and a record that has none gives a blank one.

The compiler also checks two things about the page: it gets and follows hints in just one place, `give_hint`, and it starts a round over only after a yes.

## What's only tested

- The definitions that the proofs start from: the table of forms, where a digit's bars are, which way each heading points, and how a round's pieces are read from their letters.
- That each of the 9,999 rounds can be won, lists no answer twice, and has the same pieces and answers that it has always had. The test deals them all.
- How a statement is written, which is also how an answer is saved. The test that no two are written alike tries every true statement.
- That following hints from any position, with any pencil, ends in a win, and that Hint is unavailable on a winning display.
- The two counts of bars that the pad shows, and the wording of the tally.
- Which board and pencil Undo and Redo bring back, whether a dropped piece jumps to a spot and to which, and the order of the spots that a piece steps through.
- That the page records each hint and each win, for the round in play, and that the record lasts through a reload and is shared between tabs. After every event in a page test, the board and the pencil have to be those that are saved for that round, and a win that's lit has to be face up in the record.
- That the page lists and counts just the answers that are face up, and that progress from an earlier version opens with them all face up.
- The rest of starting over: when it's offered, what it asks, that it's for the round in play, how the pieces then lie, that the pad closes and Undo is emptied, that other tabs follow, and the total and the encores that the dialog shows.
- When the pad opens and closes, and which position it fills. After every event in a page test, an open pad has to mean no selected piece and no win.
- That the host warns of progress that can't be read, and for how long.
- That the selected piece is the one that's marked, and that each key makes its move without selecting another first. The tests see that a mark shows, but not its color.
- That a piece becomes selected only by the player's choice or a hint: which piece a tap is on, by finger and by mouse, and that coming back to the tab or closing a dialog changes nothing.
- What a screen reader is told of the selection and of a hint, and the order of the digits and signs. The tests read the page's names and states, and no real screen reader has been tried.
- The text sizes and window sizes above, and the buttons' contrast with forced colors. A page test can't change those settings, so the scripts in test/ drive Chromium themselves. They try every size in one round, and slow/text_sizes.mjs, which the gate doesn't run, tries six more. Where words wrap depends on the device's fonts.
- Everything else on the screen: that wires are drawn on the bars that they count for, the signs, small digits and stencils, dragging, touch, keys, the stars that are shown, saving and the layout at seventeen window sizes, at each of which every found answer has to be readable and the display has to keep still. At each of them the pad and "Start over" are worked by touch too, and their buttons have to be at least 24 pixels each way. The tests check which notes are played, but not how they sound.

## The code

| In site/src | What it has |
|-|-|
| rules/ | The grid, wires, digits, questions, board and pencil, and the search, hints and puzzle cutter that are built on them. rules/proofs has the lemmas about the search |
| game/ | A round in play, the list of rounds, what's saved, and what the host says. Like rules/, it has no vars or views |
| session.stet, sound.stet | The page's state, and its speaker |
| views/ | The stage, the pad, the buttons and the dialogs. Their styles are in site/styles |

It uses Stet's look, icons, dialog, popover, shortcuts, extra/undo and extra/gestures. These parts were left:

- extra/sortable puts rows in order, and a piece here goes to a place on a drawing. Its `dragging` helper is made for lists that scroll during a drag, and the stage doesn't.
- The pad isn't a dialog or a sheet, since those are modal and Hint, Undo and the pieces have to stay in reach. Nor is it a popover, which is placed by its button and could cover the display.
- widgets/tabs and widgets/list_keys handle the arrows within a control. The pad's have to work wherever the focus is, so they're shortcuts like the others.
- Toasts would cover the tray or the buttons, so the host's one line carries every message.
- Tooltips have nothing to add, since each move's button shows its name, and the help lists the keys.

An encore is made from its number, so a change to rules/cutter.stet deals new puzzles under the old numbers, and the answers that people have saved for them would no longer match. So may a new version of Stet's `random`. The fingerprints in game/rounds.tests catch that, and shouldn't be rewritten to get past it.
