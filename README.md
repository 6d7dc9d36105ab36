# Bent Wire Arithmetic

This is a puzzle that you play in a browser. A quiz show's scoreboard has fallen apart into bends of glowing wire, and you turn them, flip them and fit them back until every digit is whole and the statement is true. Nobody says which numbers to make, and many sets of pieces have more than one answer.

The page is written in Stet, whose pages are experimental, and it has been tried only in Chromium.

## Running it

Run this in the project's folder:

    stet run --watch

Then open <http://127.0.0.1:8080/?round=1>. On a first visit, these keys win the round:

    1 ←   2 R R R →   3 R → →   4 →

A number selects a piece, R turns it, and an arrow steps it through the spots that it fits. The display lights up, and the host says "3 + 4 = 7 is correct!"

These commands check the page and publish it:

    stet prove          # proves the claims
    stet test           # runs the tests, some of which need Chromium
    stet test --scripts # also tries other text sizes and forced colors, in Chromium
    stet release        # writes the site to site/dist

## What's proved

The proofs are about [the game's rules](#the-rules), and not the page around them. No proof says that the page never stops with an error, or that a search ends.

**The board** is proved for every question and set of pieces, in site/src/rules.

- The five rules under [Winning](#winning) hold. Each kind of statement is checked against its arithmetic, written out in full, and a position offers exactly the digits that fit its lit bars.
- A wire's joints follow its bends, and it has a bar or a link midway along each stroke and nowhere else. No two of the display's bars are in the same place, and a gap lies midway between two digits and is never a bar.
- A turn is a quarter turn clockwise and a flip is from left to right, however the piece already lies.
- A new board has the question and the pieces that it was given, with none placed. It takes a piece at a spot exactly when the piece lines up with the display there and is clear of the others.

**Answers, hints and the pencil** are proved for any board, in site/src/rules, game/rounds.stet and game/record.stet.

- A round lists a statement as an answer exactly when some way of placing its pieces wins with it.
- The wanted answers, whether a hint rubs out a digit, and which digit, are exactly as [Hints](#hints) says. That a winning display gets no hint is only tested.
- Otherwise there's a hint exactly when the pieces can make a wanted answer that has every pencilled digit, and the display isn't already showing one.
- A piece that a hint places was off the display and fits there, and such an answer can then be finished without moving a placed piece. A hint takes a piece off only when none can be finished that way. It then finds a win that moves the fewest placed pieces, and takes off one that has to move.
- The tally counts exactly the statements that [fit](#pencilling-in-a-guess), each of them once. So if adding pieces could win with the pencilled digits, the count isn't zero.
- A pencilled digit clashes exactly when a lit bar in its position isn't in its form.

**Moves** are proved from any state that play can reach, in game/game.stet. This leaves out Undo and Redo.

- Clear and "Find another" take every piece off. Any other move leaves each placed piece where it is, apart from the selected one. None changes the question or a piece's shape.
- The board that's shown is the one that the latest move left, apart from a piece that's being dragged.
- Turn and Flip turn and flip the selected piece, and Put back returns it to the tray. A dragged piece that has a spot to land on lands there, the same way round. Stepping places a piece unless it fits nowhere that way round. A hint to place a piece places it if it fits, and a hint to take one off takes it off.
- Pencilling, blanking and a hint that rubs out a digit change just that position, and "Rub out all" leaves none filled. None of them moves, turns or selects a piece. "Find another" rubs the pencil out, and no other move changes it.

**Progress** is proved from any saved record that can be read, in game/progress.stet. This covers only what the present version records.

- Nothing that's recorded takes away a star or changes another round's record, and only starting over turns an answer face down.
- Recording a board turns an answer face up exactly when the board is correct and its statement, as written, isn't face up yet. That statement goes last in the list, and no other joins it. Nothing else turns one face up.
- A round gains "No hints" only by a win, and never once a hint has been recorded before its first win.
- A round gains "Every answer" exactly when a win is recorded and each of its answers is then face up. So it's never gained while the pieces can make a statement that isn't.
- Starting a round over leaves its record with no answer face up, no piece placed and nothing pencilled. It changes none of its stars, wipes out no hint that came before its first win, and adds or removes no record.
- A round's own board comes back with every piece where it was recorded. So does a pencil with an entry for each position, and a record that has none gives a blank one.
- Recording the pencil changes nothing else in any record, and recording a board or a hint leaves the pencil alone.

The compiler also checks that the page gets and follows hints only in `give_hint`, and that it starts a round over only after a yes.

## What's only tested

Everything else is only tested, and these are the main parts of it.

- **The definitions that the proofs start from** are the table of forms, where a digit's bars are, which way each heading points, how a round's pieces are read from their letters, and how a statement is written and so saved. The test that no two are written alike tries every true statement.
- **The deal** is tested for all 9,999 rounds. Each can be won, lists no answer twice, and has the pieces and answers that it has always had.
- **Play** is tested for what Undo and Redo bring back, whether a dropped piece jumps to a spot and to which, and the order of the spots that a piece steps through. So is the rule that following hints ends in a win, from any position and with any pencil.
- **Taps, drags and keys** are tested to make the right move on the right piece, and to select a piece only as the rules say. The tests see that a mark shows, but not its color.
- **Saving** is tested for each hint and each win, through a reload, between tabs and from an earlier version. That includes the exact text that's stored, and that a first win with no hint does earn "No hints". After every event in a page test, the board and the pencil have to be those that are saved for that round, and a win that's lit has to be face up in the record.
- **Starting over** is tested on the page, since only its change to the record is proved.
- **The pad** is tested for when it opens and closes, which position it fills, its two counts of bars and the tally's wording. After every event in a page test, an open pad has to mean no selected piece and no win.
- **What's drawn and said** is read back by the tests: the wires, signs, small digits, stencils, answers and stars, which buttons are available, and the host's lines and how long they last. They check which notes are played, but not how those sound. They read the names and states that a screen reader is given, but no real screen reader has been tried.
- **The layout** is tested at the seventeen window sizes that need no scrolling. At each, every found answer has to be readable, the display has to keep still, and the pad and "Start over" are worked by touch, with buttons of at least 24 pixels each way.
- **Larger text and forced colors** can't be set by a page test, so the scripts in test/ drive Chromium themselves. They try every size in one round, and slow/text_sizes.mjs, which the gate doesn't run, tries six more. Where words wrap depends on the device's fonts.

## Where the code is

| In site/src | What it has |
|-|-|
| rules/ | This has the grid, wires, digits, questions, board and pencil, and the search, hints and puzzle cutter that are built on them. rules/proofs has the lemmas about the search. |
| game/ | This has a round in play, the list of rounds, what's saved, what the host says and what a screen reader is told. Like rules/, it has no vars or views. |
| session.stet | This holds the round in play, and every move goes through its `play`. |
| session/ | This has the rest of the page's state: the address, saving and other tabs, the pad, hints and the host's asides. |
| views/ | This draws the stage, the pad, the buttons and the dialogs, with the styles in site/styles. pointer.stet, targets.stet and focus.stet turn the stage's events into moves. |
| sound.stet | This is the speaker. |

A file's tests are beside it. Those of a subject that spans files are at the top of site/src, such as start_over.tests, and the page tests share page_helpers.tests.

The page uses Stet's look, icons, dialog, popover, shortcuts, extra/undo and extra/gestures. These parts were left:

- extra/sortable puts rows in order, and a piece here goes to a place on a drawing. Its `dragging` helper is made for lists that scroll during a drag, and the stage doesn't.
- The pad isn't a dialog or a sheet, since those are modal and Hint, Undo and the pieces have to stay in reach. Nor is it a popover, which is placed by its button and could cover the display.
- widgets/tabs and widgets/list_keys handle the arrows within a control. The pad's have to work wherever the focus is, so they're shortcuts like the others.
- Toasts would cover the tray or the buttons, so the host's one line carries every message.
- Tooltips have nothing to add, since each move's button shows its name, and the help lists the keys.

## The rules

### Winning

1. Pieces are rigid. They turn and flip, and never bend.
2. No bar is covered twice.
3. A digit counts only when its bars exactly match one of the ten displayed forms.
4. A round is won when every piece is used, every digit is whole and the statement is true. Any true statement wins.
5. A digit that still fits the placed bars is never ruled out.

A piece that spans two digits has a dark link, which covers no bar and has to lie across a gap between digits. It may pass over a sign, or share its gap with another link.

Each digit has one form. The 6 and the 9 have tails, the 7 has no hook, and the 1 is on the right. The small digits under a position go by its bars alone. They don't say whether the remaining pieces could finish that digit, or whether the statement would then be true.

Equal numbers aren't rising, and a division by zero is never true. A number may begin with a zero, so 1 + 5 = 06 wins encore 5 and counts toward "Every answer" like any true statement. For that reason no question says how many digits a number has.

### Rounds and answers

There are fifteen rounds, from `? < ?` to `?? + ?? = ??`, and then thousands of encores that are cut to order. Each has its own address, such as `/?round=12`, and is the same puzzle for everyone.

The answers that you've found are listed under the question, and each can be read in full, on a phone too. When they don't fit there, their count becomes a button that opens the list, so the display never moves to make room. The face-down "?" of each other answer is shown only while they all fit too.

### Moving the pieces

| To | With a mouse or a finger | With keys |
|-|-|-|
| Select a piece | Tap it | Tab, or 1 to 9 |
| Place it | Drag it, or tap where it should go | ← and → step through the spots that it fits |
| Turn it | Tap it again, or press Turn | R |
| Flip it | Right-click it, or press Flip | F |
| Take it off | Drag it away, or press Put back | Backspace |

The selected piece is always marked, and it's the only one that the keys move. On a winning display its mark is a blue band, and the wires stay gold. On any piece, Enter and Space do what → does. If none is selected, they select the one that has the focus, and move nothing. On a button or a link, they're the browser's own.

A piece becomes selected only when you choose it or a hint moves it. Coming back to the tab or the window, or closing a dialog, selects nothing, lets go of nothing and leaves the host's line as it was. Leaving does give up a drag.

A tap acts on one piece at most. In a loose piece's ring it's that piece's, and in the tray it goes by the cell. Near misses have one rule, for a mouse and a finger, whatever is selected and whether or not the pad is open: a tap within three tenths of a bar of a wire's center line is on that wire, or on the nearest if there are several. Any other tap selects no piece. A finger can start a drag from farther off, as far as the browser allows.

A piece that doesn't fit lies loose where it was dropped, and counts for nothing until it's turned or moved so that it does. It goes back to the tray if another is selected.

### Pencilling in a guess

Pencil, or P, opens a pad in the tray's place, on the first position, and lets go of the selected piece. Each position takes any one digit, or is left blank. The pencil is only a note, so it never changes where a piece fits, which small digits are offered, or what wins.

| To | With a mouse or a finger | With keys |
|-|-|-|
| Choose a position | Tap it on the pad, or on the display clear of any wire | ← and →, which stop at the ends |
| Fill it and go on to the next, staying on the last | Tap a digit | 0 to 9 |
| Blank it | Press Blank | Backspace |
| Blank every one | Press "Rub out all" | |
| Close the pad | Press Done or Pencil | Escape or P |

Blank, "Rub out all" and Done stand in for Turn, Flip and Put back while the pad is open. Hint, Undo, Redo and Clear still work. Selecting a piece closes the pad, even when a hint does it, and so does a win or a change of round.

On the display, a pencilled digit is a hatched stencil. One that doesn't fit the placed bars stays, and is crossed out as clashing. On a winning display the stencils are hidden, and Pencil is unavailable.

The tally gives the bars in the pencilled digits and in all of the round's pieces, as in "9 of 12 bars pencilled", and says how many true statements fit. It never lists them. It makes no difference whether the pieces can make a statement, or whether you've found it. A statement fits exactly when it:

- is true, and has every pencilled digit in its place,
- has a digit in each position that still fits the placed bars, and
- has as many bars as all of the pieces.

Each change to the pencil is a move, and one step of Undo and Redo. It makes no sound. Opening the pad, choosing a position and writing a digit over itself aren't moves. Clear leaves the pencil alone, and "Find another" rubs it out in the same step.

### Hints

Hint places one piece, takes off one that's in the way, or rubs out a pencilled digit. It's unavailable on a winning display, where no digit is ever rubbed out. The wanted answers are those that you haven't found, or all of them once you have.

- If any wanted answer has every pencilled digit, Hint leads toward those alone. When it takes off a piece that only the pencil rules out, the host says "No answer has those digits and pieces, so I’ve taken a piece off.", since the usual line would be false.
- Otherwise it moves no piece, not even a loose one, and rubs out one digit. Of the wanted answers that differ from the pencil in the fewest positions, it takes the leftmost digit that differs from at least one. A blank never differs.

### Stars

A round has three stars, which are "Won", "No hints" and "Every answer". A star that you've earned is never taken away. "Every answer" needs all of the answers face up at once.

A round earns "No hints" exactly when its very first win comes before any hint has been taken in it. That goes by when the hint was taken, however little it helped, so one that takes a piece off or rubs a digit out counts like one that places a piece. Neither pencilling nor the tally is a hint.

Once a hint has come before the first win, no later answer earns that star. Undo, Clear, starting over, a reload and a visit to another round don't wipe the hint out. Hints after the first win cost nothing, even after starting over, and a hint never affects another round.

### Starting a round over

"Start over" is in the "Pick a round" dialog, and is for the round in play, encores too. It's unavailable while that round has no piece placed, nothing pencilled and no answer face up. A piece that's only turned, or lies loose, isn't placed. It asks once, as in "Start round 14 over?". Cancel and Escape go back to the dialog, and change nothing. On yes, the dialog closes, and:

- Every piece is in the tray, lying as it was dealt, with none selected.
- Nothing is pencilled, and the pad is closed.
- Every answer is face down.
- There's nothing to undo or redo.

It makes no sound, and it lasts through a reload. No other round changes. The show's total of stars stays, and so do the encores that the dialog lists.

An answer then counts as found only once you've made it again. The list, the count, "Find another", the host and Hint all go by that, and the list is in the new order of finding.

### Saved progress and other tabs

Progress is kept in the browser, with each round's board and pencil. Tabs that have the same round open share both. A move in one of them leaves the others with no piece selected and nothing to undo, and closes their pads only if it wins.

When a round is started over, another tab on it starts over too, in all four ways, even if its display was already empty. A move that it makes before it hears is dropped, except that a hint is followed on the fresh board.

When the page opens on progress that it can't read, the show starts afresh, and the old text is kept under "progress.unread" in the browser's storage. The host warns of that until the first move, hint or change of round. Turning, flipping or dragging a piece is a move there, even in the tray, but selecting one isn't.

Progress that an earlier version of the page saved opens with all of its stars, and with all of its answers face up until you start their round over. If it's from before the pencil, nothing is pencilled. A round in it that has had a hint, and lacks "No hints", can't earn that star.

### Screen readers

The selected piece is the one whose button is pressed, and a hint that moves a piece says which, as in "The hint placed piece 1, which is selected." A position's name gives its pencilled digit, and says if that clashes. The digits and signs come in their written order, on the display and on the pad.

### Text sizes, window sizes and colors

With the browser's text at 16, 20 or 24 pixels, and in each window below, every button can be seen whole and pressed, and no words lie over others. That goes for a fresh round, the pad, a win and the dialogs. All of the words grow with the text size, but the display is a drawing, and goes by the room that's left.

| Window, in pixels | Scrolling |
|-|-|
| 320 × 454, 320 × 568, 360 × 560, 360 × 640, 390 × 664, 412 × 780, 500 × 500, 540 × 521, 568 × 320, 640 × 400, 667 × 331, 730 × 540, 740 × 360, 768 × 1024, 844 × 340, 1110 × 700 and 1366 × 650 | None with text of 16 pixels, but for a long dialog |
| Those with larger text, and 280 × 653, 420 × 340, 480 × 320, 900 × 700 and 1024 × 650 | Up and down, where there's no room. A finger scrolls from anywhere but on or near a piece |

With forced colors, on a light theme or a dark one, the buttons take the theme's colors and have a border. Sound's icon says whether it's on.

## Accepted limits

- Damaged progress isn't salvaged, however little of it is damaged.
- Progress that's damaged while the page is open gets no warning.
- Saved answers that are edited by hand aren't checked.
- Two tabs that save at the same instant can lose one change.
- An earlier version of the page doesn't know of starting over. So if it saves, as from a tab that's still running it, every answer that was ever found is face up again. No star is lost by that.
- A start over that the browser won't save lasts only until a reload.
- The next visit opens the round that was last opened in any tab.
- The letter keys need a Latin keyboard layout.
- Larger text and smaller windows than those above aren't promised.
- An encore is made from its number, so it relies on Stet's `random` giving the same numbers. A new version of that, or a change to rules/cutter.stet, may deal new puzzles under the old numbers, and the answers that people have saved for them would no longer match. The fingerprints in game/rounds.tests catch that, and shouldn't be rewritten to get past it.
