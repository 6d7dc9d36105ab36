// A dialog that explains the game.
import widgets/shortcuts
import ../game/record { Star }
import ../rules/digits { Bar, all_digits, form }
import ../rules/wire { Wire }
import ./controls { all_shortcuts }
import ./outlines { bars_path }
import ./panel { Panel }
import ./tube { Tube }

const spanning_wire = Wire.parse("RUrRD") else panic("it's a wire")

pub view Help(on.close) {
  <Panel title="How to play" on.close={on.close()}>
    <div class="help">
      <p>
        "The scoreboard’s digits have fallen apart. Fit the wires back on until every digit is whole "
        "and the statement is true. Nobody says which numbers to make, and any true statement wins, "
        "even one like 3 + 4 = 07."
      </p>
      <div class="with-figure">
        <ul>
          <li>"Use every piece, and cover no bar twice."</li>
          <li>"Pieces turn and flip, but they never bend."</li>
          <li>"A thin, dark link covers no bar. It has to bridge the gap between two digits."</li>
          <li>"Under each position are the digits that it could still become."</li>
        </ul>
        <SpanningPiece/>
      </div>
      <h3>"Only these forms count"</h3>
      <Forms/>
      <h3>"Moving a piece"</h3>
      <p>
        "Drag it, or tap it and then tap where it should go. Once it’s selected, each tap turns it. "
        "A right-click flips it. On a keyboard, select it with Tab or the keys 1 to 9."
      </p>
      <shortcuts.Sheet commands={all_shortcuts.filter(it => not it.id.is_for_pad())}/>
      <Pencilling/>
      <h3>"Three stars a round"</h3>
      <ul>
        for star in Star.all { <li><strong>"{star.label}."</strong> " {star.meaning}"</li> }
      </ul>
      <p>
        "“No hints” goes by when a hint was taken, however little it helped, even if it only took a "
        "piece off or rubbed a digit out. After a hint before the round’s first win, no answer earns "
        "that star, and Undo, Clear or a reload won’t change that. Hints after the first win cost "
        "nothing."
      </p>
      <h3>"Starting a round over"</h3>
      <p>
        "To try a round afresh, press its name at the top, and then “Start over”. Its pieces go back "
        "to the tray, its pencil is rubbed out, and each answer is face down until you make it again. "
        "That can’t be undone. You keep your stars, but get no second chance at “No hints”, and "
        "“Every answer” needs them all face up at once."
      </p>
    </div>
  </Panel>
}

view Pencilling() {
  <h3>"Pencilling in a guess"</h3>
  <p>
    "Pencil opens a pad. Choose a position, and tap or type a digit for it. The digit shows as a "
    "stencil, which is crossed out if it doesn’t fit the placed bars. It’s only a note, and never "
    "changes where a piece fits or what wins. Undo takes it back, Clear leaves it, and “Find "
    "another” rubs it out."
  </p>
  <ul>
    <li>
      <strong>"The tally"</strong>
      " counts the true statements that have your digits, fit the placed bars and have as many bars "
      "as all of the pieces. The pieces may not be able to make them. Neither pencilling nor the "
      "tally is a hint."
    </li>
    <li>
      <strong>"Hints follow the pencil,"</strong>
      " toward an answer that has your digits and that you haven’t found, or any once you’ve found "
      "them all. If there’s none, Hint rubs out one digit, and that counts as a hint."
    </li>
  </ul>
  <shortcuts.Sheet class="pad-keys" commands={all_shortcuts.filter(it => it.id.is_for_pad())}/>
}

view SpanningPiece() {
  <svg
    class="figure"
    viewBox="-30 -30 360 260"
    role="img"
    aria-label="A piece that spans two digits"
  >
    for left in [0, 200] {
      <path class="sockets" d={bars_path(Bar.all, 100.0)} transform="translate({left} 0)"/>
    }
    <g class="tint-0" transform="translate(150 50)"><Tube wire={spanning_wire}/></g>
  </svg>
}

view Forms() {
  <svg
    class="figure forms"
    viewBox="-25 -14 600 88"
    role="img"
    aria-label="The digits 0 to 9, in bars"
  >
    for digit in all_digits {
      <g transform="translate({digit * 58} 0)">
        <path class="unlit" d={bars_path(Bar.all, 30.0)}/>
        <path class="lit" d={bars_path(form(digit), 30.0)}/>
      </g>
    }
  </svg>
}
