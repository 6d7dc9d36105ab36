// What the quiz's host has to say about the game.
import ../rules/board { Board }
import ../rules/digits { Digit }
import ../rules/grid { Point, bar_at }
import ../rules/hints { Advice }
import ./game { Game }

pub type Tone = calm | warning | cheer

// `unseen` is for a screen reader alone, and says what the others can see on the display.
pub data Remark { text: Text, tone: Tone = :calm, unseen: Text = "" }

pub const no_room = warning("It doesn’t fit anywhere this way round. Turn it or flip it.")

pub const progress_lost =
  warning("Your saved progress couldn’t be read, so the show starts afresh.")

// `is_after_new` says that answers which have been found were left out of account. `was_on_course`
// says that the pieces could have made a wanted answer as they lay, so only the pencil ruled it
// out.
pub fn on_hint(advice: Advice, is_after_new: Bool, was_on_course: Bool) -> Remark {
  (an_answer, no_answer) = if is_after_new {
    ("a new answer", "No new answer")
  } else {
    ("an answer", "No answer")
  }

  match advice {
    :place(_, _) => Remark { text: "Try that one there. You’re on the way to {an_answer}." }
    :take_off(_) if was_on_course => Remark {
      text: "{no_answer} has those digits and pieces, so I’ve taken a piece off.",
    }
    :take_off(_) => Remark { text: "{no_answer} has the pieces like that, so I’ve taken one off." }
    :rub_out(_) => Remark { text: "{no_answer} has those digits, so I’ve rubbed one out." }
  }
}

pub fn remark(game: Game) -> Remark {
  if game.misfit() is some(misfit) {
    return warning(match misfit {
      :off_the_bars => "It doesn’t line up with the bars. Turn it, flip it or move it."
      :bar_taken => "No bar can be covered twice. Turn it, flip it or move it."
    })
  }

  board = game.board
  match board.verdict() {
    :correct(digits) => Remark { text: "{board.question.write(digits)} is correct!", tone: :cheer }
    :untrue(digits) =>
      warning("Every digit is whole, but {board.question.write(digits)} isn’t true.")
    :broken_digit => warning("Every piece is on, but {list_broken(board)} whole.")
    :unfinished => Remark { text: advice(game) }
  }
}

fn warning(text: Str) -> Remark { Remark { text, tone: :warning } }

// Such as "digit 2 isn’t" or "digits 1, 2 and 4 aren’t".
fn list_broken(board: Board) -> Text {
  var broken = List<Text>()
  for position in 0..board.question.digit_count() {
    if board.digit_at(position) is none { broken.push("{position + 1}") }
  }

  last = broken.pop() else panic("a broken board has a broken digit")
  if broken.is_empty() {
    "digit {last} isn’t"
  } else {
    "digits {broken.join(", ")} and {last} aren’t"
  }
}

fn advice(game: Game) -> Text {
  if game.selected is some(piece) and game.whereabouts(piece) is :in_tray {
    return "Tap it again to turn it, or drag it onto the display."
  }

  placed = game.board.placed_count()
  if placed == 0 {
    return "Turn, flip and drag every wire onto the display. The numbers are up to you."
  }

  "{(game.board.wires.size - placed).with_noun("piece", "pieces")} to go."
}

// A piece's name for a screen reader, such as "Piece 2: right, down. On digit 1 top, digit 1 upper
// right."
pub fn describe_piece(game: Game, piece: Int) -> Text {
  wire = game.board.wires[piece]
  strokes = wire.strokes.map(stroke => {
    heading = stroke.heading.posed(game.pose(piece))
    if stroke.is_link { "link {heading.name}" } else { heading.name }
  })

  "Piece {piece + 1}: {strokes.join(", ")}. {describe_place(game, piece)}."
}

fn describe_place(game: Game, piece: Int) -> Text {
  spot = game.board.spots[piece] else return "Not placed"
  bars = game.board.wires[piece].bars.map(bar => spot.apply(bar))
  "On " + bars.map(describe_bar).join(", ")
}

fn describe_bar(point: Point) -> Text {
  (position, bar) = bar_at(point)
  "digit {position + 1} {bar.name.replace("_", " ")}"
}

// What a screen reader is told of the piece that a hint has just moved, if there is one.
pub fn describe_hint(game: Game, followed: Advice) -> Text {
  piece = game.selected else return ""
  match followed {
    :place(_, _) => "The hint placed piece {piece + 1}, which is selected."
    :take_off(_) => "The hint took off piece {piece + 1}, which is selected."
    :rub_out(_) => ""
  }
}

// What a screen reader is told of a pencilled digit.
pub fn describe_pencilled(digit: Digit, clashes: Bool) -> Text {
  if clashes {
    "Pencilled {digit}, which clashes with the placed bars"
  } else {
    "Pencilled {digit}"
  }
}

pub table describe_fits(count: Int) -> Text {
  0    => "No true statement fits"
  1    => "1 true statement fits"
  else => "{count} true statements fit"
}
