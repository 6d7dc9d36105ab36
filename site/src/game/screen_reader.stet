// What a screen reader is told of the things that others can see.
import ../rules/board { Board }
import ../rules/digits { Digit }
import ../rules/grid { Point, Position, bar_at }
import ../rules/hints { Advice }
import ../rules/pencil { Pencil }
import ./game { Game }

// Such as "Piece 2: right, down. On digit 1 top, digit 1 upper right."
pub fn describe_piece(game: Game, piece: Int) -> Text {
  wire = game.board.wires[piece]
  strokes = wire.strokes.map(stroke => {
    heading = stroke.heading.posed(game.pose(piece))
    if stroke.is_link { "link {heading.name}" } else { heading.name }
  })

  "Piece {piece + 1}: {strokes.join(", ")}. {describe_place(game, piece)}."
}

fn describe_place(game: Game, piece: Int) -> Text {
  spot = game.board.spots[piece] else return "Not placed"
  bars = game.board.wires[piece].bars.map(bar => spot.apply(bar))
  "On " + bars.map(describe_bar).join(", ")
}

fn describe_bar(point: Point) -> Text {
  (position, bar) = bar_at(point)
  "digit {position + 1} {bar.name.replace("_", " ")}"
}

// A position on the display, such as "Digit 1 is 3, and could become 8, 9. Pencilled 8".
pub fn describe_digit(board: Board, pencil: Pencil, position: Position) -> Text {
  reading = describe_reading(board.digit_at(position), board.candidates(position))
  name = "Digit {position + 1} {reading}"
  pencilled = describe_pencilled(board, pencil, position) else return name
  "{name}. {pencilled}"
}

fn describe_reading(shown: Digit?, candidates: [Digit]) -> Text {
  others = candidates.filter(digit => shown != digit).map(digit => "{digit}").join(", ")
  digit = shown else return "could become {others}"
  if others.is_empty() { "is {digit}" } else { "is {digit}, and could become {others}" }
}

// A position on the pad, such as "Position 2. Blank".
pub fn describe_pad_position(board: Board, pencil: Pencil, position: Position) -> Text {
  "Position {position + 1}. {describe_pencilled(board, pencil, position) else "Blank"}"
}

fn describe_pencilled(board: Board, pencil: Pencil, position: Position) -> Text? {
  digit = try pencil.digits[position]
  if pencil.clashes(board, position) {
    "Pencilled {digit}, which clashes with the placed bars"
  } else {
    "Pencilled {digit}"
  }
}

// The piece that a hint has just moved, if there is one.
pub fn describe_hint(followed: Advice) -> Text {
  match followed {
    :place(piece, _) => "The hint placed piece {piece + 1}, which is selected."
    :take_off(piece) => "The hint took off piece {piece + 1}, which is selected."
    :rub_out(_) => ""
  }
}
