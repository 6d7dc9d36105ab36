// What the quiz's host has to say about the game.
import ../rules/board { Board }
import ../rules/digits { Digit }
import ../rules/hints { Advice }
import ../rules/solver
import ./game { Game }
import ./rounds { Round }
import ./screen_reader { describe_hint }

pub type Tone = calm | warning | cheer

// `unseen` is for a screen reader alone, and says what the others can see on the display.
pub data Remark { text: Text, tone: Tone = :calm, unseen: Text = "" }

pub const no_room = warning("It doesn’t fit anywhere this way round. Turn it or flip it.")

pub const progress_lost =
  warning("Your saved progress couldn’t be read, so the show starts afresh.")

pub fn remark(game: Game) -> Remark {
  if game.misfit() is some(misfit) {
    return warning(match misfit {
      :off_the_bars => "It doesn’t line up with the bars. Turn it, flip it or move it."
      :bar_taken => "No bar can be covered twice. Turn it, flip it or move it."
    })
  }

  board = game.board
  match board.verdict() {
    :correct(digits) => Remark { text: "{board.question.write(digits)} is correct!", tone: :cheer }
    :untrue(digits) =>
      warning("Every digit is whole, but {board.question.write(digits)} isn’t true.")
    :broken_digit => warning("Every piece is on, but {list_broken(board)} whole.")
    :unfinished => Remark { text: what_next(game) }
  }
}

fn warning(text: Str) -> Remark { Remark { text, tone: :warning } }

// Such as "digit 2 isn’t" or "digits 1, 2 and 4 aren’t".
fn list_broken(board: Board) -> Text {
  var broken = List<Text>()
  for position in 0..board.question.digit_count() {
    if board.digit_at(position) is none { broken.push("{position + 1}") }
  }

  last = broken.pop() else panic("a broken board has a broken digit")
  if broken.is_empty() {
    "digit {last} isn’t"
  } else {
    "digits {broken.join(", ")} and {last} aren’t"
  }
}

fn what_next(game: Game) -> Text {
  if game.selected is some(piece) and game.whereabouts(piece) is :in_tray {
    return "Tap it again to turn it, or drag it onto the display."
  }

  placed = game.board.placed_count()
  if placed == 0 {
    return "Turn, flip and drag every wire onto the display. The numbers are up to you."
  }

  "{(game.board.wires.size - placed).with_noun("piece", "pieces")} to go."
}

// A hint's advice, with the board that it was given for and the answers that it could aim at.
pub data GivenHint { advice: Advice, board: Board, wanted: List<List<Digit>> }

// `game` has just followed the hint.
pub fn on_hint(hint: GivenHint, round: Round, game: Game) -> Remark {
  is_won = game.board.verdict() is :correct(_)
  said = if is_won { remark(game) } else { Remark { text: explain(hint, round) } }
  Remark { ..said, unseen: describe_hint(hint.advice) }
}

fn explain(hint: GivenHint, round: Round) -> Text {
  (an_answer, no_answer) = if hint.wanted == round.answers {
    ("an answer", "No answer")
  } else {
    ("a new answer", "No new answer")
  }

  match hint.advice {
    :place(_, _) => "Try that one there. You’re on the way to {an_answer}."
    :take_off(_) if is_pencil_to_blame(hint) =>
      "{no_answer} has those digits and pieces, so I’ve taken a piece off."
    :take_off(_) => "{no_answer} has the pieces like that, so I’ve taken one off."
    :rub_out(_) => "{no_answer} has those digits, so I’ve rubbed one out."
  }
}

// If the pieces could have made a wanted answer as they lay, only the pencil ruled that out.
fn is_pencil_to_blame(hint: GivenHint) -> Bool {
  not solver.solve(hint.board, hint.wanted, limit: 1).is_empty()
}
