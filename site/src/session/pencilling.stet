// Whether the pad is open, and which position it fills. views/pad.stet draws it.
import ../rules/digits { Digit }
import ../rules/grid { Position }
import ../session { play }

// The position that the pad will fill next, or none while the pad is closed.
pub var chosen: Position? = none
pub live is_pad_open = @chosen is not none

// The pad has the keys to itself, and nothing is pencilled on a winning display.
tested claim if @chosen is some(position) {
  position < session.board.question.digit_count()
    and session.game.selected is none
    and not session.is_won
}

pub fn open_pad() {
  play(game => game.select(none))

  // Letting go gives up a drag, which can put a win back.
  if not session.is_won { @chosen = 0 }
}

pub fn close_pad() { @chosen = none }

// The pad gives way to a selected piece, or to a win.
pub fn give_way() {
  if session.game.selected is not none or session.is_won { close_pad() }
}

// A position that's past either end leaves the choice where it was.
pub fn choose(position: Int) {
  if @is_pad_open and 0 <= position < session.board.question.digit_count() { @chosen = position }
}

pub fn choose_neighbor(is_forward: Bool) {
  if @chosen is some(position) {
    choose(position + if is_forward { 1 } else { -1 })
  }
}

// A digit goes on to the next position, and a blank stays.
pub fn write(digit: Digit?) {
  position = @chosen else return
  play(game => game.write(position, digit))
  if digit is not none { choose_neighbor(true) }
}
