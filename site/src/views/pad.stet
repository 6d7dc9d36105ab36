// The pad that a guess is pencilled on, with its tally. Its other buttons are among the controls.
import ../game/screen_reader { describe_pad_position }
import ../rules/digits { all_digits }
import ../rules/grid { Position }
import ../session
import ../session/pencilling

// Has the focus follow the chosen position, so that a screen reader says where the pencil is.
pub fn focus_chosen() {
  if pencilling.chosen is some(position) { Window.focus("position-{position + 1}") }
}

pub view Pad(chosen: Position) {
  live question = session.board.question
  live fit_count = session.pencil.fitting(session.board).size

  <section class="pad" aria-label="Pencil pad">
    <div class="positions" role="group" aria-label="Positions">
      for index, width in @question.widths key index {
        if index > 0 {
          <span>{@question.sign_before(index)}</span>
        }
        for position in @question.start(index)..@question.start(index) + width {
          <PositionButton position={position} is_chosen={position == chosen}/>
        }
      }
    </div>
    <p class="pad-tally" aria-live="polite" aria-atomic="true">
      <span>"{session.pencil.bar_count()} of {session.board.bar_count()} bars pencilled"</span>
      " "
      <span class.tone-warning={@fit_count == 0}>{describe_fits(@fit_count)}</span>
    </p>
    <div class="digit-keys" role="group" aria-label="Digits">
      for digit in all_digits {
        <button on.click={pencilling.write(digit)}>"{digit}"</button>
      }
    </div>
  </section>
}

table describe_fits(count: Int) -> Text {
  0    => "No true statement fits"
  1    => "1 true statement fits"
  else => "{count} true statements fit"
}

view PositionButton(position: Position, is_chosen: Bool) {
  live digit = session.pencil.digits[position]
  live clashes = session.pencil.clashes(session.board, position)

  <button
    id="position-{position + 1}"
    class.clashing={@clashes}
    aria-label={describe_pad_position(session.board, session.pencil, position)}
    aria-pressed={is_chosen}
    on.click={pencilling.choose(position)}
  >
    if @digit is some(digit) { "{digit}" }
  </button>
}
