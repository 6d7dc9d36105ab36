// What a mouse or a finger does on the stage. A press is a tap unless it moves, and then it's a
// drag.
import extra/gestures
import ../game/vector { Vector }
import ../session { play }
import ../session/pencilling
import ./layout { Layout }
import ./targets { Tap, position_at, tapped_piece }

// How far above a finger a piece is carried, in half bars.
const finger_rise = 2.2

// A drag takes the piece that the browser handed the press to, which lets a finger start from
// farther off. A tap takes the one that it fell on.
data Press { place: Vector, piece_to_drag: Int?, piece_to_tap: Int? }

var pointers = gestures.Pointers()

// The press that's down, until it turns out to be a drag.
var press: Press? = none

// The piece that the browser sent a press to, while that event bubbles up to the stage.
var sent_to: Int? = none

pub fn is_pressing() -> Bool { @press is not none }

// A finger on a piece drags it, and anywhere else it may scroll the page.
pub fn is_holding_piece() -> Bool { @press?.piece_to_drag is not none }

// A piece hears a press just before the stage does, which calls `begin_press`.
pub fn hear_press_on(piece: Int) { @sent_to = piece }

// Only the latest pointer is followed, so a second finger interrupts the first.
pub fn begin_press(event: PointerEvent, layout: Layout) {
  place = on_grid(event, layout)
  tap = Tap {
    point: layout.to_stage(place),
    sent_to: @sent_to.take(),
    is_by_mouse: not (event.touch or event.pen),
  }

  interrupt()
  piece_to_tap = tapped_piece(session.game, layout, tap, pencilling.is_pad_open)
  if event.button == 0 {
    @pointers.press(event)
    @press = Press { place, piece_to_drag: tap.sent_to, piece_to_tap }
  } else if event.button == 2 and piece_to_tap is not none {
    play(game => {
      game.select(piece_to_tap)
      game.flip()
    })
  }
}

pub fn follow(event: PointerEvent, layout: Layout) {
  if @pointers.move(event) is none { return }
  if @press.take() is some(start) and start.piece_to_drag is some(piece) {
    play(
      game => game.pick_up(piece, start.place, rise: if event.touch { finger_rise } else { 0.0 })
    )
  }

  place = on_grid(event, layout)
  play(game => game.drag_to(place))
}

pub fn end_press(event: PointerEvent, layout: Layout) {
  is_tap = @pointers.lift(event)
  if @pointers.count() > 0 { return }
  match @press.take() {
    some(Press { piece_to_tap: some(piece), .. }) if is_tap => {
      play(game => game.tap_piece(piece))

      // A touch that's kept from scrolling doesn't move the focus by itself.
      if event.touch { Window.focus("piece-{piece + 1}") }
    }
    some(tap) if is_tap => tap_stage(tap.place, layout)
    else => play(game => game.drop())
  }
}

fn tap_stage(place: Vector, layout: Layout) {
  play(game => game.tap_stage(place))
  if position_at(session.game, layout, layout.to_stage(place)) is some(position) {
    pencilling.choose(position)
  }
}

fn on_grid(event: PointerEvent, layout: Layout) -> Vector {
  layout.to_grid(Vector { x: event.x, y: event.y }.times(layout.width / event.width))
}

pub fn interrupt() {
  @pointers = gestures.Pointers()
  @press = none
  if session.game.is_dragging() { play(game => game.cancel_drag()) }
}

// A button that's let go in another window may never be reported.
task let_go_on_leaving {
  loop {
    await Window.wait_for(["blur"])
    interrupt()
  }
}

// Back can change the round while a button is down, and the pressed piece goes with it.
task let_go_between_rounds {
  restart on session.round.number

  interrupt()
}
