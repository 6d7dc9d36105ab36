// The drawing that the game is played on, and what the pointer does there.
import extra/gestures
import ../game/screen_reader { describe_piece }
import ../game/vector { Vector }
import ../rules/pencil { Pencil }
import ../session { play }
import ../session/pencilling
import ./answers { Applause }
import ./layout { Layout, ring_radius }
import ./pad { Pad }
import ./piece { Ghost, Piece }
import ./scoreboard { Scoreboard }
import ./sparks { Sparks }
import ./targets { pieces_at, position_at }
import ./tube { Haze }

// How far above a finger a piece is carried, in half bars.
const finger_rise = 2.2

// A press that hasn't yet turned out to be a drag. A drag takes the piece that the browser says was
// pressed, and a tap the one that it fell on.
data Press { grabbed: Int?, tapped: Int?, place: Vector }

var is_upright = window_is_upright()
var pointers = gestures.Pointers()
var press: Press? = none

// A piece sets this as a press bubbles up from it to the stage.
var pressed_piece: Int? = none

// The piece that the browser may give the focus to unasked. It gives it back to the one that last
// had it, when the window returns or a dialog closes. It also gives it to the one that gets a
// mousedown, which after a finger's tap can be any that's near.
var expected_focus: Int? = none

live layout = Layout(session.board, @is_upright)

// A winning display hides the pencil, from a screen reader too.
live stencilled = if session.is_won { Pencil.blank(session.board.question) } else { session.pencil }

fn window_is_upright() -> Bool {
  (width, height) = Window.size()
  width < height
}

task follow_window {
  loop {
    await Window.wait_for(["resize"])
    @is_upright = window_is_upright()
  }
}

// A button that's let go in another window may never be reported.
task let_go_on_leaving {
  loop {
    await Window.wait_for(["blur"])
    interrupt()
  }
}

// Back can change the round while a button is down, and the pressed piece goes with it.
task let_go_between_rounds {
  restart on session.round.number

  interrupt()
}

fn on_grid(event: PointerEvent) -> Vector {
  @layout.to_grid(Vector { x: event.x, y: event.y }.times(@layout.width / event.width))
}

// Only the latest pointer is followed, so a second finger interrupts the first.
fn begin_press(event: PointerEvent) {
  grabbed = @pressed_piece.take()
  interrupt()
  tapped = tapped_piece(event, grabbed)
  if event.button == 0 {
    @pointers.press(event)
    @press = Press { grabbed, tapped, place: on_grid(event) }
  } else if event.button == 2 and tapped is not none {
    play(game => {
      game.select(tapped)
      game.flip()
    })
  }
}

fn tapped_piece(event: PointerEvent, grabbed: Int?) -> Int? {
  near = pieces_at(session.game, @layout, @layout.to_stage(on_grid(event)))

  // A screen reader presses a piece as a mouse would, but in the middle of its box, off its wire.
  if not (event.touch or event.pen) and grabbed is some(piece) and not near.has(piece) {
    return piece
  }

  // The pad hides the tray.
  near.first_where(piece => not pencilling.is_pad_open or session.board.spots[piece] is not none)
}

// A finger on a piece drags it, and anywhere else it may scroll the page.
fn is_holding_piece() -> Bool { @press?.grabbed is not none }

fn follow_pointer(event: PointerEvent) {
  if @pointers.move(event) is none { return }
  if @press.take() is some(start) and start.grabbed is some(piece) {
    play(
      game => game.pick_up(piece, start.place, rise: if event.touch { finger_rise } else { 0.0 })
    )
  }

  place = on_grid(event)
  play(game => game.drag_to(place))
}

fn end_press(event: PointerEvent) {
  is_tap = @pointers.lift(event)
  if @pointers.count() > 0 { return }
  match @press.take() {
    some(Press { tapped: some(piece), .. }) if is_tap => {
      play(game => game.tap_piece(piece))

      // A touch that's kept from scrolling doesn't move the focus by itself.
      if event.touch { Window.focus("piece-{piece + 1}") }
    }
    some(tap) if is_tap => tap_stage(tap.place)
    else => play(game => game.drop())
  }
}

fn tap_stage(place: Vector) {
  play(game => game.tap_stage(place))
  if position_at(session.game, @layout, @layout.to_stage(place)) is some(position) {
    pencilling.choose(position)
  }
}

fn interrupt() {
  @pointers = gestures.Pointers()
  @press = none
  if session.game.is_dragging() { play(game => game.cancel_drag()) }
}

// The focus selects a piece only when the player has moved it there, as with Tab. During a press,
// selecting is up to the tap or the drag.
fn take_focus(piece: Int) {
  if @expected_focus != piece and @press is none { play(game => game.select(piece)) }
  @expected_focus = piece
}

// Wherever the focus goes next is the player's choice, even if it's where it last was.
pub fn hear_tab_key() { @expected_focus = none }

pub view Stage() {
  <div
    class="stage-area"
    style.--aspect={@layout.width / @layout.height()}
    style.--cabinet={@layout.cabinet_height / @layout.height()}
  >
    <div class="stage">
      <svg
        id="stage"
        class.won={session.is_won}
        class.dragging={session.game.is_dragging()}
        class.pencilling={pencilling.is_pad_open}
        viewBox="0 0 {@layout.width} {@layout.height()}"
        role="group"
        aria-label="The display and its pieces"
        on.pointerdown={begin_press(event)}
        on.touchstart={if is_holding_piece() { event.prevent_default() }}
        on.pointermove={follow_pointer(event)}
        on.pointerup={end_press(event)}
        on.pointercancel={interrupt()}
        on.contextmenu={event.prevent_default()}
      >
        <Haze/>
        <Scoreboard
          board={session.board}
          pencil={@stencilled}
          chosen={pencilling.chosen}
          layout={@layout}
        />
        <Tray/>
        <Pieces key={session.round.number}/>
        if session.is_won { <Sparks layout={@layout}/> }
      </svg>
      if session.is_won {
        <div class="over-tray" style.top="{100.0 * @layout.tray_top() / @layout.height()}%">
          <Applause/>
        </div>
      }
      if pencilling.chosen is some(position) {
        <div class="under-display" style.top="{100.0 * @layout.cabinet_height / @layout.height()}%">
          <Pad chosen={position}/>
        </div>
      }
    </div>
  </div>
}

// The whole of a cell stands for the piece that's in it, which is kinder to fingers.
view Tray() {
  for piece in 0..session.board.wires.size {
    cell = @layout.cell(piece)
    is_filled = session.game.whereabouts(piece) is :in_tray
    <rect
      class="cell tint-{piece}"
      class.filled={is_filled}
      class.selected={is_filled and session.game.selected == piece}
      x={cell.x}
      y={cell.y}
      width={cell.width}
      height={cell.height}
      rx="20"
      on.pointerdown={if is_filled { @pressed_piece = piece }}
    />
  }
}

view Pieces() {
  live landing = if session.game.is_dragging() { session.game.landing() } else { none }

  if session.game.selected is some(piece) and @landing is some(spot) {
    <Ghost index={piece} wire={session.board.wires[piece]} spot={spot} layout={@layout}/>
  }
  for piece, wire in session.board.wires key piece {
    <Piece
      index={piece}
      wire={wire}
      pose={session.game.pose(piece)}
      whereabouts={session.game.whereabouts(piece)}
      is_selected={session.game.selected == piece}
      layout={@layout}
      role="button"
      tabindex="0"
      aria-label={describe_piece(session.game, piece)}
      aria-pressed={session.game.selected == piece}
      on.pointerdown={@pressed_piece = piece}
      on.mousedown={@expected_focus = piece}
      on.focus={take_focus(piece)}
      on.keydown.enter={session.step_or_select(piece)}
      on.keydown.space.prevent={session.step_or_select(piece)}
    />
  }

  // A loose piece may lie under another, so it gets a handle that's above them all.
  if session.game.selected is some(piece) and session.game.whereabouts(piece) is :loose(place) {
    middle = @layout.to_stage(place)
    <circle
      class="handle tint-{piece}"
      cx={middle.x}
      cy={middle.y}
      r={ring_radius}
      on.pointerdown={@pressed_piece = piece}
    />
  }
}
