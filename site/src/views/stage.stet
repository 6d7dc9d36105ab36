// The drawing that the game is played on. It passes its events on to pointer.stet and focus.stet.
import ../game/screen_reader { describe_piece }
import ../rules/pencil { Pencil }
import ../session
import ../session/pencilling
import ./answers { Applause }
import ./focus
import ./layout { Layout, ring_radius }
import ./pad { Pad }
import ./piece { Ghost, Piece }
import ./pointer
import ./scoreboard { Scoreboard }
import ./sparks { Sparks }
import ./tube { Haze }

var is_upright = window_is_upright()
live layout = Layout(session.board, @is_upright)

// A winning display hides the pencil, from a screen reader too.
live stencilled = if session.is_won { Pencil.blank(session.board.question) } else { session.pencil }

fn window_is_upright() -> Bool {
  (width, height) = Window.size()
  width < height
}

task follow_window {
  loop {
    await Window.wait_for(["resize"])
    @is_upright = window_is_upright()
  }
}

pub view Stage() {
  <div
    class="stage-area"
    style.--aspect={@layout.width / @layout.height()}
    style.--cabinet={@layout.cabinet_height / @layout.height()}
  >
    <div class="stage">
      <svg
        id="stage"
        class.won={session.is_won}
        class.dragging={session.game.is_dragging()}
        class.pencilling={pencilling.is_pad_open}
        viewBox="0 0 {@layout.width} {@layout.height()}"
        role="group"
        aria-label="The display and its pieces"
        on.pointerdown={pointer.begin_press(event, @layout)}
        on.touchstart={if pointer.is_holding_piece() { event.prevent_default() }}
        on.pointermove={pointer.follow(event, @layout)}
        on.pointerup={pointer.end_press(event, @layout)}
        on.pointercancel={pointer.interrupt()}
        on.contextmenu={event.prevent_default()}
      >
        <Haze/>
        <Scoreboard
          board={session.board}
          pencil={@stencilled}
          chosen={pencilling.chosen}
          layout={@layout}
        />
        <Tray/>
        <Pieces key={session.round.number}/>
        if session.is_won { <Sparks layout={@layout}/> }
      </svg>
      if session.is_won {
        <div class="over-tray" style.top="{100.0 * @layout.tray_top() / @layout.height()}%">
          <Applause/>
        </div>
      }
      if pencilling.chosen is some(position) {
        <div class="under-display" style.top="{100.0 * @layout.cabinet_height / @layout.height()}%">
          <Pad chosen={position}/>
        </div>
      }
    </div>
  </div>
}

// The whole of a cell stands for the piece that's in it, which is kinder to fingers.
view Tray() {
  for piece in 0..session.board.wires.size {
    cell = @layout.cell(piece)
    is_filled = session.game.whereabouts(piece) is :in_tray
    <rect
      class="cell tint-{piece}"
      class.filled={is_filled}
      class.selected={is_filled and session.game.selected == piece}
      x={cell.x}
      y={cell.y}
      width={cell.width}
      height={cell.height}
      rx="20"
      on.pointerdown={if is_filled { pointer.hear_press_on(piece) }}
    />
  }
}

view Pieces() {
  live landing = if session.game.is_dragging() { session.game.landing() } else { none }

  if session.game.selected is some(piece) and @landing is some(spot) {
    <Ghost index={piece} wire={session.board.wires[piece]} spot={spot} layout={@layout}/>
  }
  for piece, wire in session.board.wires key piece {
    <Piece
      index={piece}
      wire={wire}
      pose={session.game.pose(piece)}
      whereabouts={session.game.whereabouts(piece)}
      is_selected={session.game.selected == piece}
      layout={@layout}
      role="button"
      tabindex="0"
      aria-label={describe_piece(session.game, piece)}
      aria-pressed={session.game.selected == piece}
      on.pointerdown={pointer.hear_press_on(piece)}
      on.mousedown={focus.hear(:mouse_down_on(piece))}
      on.focus={focus.hear(:came_to(piece))}
      on.keydown.enter={session.step_or_select(piece)}
      on.keydown.space.prevent={session.step_or_select(piece)}
    />
  }

  // A loose piece may lie under another, so it gets a handle that's above them all.
  if session.game.selected is some(piece) and session.game.whereabouts(piece) is :loose(place) {
    middle = @layout.to_stage(place)
    <circle
      class="handle tint-{piece}"
      cx={middle.x}
      cy={middle.y}
      r={ring_radius}
      on.pointerdown={pointer.hear_press_on(piece)}
    />
  }
}
