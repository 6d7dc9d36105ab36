import ./rules/board { Board }
import ./rules/wire { Wire }
import ./views/layout { Layout }
import ./views/scoreboard { Scoreboard }
import ./views/tube { Haze, Tube }

var board = Board(:small_sum, ["UUrRDD", "DRU", "RD", "DR"].filter_map(word => Wire.parse(word)))

view Page() {
  live layout = Layout(@board, false)

  <main class="studio dark">
    <h2 class="demand">{@board.question.demand}</h2>
    <div class="stage-area">
      <div class="stage" style.--aspect={@layout.width / @layout.height()}>
        <svg viewBox="0 0 {@layout.width} {@layout.height()}">
          <Haze/>
          <Scoreboard board={@board} layout={@layout}/>
          for piece, wire in @board.wires key piece {
            home = @layout.home(piece)
            <g
              class="piece tint-{piece}"
              transform="translate({home.x} {home.y}) scale({@layout.tray_scale})"
            >
              <Tube wire={wire}/>
            </g>
          }
        </svg>
      </div>
    </div>
  </main>
}
