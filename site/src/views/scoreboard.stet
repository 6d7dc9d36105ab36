// The cabinet, its empty digits, what's pencilled on each, and the digits that it could still
// become.
import ../game/screen_reader { describe_digit }
import ../game/vector { Vector }
import ../rules/board { Board }
import ../rules/digits { Bar, Digit, all_digits, form }
import ../rules/grid { Position, digit_pitch }
import ../rules/pencil { Pencil }
import ../rules/question { Question }
import ./layout { Layout, bar_length, half_bar }
import ./outlines { bars_path }

const frame_width = 36.0
const bulb_spacing = 46.0

// How far a number's window reaches past its bars.
const window_margin = 26.0

// This goes from corner to corner of a digit, on the slant, where no wire can hide it.
const cross_path = "M-14 -14L114 214M114 -14L-14 214"

// `chosen` is the pad's position, or none while it's closed.
pub view Scoreboard(board: Board, pencil: Pencil, chosen: Position?, layout: Layout) {
  live question = board.question

  <Cabinet layout={layout}/>

  // A screen reader goes by this order, so each sign comes between the numbers that it joins.
  <g transform="translate({layout.origin.x} {layout.origin.y})">
    for index, width in @question.widths key index {
      <NumberWindow question={@question} index={index}/>
      for position in @question.start(index)..@question.start(index) + width {
        <Place
          board={board}
          pencil={pencil}
          position={position}
          columns={layout.candidate_columns}
        />
      }
    }
  </g>
  if chosen is not none {
    for position in 0..@question.digit_count() {
      box = layout.chooser(position)
      <rect
        class="chooser"
        class.chosen={chosen == position}
        x={box.x}
        y={box.y}
        width={box.width}
        height={box.height}
        rx="20"
      />
    }
  }
}

view Cabinet(layout: Layout) {
  live width = layout.cabinet_width
  live height = layout.cabinet_height

  <g transform="translate({(layout.width - @width) / 2.0} 0)">
    <rect class="frame" x="2" y="2" width={@width - 4.0} height={@height - 4.0} rx="30"/>
    <rect
      class="glass"
      x={frame_width}
      y={frame_width}
      width={@width - 2.0 * frame_width}
      height={@height - 2.0 * frame_width}
      rx="10"
    />
    for index, bulb in bulbs(@width, @height) key index {
      <circle class="bulb phase-{index % 3}" cx={bulb.x} cy={bulb.y} r="6.5"/>
    }
  </g>
}

// The bulbs go clockwise round the frame, so that their light can chase.
fn bulbs(width: F64, height: F64) -> List<Vector> {
  near = frame_width / 2.0 + 2.0
  corners = [
    Vector { x: near, y: near },
    Vector { x: width - near, y: near },
    Vector { x: width - near, y: height - near },
    Vector { x: near, y: height - near },
  ]

  var found = List<Vector>()
  for side, from in corners {
    to = corners[(side + 1) % 4]
    count = (from.distance_to(to) / bulb_spacing).to_int_clamped(1, 100)
    for step in 0..count {
      found.push(from.plus(to.minus(from).times(F64(step) / F64(count))))
    }
  }

  found
}

fn left_of(position: Int) -> F64 { F64(position * digit_pitch) * half_bar }

// The digits of one number share a window, and a sign stands before each window but the first.
view NumberWindow(question: Question, index: Int) {
  live left = left_of(question.start(index))

  <rect
    class="window"
    x={@left - window_margin}
    y={-window_margin}
    width={F64(2 * question.widths[index] - 1) * bar_length + 2.0 * window_margin}
    height={2.0 * bar_length + 2.0 * window_margin}
    rx="16"
  />
  if index > 0 {
    <text class="sign" x={@left - half_bar} y={bar_length}>{question.sign_before(index)}</text>
  }
}

view Place(board: Board, pencil: Pencil, position: Position, columns: Int) {
  live shown = board.digit_at(position)
  live candidates = board.candidates(position)
  live pencilled = pencil.digits[position]
  live clashes = pencil.clashes(board, position)

  <g
    class="place"
    class.whole={@shown is not none}
    class.broken={@shown is none and board.placed_count() == board.wires.size}
    role="img"
    aria-label={describe_digit(board, pencil, position)}
    transform="translate({left_of(position)} 0)"
  >
    <path class="sockets" d={bars_path(Bar.all, bar_length)}/>
    if @pencilled is some(digit) { <Stencil digit={digit} clashes={@clashes}/> }
    for digit in all_digits {
      <Candidate
        digit={digit}
        columns={columns}
        is_possible={@candidates.has(digit)}
        is_shown={@shown == digit}
      />
    }
  </g>
}

view Stencil(digit: Digit, clashes: Bool) {
  <path class="stencil" class.clashing={clashes} d={bars_path(form(digit), bar_length)}/>
  if clashes { <path class="cross" d={cross_path}/> }
}

view Candidate(digit: Digit, columns: Int, is_possible: Bool, is_shown: Bool) {
  live pitch = if columns == 5 { 32.0 } else { 41.0 }
  live size = @pitch * 0.52

  // A 1 has only its right-hand bars, so it's moved over to look centered.
  live nudge = if digit == 1 { -@size / 2.0 } else { 0.0 }
  live in_row = min(columns, all_digits.size - digit / columns * columns)
  live x = half_bar + (F64(digit % columns) - F64(@in_row - 1) / 2.0) * @pitch - @size / 2.0
  live y = 2.0 * bar_length + 52.0 + F64(digit / columns) * @pitch * 1.52

  <g
    class="candidate"
    class.possible={is_possible}
    class.shown={is_shown}
    data-digit={digit}
    transform="translate({@x} {@y})"
  >
    <rect x={-0.4 * @size} y={-0.35 * @size} width={1.8 * @size} height={2.7 * @size} rx="5"/>
    <path
      d={bars_path(form(digit), @size)}
      stroke-width={@size * 0.24}
      transform="translate({@nudge} 0)"
    />
  </g>
}
