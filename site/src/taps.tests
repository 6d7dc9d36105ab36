import json
import random
import test_tabs { BrowserTab, css }
import ./game/progress { Progress }
import ./game/rounds { Round }
import ./page_helpers {
  Silence, chosen, click_here, marked, open_by_finger, piece, pieces, placed, press_keys,
}
import ./rules/board { Board }
import ./sound { Speaker }

with test_tabs, Speaker = Silence {}

data Pixel { x: F64, y: F64 }

fn tap_at(tab: BrowserTab, pixel: Pixel) {
  tab.finger_down(css(".studio"), pixel.x, pixel.y)
  tab.finger_up()
}

fn middle(tab: BrowserTab, selector: Str) -> Pixel {
  box = tab.bounding_box(css(selector))
  Pixel { x: box.x + box.width / 2.0, y: box.y + box.height / 2.0 }
}

// `x` and `y` are in bars from the middle of a digit, which is counted from 1.
fn on_digit(tab: BrowserTab, number: Int, x: F64, y: F64) -> Pixel {
  center = middle(tab, ".place:nth-of-type({number}) .sockets")
  bar = (
    middle(tab, ".place:nth-of-type(2) .sockets").x
      - middle(tab, ".place:nth-of-type(1) .sockets").x
  ) / 2.0
  Pixel { x: center.x + x * bar, y: center.y + y * bar }
}

test "the tap that turns a loose piece into place leaves it selected" {
  set_time_limit(120s)
  (width, height) = each((320, 568), (390, 664), (768, 1024))
  tab = open_by_finger("/?round=8", window: (width, height), is_still: true)
  for label in "Hint Hint Turn Turn Turn".words() { tab.tap(label) }
  expect placed(tab) == [2]
  tap_at(tab, middle(tab, ".handle"))
  expect placed(tab) == [2, 4] and marked(tab) == [4] and tab.is_focused(piece(4))
  tab.tap("Put back")
  expect placed(tab) == [2]
}

test "a tap on an empty bar places the selected piece, and one on a wire selects that" {
  set_time_limit(120s)
  (x, y, on_display, selected) = each((-0.5, 0.5, "4567", 7), (0.0, 0.0, "456", 6))
  tab = open_by_finger("/?round=14", window: (390, 664), is_still: true)
  for label in ["Hint", "Hint", "Hint", "Hint", "Put back"] { tab.tap(label) }
  tap_at(tab, on_digit(tab, 4, x, y))
  expect placed(tab).map(it => "{it}").join("") == on_display and marked(tab) == [selected]
}

test "with the pad open, a tap beside a wire chooses the position, and one on it selects it" {
  set_time_limit(120s)
  tab = open_by_finger("/?round=1", window: (390, 664), is_still: true)
  for label in ["Hint", "Pencil"] { tab.tap(label) }
  for number in [1, 2] {
    tap_at(tab, on_digit(tab, number, 0.0, 0.0))
    expect chosen(tab) == number and marked(tab) == []
  }

  tap_at(tab, on_digit(tab, 2, 0.0, -1.0))
  expect chosen(tab) is none and marked(tab) == [1]
}

test "a loose piece's wire is its own outside its ring too" {
  tab = open_by_finger("/?round=1", window: (390, 664), is_still: true)
  for label in ["Hint", "Turn"] { tab.tap(label) }
  (box, before) = (tab.bounding_box(css("#piece-1 .gas")), tab.name_of(piece(1)))

  // Its top stroke runs across, a whole bar from its middle.
  tap_at(tab, Pixel { x: box.x + box.width / 2.0, y: box.y + 6.0 })
  expect marked(tab) == [1] and tab.name_of(piece(1)) != before
}

test "a screen reader's press is on the piece that it names, wherever it's said to fall" {
  tab = open_by_finger("/?round=1", window: (390, 664), is_still: true)
  press_keys(tab, "h h escape")
  for event in ["pointerdown", "pointerup"] { tab.fire_event(piece(1), event) }
  expect marked(tab) == [1]
}

// How many bars a point is from each piece's strokes, if it's placed. The point is in bars from the
// middle of the first digit, and each stroke is taken to stop `short` of its joints.
fn distances(board: Board, x: F64, y: F64, short: F64) -> List<F64> {
  List.filled_by(board.wires.size, index => {
    spot = board.spots[index] else return 99.0
    joints = board.wires[index].joints.map(joint => spot.apply(joint))
    var least = 99.0
    for end in 1..joints.size {
      (from, to) = (joints[end - 1], joints[end])
      across = (F64(from.x + to.x) / 4.0 - 0.5 - x).abs()
      down = (F64(from.y + to.y) / 4.0 - 1.0 - y).abs()
      (along, aside) = if from.y == to.y { (across, down) } else { (down, across) }
      least = min(least, max(along - 0.5 + short, 0.0).hypot(aside))
    }

    least
  })
}

// After some hints, these leave the selected piece placed, in the tray or perhaps loose, or leave
// none selected, with the pad closed or open.
const lead_ups: List<Text> = ["", "backspace", "r", "r r r", "escape", "p"]

test "wherever a tap falls on the display, it acts on the piece that's there and on no other" {
  set_time_limit(240s)
  (number, width, height, is_finger) =
    each((14, 320, 568, true), (8, 390, 664, true), (12, 844, 340, true), (14, 390, 664, false))
  round = Round(number)
  tab = open_by_finger("/?round={number}", window: (width, height), is_still: true)
  var rng = random.new(number + width), in_ring = 0, on_wire = 0, clear = 0
  for lead_up in lead_ups + lead_ups + lead_ups + lead_ups {
    press_keys(tab, "escape c" + " h".repeat(2 + rng.below(3)) + " " + lead_up)
    board = json.decode<Progress>(tab.stored(:local, "progress") else "").board(round)
    (was_marked, was_chosen, before) = (marked(tab), chosen(tab), pieces(tab))
    ring = if tab.count(css(".handle")) == 1 { some(middle(tab, ".handle")) } else { none }
    origin = on_digit(tab, 1, 0.0, 0.0)
    bar = on_digit(tab, 1, 1.0, 0.0).x - origin.x
    digit = rng.below(round.empty_board.question.digit_count())
    (dx, dy) = (1.2 * rng.float() - 0.6, 2.2 * rng.float() - 1.1)
    near = ring else on_digit(tab, digit + 1, 0.0, 0.0)
    pixel = Pixel {
      x: near.x + dx * bar,
      y: near.y + dy * bar * if ring is none { 1.0 } else { 0.55 },
    }

    if is_finger {
      tap_at(tab, pixel)
    } else {
      tab.point_at(css(".studio"), pixel.x, pixel.y)
      click_here(tab)
    }

    (x, y) = ((pixel.x - origin.x) / bar, (pixel.y - origin.y) / bar)
    is_beside = distances(board, x, y, 0.0).map(distance => distance <= 1.0 / 3.0)
    wire = distances(board, x, y, 0.18).find_where(distance => distance < 0.25)
    if ring is not none {
      expect marked(tab) == was_marked and pieces(tab) != before
      in_ring += 1
    } else if not is_beside.has(true) {
      expect marked(tab).all(it => was_marked.has(it))
      expect chosen(tab) == was_chosen.map(_ => digit + 1)
      clear += 1
    } else if wire is some(index) and is_beside.count(it => it) == 1 {
      expect marked(tab) == [index + 1] and chosen(tab) is none
      on_wire += 1
    }

    // Only a piece that was selected, and still is, can have moved.
    for index, name in pieces(tab) {
      expect name == before[index] or (was_marked == [index + 1] and marked(tab) == was_marked)
    }
  }

  expect in_ring > 0 and on_wire > 0 and clear > 0
}
