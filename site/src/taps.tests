import test_tabs { BrowserTab, css, open_blank_tab, wait }
import ./page_helpers { Silence, chosen, marked }
import ./sound { Speaker }

with test_tabs, Speaker = Silence {}

data Pixel { x: F64, y: F64 }

fn open_by_finger(round: Int, width: Int, height: Int) -> BrowserTab {
  tab = open_blank_tab()
  tab.add_touch_screen()
  tab.resize(width, height)
  tab.set_reduced_motion(true)
  tab.visit("/?round={round}")
  tab
}

fn tap_at(tab: BrowserTab, pixel: Pixel) {
  tab.finger_down(css(".studio"), pixel.x, pixel.y)
  tab.finger_up()
  wait(500ms)
}

fn middle(tab: BrowserTab, selector: Str) -> Pixel {
  box = tab.bounding_box(css(selector))
  Pixel { x: box.x + box.width / 2.0, y: box.y + box.height / 2.0 }
}

// `x` and `y` are in bars from the middle of a digit, which is counted from 1.
fn on_digit(tab: BrowserTab, number: Int, x: F64, y: F64) -> Pixel {
  center = middle(tab, ".place:nth-of-type({number}) .sockets")
  bar = (
    middle(tab, ".place:nth-of-type(2) .sockets").x
      - middle(tab, ".place:nth-of-type(1) .sockets").x
  ) / 2.0
  Pixel { x: center.x + x * bar, y: center.y + y * bar }
}

fn placed(tab: BrowserTab) -> List<Int> {
  List
    .filled_by(tab.count(css(".piece")), index => index + 1)
    .filter(number => tab.count(css("#piece-{number}.placed")) == 1)
}

test "the tap that turns a loose piece into place leaves it selected" {
  set_time_limit(120s)
  (width, height) = each((320, 568), (390, 664), (768, 1024))
  tab = open_by_finger(8, width, height)
  for label in "Hint Hint Turn Turn Turn".words() { tab.tap(label) }
  expect placed(tab) == [2]
  tap_at(tab, middle(tab, ".handle"))
  expect placed(tab) == [2, 4] and marked(tab) == [4]
  tab.tap("Put back")
  expect placed(tab) == [2]
}

test "a tap on an empty bar places the selected piece, and one on a wire selects that" {
  set_time_limit(120s)
  (x, y, on_display, selected) = each((-0.5, 0.5, "4567", 7), (0.0, 0.0, "456", 6))
  tab = open_by_finger(14, 390, 664)
  for label in ["Hint", "Hint", "Hint", "Hint", "Put back"] { tab.tap(label) }
  tap_at(tab, on_digit(tab, 4, x, y))
  expect placed(tab).map(it => "{it}").join("") == on_display and marked(tab) == [selected]
}

test "with the pad open, a tap beside a wire chooses the position, and one on it selects it" {
  set_time_limit(120s)
  tab = open_by_finger(1, 390, 664)
  for label in ["Hint", "Pencil"] { tab.tap(label) }
  for number in [1, 2] {
    tap_at(tab, on_digit(tab, number, 0.0, 0.0))
    expect chosen(tab) == number and marked(tab) == []
  }

  tap_at(tab, on_digit(tab, 2, 0.0, -1.0))
  expect chosen(tab) is none and marked(tab) == [1]
}
