import test_tabs { BrowserTab, css, open_tab, role, wait }
import ../page_helpers {
  anything, candidates, chosen, click_here, drag_on, marked, open_by_finger, pick_round, piece,
  point_in_tray, point_on_display, press_keys, stencils,
}

with test_tabs

// The middle of the box round a piece's glow, in the stage's units. A wire's ends stop short, so
// the box leans 9 units toward a bend, which tells the ways round apart.
fn drawn_center(tab: BrowserTab, number: Int) -> Text {
  wait(1s)
  (box, stage) = (tab.bounding_box(css("#piece-{number} .gas")), tab.bounding_box(css("#stage")))
  x = (box.x + box.width / 2.0 - stage.x) * 1200.0 / stage.width
  y = (box.y + box.height / 2.0 - stage.y) * 1200.0 / stage.width
  "{x.to_fixed(0)} {y.to_fixed(0)}"
}

test "a wire is drawn on the bars that it counts for, however it's been turned" {
  set_time_limit(120s)
  tab = open_tab("/?round=6")
  press_keys(tab, "1")

  // The first digit's center is at 300 192.
  for (keys, center, could_become) in [
    ("r right", "309 201", "0389"),
    ("f", "291 201", "068"),
    ("r r", "309 183", "03789"),
    ("f", "291 183", "068"),
    ("r r r r", "291 183", "068"),
    ("right", "491 183", anything),
  ] {
    press_keys(tab, keys)
    expect drawn_center(tab, 1) == center and candidates(tab)[0] == could_become
  }
}

test "a right-click flips a piece" {
  tab = open_tab("/")
  drag_on(tab, 4, 0.5, 1.5)
  point_on_display(tab, 0.0, 1.5)
  tab.right_click(css("#stage"))
  expect candidates(tab) == ["035689", anything, anything]
}

test "a press just beside an unmarked wire selects its piece" {
  tab = open_tab("/")
  drag_on(tab, 4, 0.5, 1.5)
  press_keys(tab, "escape")
  point_on_display(tab, -0.2, 1.5)
  click_here(tab)
  expect marked(tab) == [4]
}

test "a click or a right-click is on a wire within three tenths of a bar, and no farther" {
  set_time_limit(120s)
  (x, is_right_click, selected, bars) = each(
    (-0.27, false, true, "upper left"),
    (-0.33, false, false, "upper left"),
    (-0.27, true, true, "upper right"),
    (-0.33, true, false, "upper left"),
  )

  tab = open_tab("/")
  press_keys(tab, "4 right escape")
  wait(1s)
  point_on_display(tab, x, 0.5)
  if is_right_click { tab.right_click(css("#stage")) } else { click_here(tab) }
  expect marked(tab) == if selected { [4] } else { [] }
  expect tab.name_of(piece(4)).ends_with("On digit 1 {bars}, digit 1 middle.")
}

test "a drag with the pad open moves the piece and closes the pad, and the pencil stays" {
  tab = open_tab("/")
  press_keys(tab, "4 right p 3")
  wait(1s)
  point_on_display(tab, 0.0, 0.5)
  tab.pointer_down()
  point_on_display(tab, 2.0, 0.5)
  tab.pointer_up()
  expect tab.name_of(piece(4)).ends_with("On digit 2 upper left, digit 2 middle.")
  expect marked(tab) == [4] and chosen(tab) is none and stencils(tab) == "3__"
}

test "a press doesn't outlast its round" {
  tab = open_tab("/?round=2")
  pick_round(tab, 1)
  point_in_tray(tab, 4)
  tab.pointer_down()
  tab.back()
  point_on_display(tab, 0.5, 0.5)
  tab.pointer_up()
  expect tab.count(css(".cell.filled")) == 3 and not tab.is_visible(role(:alert))
}

test "leaving the tab gives up a drag" {
  tab = open_tab("/")
  point_in_tray(tab, 4)
  tab.pointer_down()
  point_on_display(tab, 0.5, 0.5)
  expect tab.count(css(".dragged")) == 1
  tab.hide()
  tab.show()
  expect tab.count(css(".dragged")) == 0 and tab.count(css(".cell.filled")) == 4
}

test "a second finger interrupts the first, and leaves nothing in the air" {
  tab = open_by_finger("/")
  tab.finger_down(css("#stage"), 930.0, 626.0)
  tab.finger_move(css("#stage"), 400.0, 352.0)
  tab.finger_down(css("#stage"), 710.0, 626.0, finger: 2)
  tab.finger_move(css("#stage"), 600.0, 352.0, finger: 2)
  tab.finger_up()
  expect tab.count(css("#piece-3.dragged")) == 1 and tab.count(css(".dragged")) == 1
  tab.finger_up(finger: 2)
  expect candidates(tab) == [anything, "345689", anything]
}

test "nothing that's done at random breaks the page" {
  set_time_limit(120s)
  tab = open_tab("/")
  tab.run_random_steps(50)
}

test "where the page scrolls, a finger scrolls it from the display, and still drags a piece" {
  set_time_limit(120s)
  tab = open_by_finger("/", window: (420, 340), is_still: true)
  press_keys(tab, "1 r")
  top = tab.bounding_box(css(".studio")).y

  // The first drag leaves the piece loose, so the second is by its ring, which goes as it starts.
  for (from_x, from_y, to_x, to_y) in [(270.0, 626.0, 500.0, 330.0), (500.0, 220.0, 500.0, 100.0)] {
    tab.finger_down(css("#stage"), from_x, from_y)
    tab.finger_move(css("#stage"), to_x, to_y)
    expect tab.count(css("#piece-1.dragged")) == 1 and tab.bounding_box(css(".studio")).y == top
    tab.finger_up()
    expect tab.count(css("#piece-1.loose")) == 1
  }

  tab.press("p")
  tab.finger_down(css("#stage"), 800.0, 400.0)
  tab.finger_move(css("#stage"), 800.0, 0.0)
  tab.finger_up()
  expect tab.bounding_box(css(".studio")).y < top - 30.0 and chosen(tab) == 1
}
