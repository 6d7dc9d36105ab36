import test_tabs { css, open_tab, role, wait }
import ../page_helpers {
  anything, candidates, chosen, click_here, click_in_tray, drag_on, marked, open_by_finger,
  pick_round, piece, point_in_tray, point_on_display, press_keys, stencils,
}

with test_tabs

test "a piece can be placed with two clicks" {
  tab = open_tab("/")
  click_in_tray(tab, 4)
  point_on_display(tab, 0.5, 1.5)
  click_here(tab)
  expect candidates(tab) == ["0268", anything, anything]
}

test "an outline shows where a dragged piece will land" {
  tab = open_tab("/")
  point_in_tray(tab, 3)
  tab.pointer_down()
  point_on_display(tab, 2.7, 1.3)
  expect tab.attribute(css(".ghost-wire"), "transform") == "translate(600 242) scale(1 1) rotate(0)"
  tab.press("r")
  tab.press("f")
  expect tab.attribute(css(".ghost-wire"), "transform")
    == "translate(600 242) scale(-1 1) rotate(90)"
  point_on_display(tab, 2.5, 3.5)
  expect tab.count(css(".ghost-wire")) == 0
  tab.pointer_up()
  expect tab.count(css(".cell.filled")) == 4
}

test "a right-click flips a piece" {
  tab = open_tab("/")
  drag_on(tab, 4, 0.5, 1.5)
  point_on_display(tab, 0.0, 1.5)
  tab.right_click(css("#stage"))
  expect candidates(tab) == ["035689", anything, anything]
}

test "a press just beside an unmarked wire selects its piece" {
  tab = open_tab("/")
  drag_on(tab, 4, 0.5, 1.5)
  press_keys(tab, "escape")
  point_on_display(tab, -0.2, 1.5)
  click_here(tab)
  expect marked(tab) == [4]
}

test "a click or a right-click is on a wire within three tenths of a bar, and no farther" {
  set_time_limit(120s)
  (x, is_right_click, selected, bars) = each(
    (-0.27, false, true, "upper left"),
    (-0.33, false, false, "upper left"),
    (-0.27, true, true, "upper right"),
    (-0.33, true, false, "upper left"),
  )

  tab = open_tab("/")
  press_keys(tab, "4 right escape")
  wait(1s)
  point_on_display(tab, x, 0.5)
  if is_right_click { tab.right_click(css("#stage")) } else { click_here(tab) }
  expect marked(tab) == if selected { [4] } else { [] }
  expect tab.name_of(piece(4)).ends_with("On digit 1 {bars}, digit 1 middle.")
}

test "a drag with the pad open moves the piece and closes the pad, and the pencil stays" {
  tab = open_tab("/")
  press_keys(tab, "4 right p 3")
  wait(1s)
  point_on_display(tab, 0.0, 0.5)
  tab.pointer_down()
  point_on_display(tab, 2.0, 0.5)
  tab.pointer_up()
  expect tab.name_of(piece(4)).ends_with("On digit 2 upper left, digit 2 middle.")
  expect marked(tab) == [4] and chosen(tab) is none and stencils(tab) == "3__"
}

test "a press doesn't outlast its round" {
  tab = open_tab("/?round=2")
  pick_round(tab, 1)
  point_in_tray(tab, 4)
  tab.pointer_down()
  tab.back()
  point_on_display(tab, 0.5, 0.5)
  tab.pointer_up()
  expect tab.count(css(".cell.filled")) == 3 and not tab.is_visible(role(:alert))
}

test "leaving the tab gives up a drag" {
  tab = open_tab("/")
  point_in_tray(tab, 4)
  tab.pointer_down()
  point_on_display(tab, 0.5, 0.5)
  expect tab.count(css(".dragged")) == 1
  tab.hide()
  tab.show()
  expect tab.count(css(".dragged")) == 0 and tab.count(css(".cell.filled")) == 4
}

test "a touch that's interrupted leaves the piece where it was" {
  tab = open_by_finger("/")
  tab.finger_down(css("#stage"), 930.0, 626.0)
  tab.finger_move(css("#stage"), 400.0, 352.0)
  tab.finger_up()
  wait(500ms)
  expect candidates(tab) == ["0268", anything, anything]

  tab.finger_down(css("#stage"), 350.0, 242.0)
  tab.finger_move(css("#stage"), 550.0, 242.0)
  expect candidates(tab) == [anything, anything, anything]
  tab.cancel_touch()
  expect candidates(tab) == ["0268", anything, anything]
}

test "a second finger interrupts the first, and leaves nothing in the air" {
  tab = open_by_finger("/")
  tab.finger_down(css("#stage"), 930.0, 626.0)
  tab.finger_move(css("#stage"), 400.0, 352.0)
  tab.finger_down(css("#stage"), 710.0, 626.0, finger: 2)
  tab.finger_move(css("#stage"), 600.0, 352.0, finger: 2)
  tab.finger_up()
  expect tab.count(css("#piece-3.dragged")) == 1 and tab.count(css(".dragged")) == 1
  tab.finger_up(finger: 2)
  expect candidates(tab) == [anything, "345689", anything]
}

test "where the page scrolls, a finger scrolls it from the display, and still drags a piece" {
  set_time_limit(120s)
  tab = open_by_finger("/", window: (420, 340), is_still: true)
  press_keys(tab, "1 r")
  top = tab.bounding_box(css(".studio")).y

  // The first drag leaves the piece loose, so the second is by its ring, which goes as it starts.
  for (from_x, from_y, to_x, to_y) in [(270.0, 626.0, 500.0, 330.0), (500.0, 220.0, 500.0, 100.0)] {
    tab.finger_down(css("#stage"), from_x, from_y)
    tab.finger_move(css("#stage"), to_x, to_y)
    expect tab.count(css("#piece-1.dragged")) == 1 and tab.bounding_box(css(".studio")).y == top
    tab.finger_up()
    expect tab.count(css("#piece-1.loose")) == 1
  }

  tab.press("p")
  tab.finger_down(css("#stage"), 800.0, 400.0)
  tab.finger_move(css("#stage"), 800.0, 0.0)
  tab.finger_up()
  expect tab.bounding_box(css(".studio")).y < top - 30.0 and chosen(tab) == 1
}
