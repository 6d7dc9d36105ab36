import test_tabs { css, open_tab, wait }
import ./page_helpers {
  anything, candidates, click_here, click_in_tray, drag_on, open_by_finger, point_in_tray,
  point_on_display, remark, win_first_round,
}

with test_tabs

test "the first round shows an empty sum, and its pieces" {
  tab = open_tab("/")
  expect tab.is_visible("Make a correct sum")
  expect tab.texts(css(".sign")) == ["+", "="]
  expect candidates(tab) == [anything, anything, anything]
  expect tab.count(css(".piece")) == 4
  expect tab.is_disabled("Turn") and tab.is_disabled("Flip") and tab.is_disabled("Put back")
}

test "a piece that's dragged on narrows down both of its digits, until it's put back" {
  tab = open_tab("/")
  drag_on(tab, 1, 4.2, 0.8)
  expect candidates(tab) == [anything, "0134789", "03789"]
  expect tab.attribute(css(".place:nth-of-type(3) .shown"), "data-digit") == "7"
  expect tab.name_of(css(".place:nth-of-type(3)")) == "Digit 3 is 7, and could become 0, 3, 8, 9"
  expect remark(tab) == "3 pieces to go."
  tab.click("Put back")
  expect candidates(tab) == [anything, anything, anything]
}

test "a true statement lights up" {
  tab = open_tab("/")
  expect tab.count(css(".won")) == 0
  win_first_round(tab)
  expect remark(tab) == "3 + 4 = 7 is correct!" and tab.count(css(".won")) == 1
}

test "a piece that doesn't line up counts for nothing, and taps turn it until it does" {
  tab = open_tab("/")
  click_in_tray(tab, 1)
  click_in_tray(tab, 1)
  drag_on(tab, 1, 3.0, 1.0)
  expect remark(tab) == "It doesn’t line up with the bars. Turn it, flip it or move it."
  expect candidates(tab) == [anything, anything, anything]
  click_here(tab)
  expect candidates(tab) == [anything, "068", "068"]
}

test "a piece can be placed with two clicks" {
  tab = open_tab("/")
  click_in_tray(tab, 4)
  point_on_display(tab, 0.5, 1.5)
  click_here(tab)
  expect candidates(tab) == ["0268", anything, anything]
}

test "an outline shows where a dragged piece will land" {
  tab = open_tab("/")
  point_in_tray(tab, 3)
  tab.pointer_down()
  point_on_display(tab, 2.7, 1.3)
  expect tab.attribute(css(".ghost-wire"), "transform") == "translate(600 242) scale(1 1) rotate(0)"
  tab.press("r")
  tab.press("f")
  expect tab.attribute(css(".ghost-wire"), "transform")
    == "translate(600 242) scale(-1 1) rotate(90)"
  point_on_display(tab, 2.5, 3.5)
  expect tab.count(css(".ghost-wire")) == 0
  tab.pointer_up()
  expect tab.count(css(".cell.filled")) == 4
}

test "a touch that's interrupted leaves the piece where it was" {
  tab = open_by_finger("/")
  tab.finger_down(css("#stage"), 930.0, 626.0)
  tab.finger_move(css("#stage"), 400.0, 352.0)
  tab.finger_up()
  wait(500ms)
  expect candidates(tab) == ["0268", anything, anything]

  tab.finger_down(css("#stage"), 350.0, 242.0)
  tab.finger_move(css("#stage"), 550.0, 242.0)
  expect candidates(tab) == [anything, anything, anything]
  tab.cancel_touch()
  expect candidates(tab) == ["0268", anything, anything]
}
