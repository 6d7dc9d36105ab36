import test_tabs { css, open_tab }
import ./page_helpers {
  anything, candidates, click_here, click_in_tray, drag_on, remark, win_first_round,
}

with test_tabs

test "the first round shows an empty sum, and its pieces" {
  tab = open_tab("/")
  expect tab.is_visible("Make a correct sum")
  expect tab.texts(css(".sign")) == ["+", "="]
  expect candidates(tab) == [anything, anything, anything]
  expect tab.count(css(".piece")) == 4
  expect tab.is_disabled("Turn") and tab.is_disabled("Flip") and tab.is_disabled("Put back")
}

test "a piece that's dragged on narrows down both of its digits, until it's put back" {
  tab = open_tab("/")
  drag_on(tab, 1, 4.2, 0.8)
  expect candidates(tab) == [anything, "0134789", "03789"]
  expect tab.attribute(css(".place:nth-of-type(3) .shown"), "data-digit") == "7"
  expect tab.name_of(css(".place:nth-of-type(3)")) == "Digit 3 is 7, and could become 0, 3, 8, 9"
  expect remark(tab) == "3 pieces to go."
  tab.click("Put back")
  expect candidates(tab) == [anything, anything, anything]
}

test "a true statement lights up" {
  tab = open_tab("/")
  expect tab.count(css(".won")) == 0
  win_first_round(tab)
  expect remark(tab) == "3 + 4 = 7 is correct!" and tab.count(css(".won")) == 1
}

test "a piece that doesn't line up counts for nothing, and taps turn it until it does" {
  tab = open_tab("/")
  click_in_tray(tab, 1)
  click_in_tray(tab, 1)
  drag_on(tab, 1, 3.0, 1.0)
  expect remark(tab) == "It doesn’t line up with the bars. Turn it, flip it or move it."
  expect candidates(tab) == [anything, anything, anything]
  click_here(tab)
  expect candidates(tab) == [anything, "068", "068"]
}
