// What the host says of the display. These play through the browser's own speaker.
import test_tabs { css, open_tab }
import ./page_helpers { press_keys, remark, win_first_round }

with test_tabs

test "the host says how to begin, what to do with a piece in the tray, and how many are left" {
  tab = open_tab("/")
  opening = "Turn, flip and drag every wire onto the display. The numbers are up to you."
  expect remark(tab) == opening
  tab.press("2")
  expect remark(tab) == "Tap it again to turn it, or drag it onto the display."
  tab.press("escape")
  expect remark(tab) == opening
  press_keys(tab, "h h h escape")
  expect remark(tab) == "1 piece to go."
}

test "the host names the digit that isn't whole" {
  tab = open_tab("/")
  win_first_round(tab)
  tab.click("Flip")
  expect remark(tab) == "No bar can be covered twice. Turn it, flip it or move it."
  expect tab.count(css(".won")) == 0
  tab.click("Turn")
  tab.click("Turn")
  expect remark(tab) == "Every piece is on, but digit 2 isn’t whole."
  expect tab.count(css(".place.broken")) == 1
}

test "the host lists every digit that's broken" {
  tab = open_tab("/")
  press_keys(tab, "1 left 2 right right 3 right 4 left")
  expect remark(tab) == "Every piece is on, but digits 1 and 3 aren’t whole."
}

test "whole digits that aren't true don't light up" {
  tab = open_tab("/")
  press_keys(tab, "1 left 2 right right 3 right 4 right")
  expect remark(tab) == "Every digit is whole, but 8 + 1 = 7 isn’t true."
  expect tab.count(css(".won")) == 0 and tab.is_visible("0 of 2 answers found")
}
