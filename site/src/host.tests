// What the host says of the display. These play through the browser's own speaker.
import test_tabs { css, open_tab }
import ./page_helpers { press_keys, remark, win_first_round }

with test_tabs

test "the host names the digit that isn't whole" {
  tab = open_tab("/")
  win_first_round(tab)
  tab.click("Flip")
  expect remark(tab) == "No bar can be covered twice. Turn it, flip it or move it."
  expect tab.count(css(".won")) == 0
  tab.click("Turn")
  tab.click("Turn")
  expect remark(tab) == "Every piece is on, but digit 2 isn’t whole."
  expect tab.count(css(".place.broken")) == 1
}

test "the host lists every digit that's broken" {
  tab = open_tab("/")
  press_keys(tab, "1 left 2 right right 3 right 4 left")
  expect remark(tab) == "Every piece is on, but digits 1 and 3 aren’t whole."
}

test "whole digits that aren't true don't light up" {
  tab = open_tab("/")
  press_keys(tab, "1 left 2 right right 3 right 4 right")
  expect remark(tab) == "Every digit is whole, but 8 + 1 = 7 isn’t true."
  expect tab.count(css(".won")) == 0 and tab.is_visible("0 of 2 answers found")
}
