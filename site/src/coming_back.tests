import test_tabs { BrowserTab, css, open_tab }
import ./page_helpers {
  Silence, anything, candidates, marked, piece, press_keys, remark, start_over,
}
import ./sound { Speaker }

with test_tabs, Speaker = Silence {}

// A browser tells the element that has the focus too, which `hide` and `show` leave out.
fn look_away(tab: BrowserTab) {
  focused = css(".piece:focus")
  if tab.count(focused) == 1 { tab.fire_event(focused, "blur") }
  tab.hide()
  tab.show()
  if tab.count(focused) == 1 { tab.fire_event(focused, "focus") }
}

test "after a look at another tab, the hint's piece is still the one that the keys move" {
  tab = open_tab("/")
  press_keys(tab, "2 h")
  look_away(tab)
  expect marked(tab) == [1]
  expect remark(tab) == "Try that one there. You’re on the way to an answer."
  tab.press("right")
  expect candidates(tab) == [anything, "0134789", "03789"]
}

test "after a look at another tab, a loose piece still lies loose" {
  tab = open_tab("/")
  press_keys(tab, "2 h r")
  look_away(tab)
  expect marked(tab) == [1] and tab.count(css("#piece-1.loose")) == 1
}

test "after a look at another tab, a piece that was let go isn't selected" {
  tab = open_tab("/")
  press_keys(tab, "2 escape")
  look_away(tab)
  expect marked(tab) == []
}

test "no piece is selected on coming back to a round that another tab has started over" {
  (tab, other) = (open_tab("/"), open_tab("/"))
  press_keys(tab, "1 right")
  start_over(other)
  look_away(tab)
  expect marked(tab) == [] and candidates(tab) == [anything, anything, anything]
}

// Some browsers leave the focus where it was when a button is pressed.
test "a dialog that gives the focus back to a piece doesn't select it" {
  tab = open_tab("/")
  press_keys(tab, "2 h")
  tab.fire_event("How to play", "click")
  tab.click("Close")
  expect tab.is_focused(piece(2)) and marked(tab) == [1]
}
