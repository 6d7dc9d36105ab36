import test_tabs { css, open_tab, wait }
import ../page_helpers {
  Silence, anything, candidates, chosen, clashing, click_here, marked, pick_round, piece,
  point_on_display, press_keys, remark, stencils, tally,
}
import ../sound { Speaker }

with test_tabs, Speaker = Silence {}

test "typed digits fill the positions and are tallied, and nothing else changes" {
  tab = open_tab("/")
  tab.press("p")
  expect tally(tab) == ["0 of 12 bars pencilled", "8 true statements fit"] and chosen(tab) == 1
  press_keys(tab, "3 4")
  expect tally(tab) == ["9 of 12 bars pencilled", "1 true statement fits"]
  tab.press("8")
  expect tally(tab) == ["16 of 12 bars pencilled", "No true statement fits"]
  tab.press("7")
  expect tally(tab) == ["12 of 12 bars pencilled", "1 true statement fits"]
  expect stencils(tab) == "347" and chosen(tab) == 3
  expect marked(tab) == [] and tab.count(css(".won")) == 0
  expect tab.is_visible("0 of 2 answers found")
  expect candidates(tab) == [anything, anything, anything]

  press_keys(tab, "left left 1 2 3")
  expect stencils(tab) == "123"
  expect tally(tab) == ["12 of 12 bars pencilled", "1 true statement fits"]
  expect Speaker.play.calls.is_empty()
}

test "the tally counts a leading zero, no division by zero, and only what the placed bars allow" {
  (number, keys, bars, fits) = each(
    (20, "p right right 0", "6 of 19 bars pencilled", "4 true statements fit"),
    (9, "p right right 0", "6 of 20 bars pencilled", "No true statement fits"),
    (14, "p", "0 of 28 bars pencilled", "470 true statements fit"),
    (14, "h h p", "0 of 28 bars pencilled", "12 true statements fit"),
  )

  tab = open_tab("/?round={number}")
  press_keys(tab, keys)
  expect tally(tab) == [bars, fits]
}

test "the arrows stop at the ends, Backspace blanks in place, and the focus follows" {
  tab = open_tab("/")
  press_keys(tab, "p left 5 right right 6")
  expect stencils(tab) == "5_6" and tab.is_focused("Position 3. Pencilled 6")
  press_keys(tab, "backspace backspace left left")
  expect stencils(tab) == "5__" and tab.is_focused("Position 1. Pencilled 5")
  press_keys(tab, "right escape")
  expect chosen(tab) is none and tab.is_focused("Pencil")
  tab.press("enter")
  expect chosen(tab) == 1 and tab.attribute("Pencil", "aria-expanded") == "true"
}

test "each thing that the pad does has a button" {
  tab = open_tab("/")
  tab.click("Pencil")
  expect tab.is_disabled("Blank") and tab.is_disabled("Rub out all")
  for label in ["Position 2. Blank", "0", "9", "Position 1. Blank", "1"] { tab.click(label) }
  expect stencils(tab) == "109" and tab.texts(css(".positions button")) == ["1", "0", "9"]
  tab.click("Blank")
  expect stencils(tab) == "1_9"
  tab.click("Rub out all")
  expect stencils(tab) == "___"

  // The button that has the focus is now disabled.
  tab.press("4")
  expect stencils(tab) == "_4_"
  tab.click(each("Done", "Pencil"))
  expect tally(tab) == [] and stencils(tab) == "_4_" and tab.is_visible("Turn")
  expect tab.is_focused("Pencil")
}

test "a tap on the display chooses a position, and one on a wire selects its piece" {
  tab = open_tab("/")
  press_keys(tab, "4 right p")
  wait(1s)
  for (x, y, number) in [(4.5, 1.0, 3), (0.5, 3.0, 1), (2.5, 0.5, 2), (-0.8, 1.0, 2)] {
    point_on_display(tab, x, y)
    click_here(tab)
    expect chosen(tab) == number
    expect tab.bounding_box(css(".chosen"))
      .overlaps(tab.bounding_boxes(css(".sockets"))[number - 1])
  }

  tab.press("8")
  point_on_display(tab, 0.0, 0.5)
  click_here(tab)
  expect marked(tab) == [4] and chosen(tab) is none and stencils(tab) == "_8_"
}

test "opening the pad lets go of the piece, and its keys move none" {
  tab = open_tab("/")
  press_keys(tab, "1 right p")
  expect marked(tab) == []
  before = tab.name_of(piece(1))
  press_keys(tab, "right left backspace r f enter space 1 2")
  expect tab.name_of(piece(1)) == before and marked(tab) == [] and stencils(tab) == "12_"
}

test "Undo, Redo and Clear work with the pad open, and the tally follows them" {
  tab = open_tab("/")
  press_keys(tab, "1 right p 3 4")
  expect clashing(tab) == [2] and tally(tab)[1] == "No true statement fits"
  expect tab.is_visible("Position 2. Pencilled 4, which clashes with the placed bars")
  tab.click("Clear")
  expect stencils(tab) == "34_" and tally(tab)[1] == "1 true statement fits"
  press_keys(tab, "ctrl+z ctrl+z")
  expect stencils(tab) == "3__" and tab.count(css(".placed")) == 1
  tab.click("Redo")
  expect stencils(tab) == "34_" and chosen(tab) == 3
}

test "Escape, P, selecting a piece and a hint that selects one each close the pad" {
  tab = open_tab("/")
  press_keys(tab, "p " + each("escape", "p", "shift+tab", "h"))
  expect chosen(tab) is none and tally(tab) == []
}

test "a change of round closes the pad" {
  tab = open_tab("/?round=14")
  press_keys(tab, "p 1 2 3 4 5")
  pick_round(tab, 2)
  expect chosen(tab) is none and stencils(tab) == "__"
  tab.press("p")
  tab.back()
  expect chosen(tab) is none and stencils(tab) == "12345_"
}

test "a win closes the pad, and Pencil is unavailable until it's broken" {
  tab = open_tab("/?round=2")
  press_keys(tab, "h h h c p ctrl+z")
  expect remark(tab) == "1 < 2 is correct!" and chosen(tab) is none and tab.is_disabled("Pencil")
  press_keys(tab, "p")
  expect chosen(tab) is none
  press_keys(tab, "ctrl+z")
  expect chosen(tab) is none and tab.is_enabled("Pencil")
}

test "P in the middle of a drag that broke a win puts the win back, and opens no pad" {
  tab = open_tab("/?round=2")
  press_keys(tab, "h h h")
  wait(1s)
  point_on_display(tab, 1.0, 1.5)
  tab.pointer_down()
  point_on_display(tab, 0.0, 1.0)
  expect tab.count(css(".dragged")) == 1
  tab.press("p")
  tab.pointer_up()
  expect remark(tab) == "1 < 2 is correct!" and chosen(tab) is none
}
