import test_tabs { BrowserTab, css, open_blank_tab, open_tab }
import ../page_helpers {
  Silence, anything, candidates, clashing, first_round_keys, press_keys, remark, stencils,
}
import ../sound { Speaker }

with test_tabs, Speaker = Silence {}

test "each small digit is drawn in its own form" {
  tab = open_tab("/")
  bar_counts = List.filled_by(10, digit => {
    path = tab.attribute(css(".place:nth-of-type(1) [data-digit='{digit}'] path"), "d") else ""
    path.bytes.count(letter => letter == 'M')
  })

  expect bar_counts == [6, 2, 5, 5, 4, 5, 6, 3, 7, 6]
}

test "the digits of a number share a window, and the signs stand between the windows" {
  tab = open_tab("/?round=10")
  expect tab.texts(css(".sign")) == ["−", "="]
  windows = tab.bounding_boxes(css(".window"))
  homes = tab.bounding_boxes(css(".sockets")).map(box => windows.find_where(it => it.overlaps(box)))
  expect homes == [some(0), some(0), some(1), some(2), some(2)]
  for index, sign in tab.bounding_boxes(css(".sign")) {
    expect windows[index].x + windows[index].width
      < sign.x + sign.width / 2.0
      < windows[index + 1].x
  }
}

// The first round, with a pencil that's written as it's saved.
fn open_pencilled(pencil: Str) -> BrowserTab {
  tab = open_blank_tab()
  tab.store(:local, "progress", `{"records":[[1,{"pencil":` + pencil + "}]]}")
  tab.visit("/")
  tab
}

fn said_of(tab: BrowserTab, number: Int) -> Text {
  tab.name_of(css(".place:nth-of-type({number})"))
}

test "a pencilled digit is drawn as a stencil, and rules out no small digit" {
  tab = open_pencilled("[0,null,7]")
  expect stencils(tab) == "0_7" and clashing(tab) == []
  expect candidates(tab) == [anything, anything, anything]
  expect said_of(tab, 1) == "Digit 1 could become 0, 1, 2, 3, 4, 5, 6, 7, 8, 9. Pencilled 0"
  expect said_of(tab, 2) == "Digit 2 could become 0, 1, 2, 3, 4, 5, 6, 7, 8, 9"
}

test "a stencil that clashes stays, crossed out, until the piece goes" {
  tab = open_pencilled("[3,4,7]")
  press_keys(tab, "1 right")
  expect stencils(tab) == "347" and clashing(tab) == [2]
  expect said_of(tab, 2)
    == "Digit 2 is 7, and could become 0, 3, 8, 9. Pencilled 4, which clashes with the placed bars"
  press_keys(tab, "backspace")
  expect stencils(tab) == "347" and clashing(tab) == []
}

test "a winning display hides the stencils, and they come back when it's broken" {
  tab = open_pencilled("[1,2,3]")
  press_keys(tab, first_round_keys)
  expect remark(tab) == "3 + 4 = 7 is correct!"
  expect stencils(tab) == "___" and clashing(tab) == []
  expect said_of(tab, 1) == "Digit 1 is 3, and could become 8, 9"
  press_keys(tab, "backspace")
  expect stencils(tab) == "123"
}
