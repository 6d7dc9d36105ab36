import test_tabs { BrowserTab, css, open_tab }
import ./page_helpers { Silence, piece, press_keys, remark }
import ./sound { Speaker }

with test_tabs, Speaker = Silence {}

fn pressed(tab: BrowserTab) -> List<Text> {
  List.filled_by(
    tab.count(css(".piece")),
    index => tab.attribute(piece(index + 1), "aria-pressed") else "",
  )
}

// What's announced, but isn't on the screen.
fn announced(tab: BrowserTab) -> Text { tab.texts(css(".sr-only[role=status]")).join("") }

// The digits and signs in the order that they're read, such as "1+2=3".
fn display_as_read(tab: BrowserTab) -> Text {
  line = tab.screen().lines().first_where(it => it.starts_with("(The display")) else ""
  words = line.cut_text("[Piece").0.words().list()
  var read = ""
  for index, word in words {
    if word == "(Digit" { read.add(words[index + 1]) }
    if word is "<" | "+" | "−" | "×" | "÷" | "=" { read.add(word) }
  }

  read
}

test "a screen reader is told which piece a hint moved, and that it alone is selected" {
  tab = open_tab("/")
  press_keys(tab, "2 h")
  expect pressed(tab) == ["true", "false", "false", "false"]
  expect announced(tab) == "The hint placed piece 1, which is selected."
  expect remark(tab) == "Try that one there. You’re on the way to an answer."
  tab.press("escape")
  expect pressed(tab) == ["false", "false", "false", "false"] and announced(tab) == ""
}

test "a screen reader reads each sign between the numbers that it joins" {
  expect display_as_read(open_tab("/")) == "1+2=3"
  expect display_as_read(open_tab("/?round=14")) == "12−34=56"
}
