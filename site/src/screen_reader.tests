import random
import test_tabs { BrowserTab, css, open_tab }
import ./game/rounds
import ./page_helpers { Silence, announced, marked, piece, placed, press_keys, remark }
import ./sound { Speaker }

with test_tabs, Speaker = Silence {}

fn pressed(tab: BrowserTab) -> List<Text> {
  List.filled_by(
    tab.count(css(".piece")),
    index => tab.attribute(piece(index + 1), "aria-pressed") else "",
  )
}

// The digits and signs in the order that they're read, such as "1+2=3".
fn display_as_read(tab: BrowserTab) -> Text {
  line = tab.screen().lines().first_where(it => it.starts_with("(The display")) else ""
  words = line.cut_text("[Piece").0.words().list()
  var read = ""
  for index, word in words {
    if word == "(Digit" { read.add(words[index + 1]) }
    if word is "<" | "+" | "−" | "×" | "÷" | "=" { read.add(word) }
  }

  read
}

test "a screen reader is told which piece a hint moved, and that it alone is selected" {
  tab = open_tab("/")
  press_keys(tab, "2 h")
  expect pressed(tab) == ["true", "false", "false", "false"]
  expect announced(tab) == "The hint placed piece 1, which is selected."
  expect remark(tab) == "Try that one there. You’re on the way to an answer."
  tab.press("escape")
  expect pressed(tab) == ["false", "false", "false", "false"] and announced(tab) == ""
}

test "a screen reader reads each sign between the numbers that it joins" {
  expect display_as_read(open_tab("/")) == "1+2=3"
  expect display_as_read(open_tab("/?round=14")) == "12−34=56"
}

test "in every round of the show, the display and the pad are read in their written order" {
  set_time_limit(120s)
  tab = open_tab("/")
  for number in 1..=rounds.show_length {
    var written = "", count = 0
    for char in rounds.question_of(number).blanks().chars {
      if char == '?' { count += 1 }
      if char != ' ' {
        written.add(if char == '?' { "{count}" } else { "{char}" })
      }
    }

    tab.visit("/?round={number}")
    tab.press("p")
    expect display_as_read(tab) == written
    expect tab.count(css(".positions [aria-hidden]")) == 0
    expect tab.texts(css(".positions span")) == tab.texts(css(".sign"))
  }
}

const deeds: List<Text> = [
  "h", "h", "h", "h", "1 right", "2 r right", "3 f", "tab", "escape", "ctrl+z", "c", "p 9 9 p",
]

test "whatever came before, a screen reader is told of the marked piece, and the one a hint moved" {
  set_time_limit(240s)
  tab = open_tab("/?round=2")
  var rng = random.new(1), put_on = 0, taken_off = 0, wins = 0, unmoved = 0
  for _ in 0..120 {
    deed = deeds[rng.below(deeds.size)]
    if deed == "h" and tab.is_disabled("Hint") { continue }
    before = placed(tab)
    press_keys(tab, deed)
    expect pressed(tab) == [1, 2, 3].map(number => "{marked(tab) == [number]}")
    after = placed(tab)
    moved = [1, 2, 3].first_where(number => after.has(number) != before.has(number))
    if deed != "h" {
      expect announced(tab) == ""
        or (moved is none and announced(tab).contains("piece {marked(tab)[0]}"))
    } else if moved is some(number) and after.has(number) {
      expect announced(tab) == "The hint placed piece {number}, which is selected."
      put_on += 1
      wins += tab.count(css(".won"))
    } else if moved is some(number) {
      expect announced(tab) == "The hint took off piece {number}, which is selected."
      taken_off += 1
    } else {
      expect announced(tab) == ""
      unmoved += 1
    }
  }

  expect put_on > 0 and taken_off > 0 and wins > 0 and unmoved > 0
}
