import random
import test_tabs { BrowserTab, css, open_tab }
import ./page_helpers {
  Silence, anything, candidates, marked, open_picker, piece, press_keys, remark, start_over,
}
import ./sound { Speaker }

with test_tabs, Speaker = Silence {}

// A browser tells the element that has the focus too, which `hide` and `show` leave out.
fn look_away(tab: BrowserTab) {
  focused = css(".piece:focus")
  if tab.count(focused) == 1 { tab.fire_event(focused, "blur") }
  tab.hide()
  tab.show()
  if tab.count(focused) == 1 { tab.fire_event(focused, "focus") }
}

test "after a look at another tab, the hint's piece is still the one that the keys move" {
  tab = open_tab("/")
  press_keys(tab, "2 h")
  look_away(tab)
  expect marked(tab) == [1]
  expect remark(tab) == "Try that one there. You’re on the way to an answer."
  tab.press("right")
  expect candidates(tab) == [anything, "0134789", "03789"]
}

test "after a look at another tab, a loose piece still lies loose" {
  tab = open_tab("/")
  press_keys(tab, "2 h r")
  look_away(tab)
  expect marked(tab) == [1] and tab.count(css("#piece-1.loose")) == 1
}

test "after a look at another tab, a piece that was let go isn't selected" {
  tab = open_tab("/")
  press_keys(tab, "2 escape")
  look_away(tab)
  expect marked(tab) == []
}

test "no piece is selected on coming back to a round that another tab has started over" {
  (tab, other) = (open_tab("/"), open_tab("/"))
  press_keys(tab, "1 right")
  start_over(other)
  look_away(tab)
  expect marked(tab) == [] and candidates(tab) == [anything, anything, anything]
}

// Some browsers leave the focus where it was when a button is pressed.
test "a dialog that gives the focus back to a piece doesn't select it" {
  tab = open_tab("/")
  press_keys(tab, "2 h")
  tab.fire_event("How to play", "click")
  tab.click("Close")
  expect tab.is_focused(piece(2)) and marked(tab) == [1]
}

// None of these wins the round, and between them they part the selected piece from the focus.
const deeds: List<Text> = [
  "1", "2", "3 right", "4 right r", "c h", "c h r", "escape", "ctrl+z", "backspace", "tab",
  "shift+tab", "p",
]

type Absence = other_tab | other_window | help | held_escape | picker | second_thoughts

fn be_absent(tab: BrowserTab, absence: Absence) {
  match absence {
    :other_tab => look_away(tab)
    :other_window => {
      tab.press("meta+tab")
      look_away(tab)
    }
    :help => {
      tab.fire_event("How to play", "click")
      tab.press("escape")
    }
    :held_escape => {
      tab.click("How to play")
      tab.key_down("escape")
      tab.key_repeat("escape")
      tab.key_up("escape")
    }
    :picker => {
      open_picker(tab)
      tab.click(css(".tile[aria-current]"))
    }
    :second_thoughts => {
      tab.fire_event(css(".round-button"), "click")
      if tab.is_enabled("Start over") {
        for label in ["Start over", "Cancel"] { tab.click(label) }
      }

      tab.click("Close")
    }
  }
}

test "whatever came before, leaving and coming back changes nothing, and Tab still selects" {
  set_time_limit(240s)
  tab = open_tab("/?round=8")
  var rng = random.new(1), loose = 0, apart = 0, tabbed = 0
  for _ in 0..150 {
    deed = deeds[rng.below(deeds.size)]
    press_keys(tab, deed)
    if deed.ends_with("tab") and tab.count(css(".piece:focus")) == 1 {
      expect tab.count(css(".piece.selected:focus")) == 1
      tabbed += 1
    }

    before = (marked(tab), tab.count(css(".loose")), tab.screen())
    loose += tab.count(css(".loose"))
    apart += tab.count(css(".piece:focus:not(.selected)"))
    be_absent(tab, Absence.all[rng.below(Absence.all.size)])
    expect (marked(tab), tab.count(css(".loose")), tab.screen()) == before
  }

  expect loose > 0 and apart > 0 and tabbed > 0
}

test "Tab selects a piece that was let go when it comes round to it again" {
  tab = open_tab("/")
  press_keys(tab, each("4 escape tab shift+tab", "1 escape shift+tab tab"))
  expect tab.count(css(".piece.selected:focus")) == 1
}
