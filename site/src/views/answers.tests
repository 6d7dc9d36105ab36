import test_tabs { css, open_tab }
import ../page_helpers {
  Silence, answers, anything, candidates, first_round_keys, one_below_three, press_keys, remark,
}
import ../sound { Speaker }

with test_tabs, Speaker = Silence {}

test "winning shows the answer, and leads on to the next round" {
  tab = open_tab("/")
  expect tab.address() == "/?round=1" and tab.is_visible("0 of 2 answers found")
  expect answers(tab) == ["?", "?"]
  press_keys(tab, first_round_keys)
  expect answers(tab) == ["3 + 4 = 7", "?"]
  expect tab.is_visible("The same pieces can make 1 more true statement.")

  tab.click("On to round 2")
  expect tab.title() == "Round 2 · Bent Wire Arithmetic"
  expect tab.is_visible("Make two numbers in rising order") and tab.texts(css(".sign")) == ["<"]
  expect candidates(tab) == [anything, anything] and tab.is_disabled("Undo")
  tab.back()
  expect remark(tab) == "3 + 4 = 7 is correct!"
}

test "any true statement is accepted, and each is counted once" {
  tab = open_tab("/?round=2")
  press_keys(tab, one_below_three)
  expect answers(tab) == ["1 < 3", "?", "?"]
  expect tab.is_visible("The same pieces can make 2 more true statements.")
  press_keys(tab, "ctrl+z ctrl+shift+z")
  expect tab.is_visible("1 of 3 answers found")
  press_keys(tab, "3 f")
  expect answers(tab) == ["1 < 3", "1 < 2", "?"]
  tab.click("Find another")
  expect candidates(tab) == [anything, anything] and tab.is_visible("2 of 3 answers found")
}

test "there's no other to find once every answer is in" {
  tab = open_tab("/?round=2")
  press_keys(tab, one_below_three + " f")
  expect tab.is_visible("Find another")
  press_keys(tab, "f 2 f")
  expect answers(tab) == ["1 < 3", "1 < 2", "1 < 5"]
  expect tab.is_visible("You’ve found every answer that these pieces have.")
  expect not tab.is_visible("Find another")
}
