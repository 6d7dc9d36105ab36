import test_tabs { css, open_tab, role }
import ../page_helpers { Silence, first_round_keys, open_picker, press_keys }
import ../sound { Speaker }

with test_tabs, Speaker = Silence {}

test "the picker shows each round's stars, and opens the one that's picked" {
  tab = open_tab("/")
  press_keys(tab, first_round_keys)
  tab.visit("/?round=2")
  press_keys(tab, "h h h")
  open_picker(tab)
  expect tab.is_visible("You have 3 of the show’s 45 stars.")
  expect tab.texts(css(".tile.solved strong")) == ["Round 1", "Round 2"]
  expect tab.name_of(css(".tile[aria-current] .stars")) == "1 of 3 stars"
  expect tab.texts(css(".tile .blanks"))[5..9] == ["?<?<?<?", "?+?=??", "?×?=??", "??÷?=?"]

  tab.click(css(".tile strong", text: "Round 6"))
  expect tab.address() == "/?round=6" and not tab.is_visible(role(:dialog))
  expect tab.is_visible("Make four numbers in rising order")
}

test "the show's last round leads to the encores, and there's always a fresh one" {
  tab = open_tab("/?round=15")
  press_keys(tab, "h h h h h h h h")
  tab.click("On to encore 1")
  press_keys(tab, "h h h h h h h h h")
  open_picker(tab)
  expect tab.texts(css(".tile strong"))[14..] == ["Round 15", "Encore 1", "Encore 2"]
  expect tab.texts(css(".tile.solved strong")) == ["Round 15", "Encore 1"]
  expect tab.is_visible("You have 2 of the show’s 45 stars.")
}

test "keys don't reach the game while a dialog is open" {
  tab = open_tab("/")
  open_picker(tab)
  press_keys(tab, "1 right h escape")
  expect not tab.is_visible(role(:dialog)) and tab.count(css(".piece.placed")) == 0
}
