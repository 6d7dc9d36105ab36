import test_tabs { css, open_tab, role }

test "the help draws the ten forms, and lists the keys" with test_tabs {
  tab = open_tab("/")
  tab.click("How to play")
  expect tab.count(css(".forms .lit")) == 10
  seven = tab.attribute(css(".forms g:nth-child(8) .lit"), "d")
  expect seven == bars_path([:top, :upper_right, :lower_right], 30.0)
  expect tab.has_text(css("dl.shortcuts:not(.pad-keys)"), "Move to the next spot")
  tab.click("Close")
  expect not tab.is_visible(role(:dialog))
}

test "the help gives the rule for \"No hints\"" with test_tabs {
  tab = open_tab("/")
  tab.click("How to play")
  expect tab.has_text(css(".help"), "No hints. Win the round before you take any hint in it.")
  expect tab.has_text(css(".help"), "goes by when a hint was taken, however little it helped")
}

test "the help explains the pencil, and lists the pad's keys by themselves" with test_tabs {
  tab = open_tab("/")
  tab.click("How to play")
  expect tab.has_text(css(".help"), "Neither pencilling nor the tally is a hint.")
  expect tab.has_text(css(".help"), "Hint rubs out one digit, and that counts as a hint.")
  expect tab.has_text(css("dl.shortcuts:not(.pad-keys)"), "Pencil")
  expect tab.texts(css(".pad-keys dt")) == ["Next position", "Previous position", "Blank", "Done"]
}

test "the help says how to start a round over, and what that keeps" with test_tabs {
  tab = open_tab("/")
  tab.click("How to play")
  expect tab.has_text(css(".help"), "press its name at the top, and then “Start over”.")
  expect tab.has_text(css(".help"), "each answer is face down until you make it again.")
  expect tab.has_text(css(".help"), "You keep your stars")
}
