// Starting a round over, together with the rest of the game.
import random
import test_tabs { BrowserTab, css, open_tab, role }
import ./page_helpers {
  Silence, answers, chosen, earned, first_round_keys, found, marked, one_below_five, one_below_two,
  one_plus_seven, open_picker, piece, pieces, press_keys, remark, start_over, stencils,
  three_less_one,
}
import ./sound { Speaker }

with test_tabs, Speaker = Silence {}

fn is_offered(tab: BrowserTab) -> Bool {
  open_picker(tab)
  is_enabled = tab.is_enabled("Start over")
  tab.click("Close")
  is_enabled
}

fn expect_as_dealt(tab: BrowserTab, dealt: [Text]) {
  expect pieces(tab) == dealt and tab.count(css(".cell.filled")) == dealt.size and marked(tab) == []
  expect tab.count(css(".stencil")) == 0 and chosen(tab) is none
  expect tab.is_disabled("Undo") and tab.is_disabled("Redo") and not is_offered(tab)
}

test "backing out changes nothing, and yes puts the round back as it was dealt" {
  set_time_limit(120s)
  tab = open_tab("/")
  dealt = pieces(tab)
  expect not is_offered(tab)
  press_keys(tab, "2 r 1 right p 3")
  (played, stored) = (pieces(tab), tab.stored(:local, "progress"))
  expect played[0] != dealt[0] and played[1] != dealt[1]

  open_picker(tab)
  tab.click("Start over")
  expect tab.is_visible("Start round 1 over?")
  if each(true, false) { tab.click("Cancel") } else { tab.press("escape") }
  expect not tab.is_visible("Start round 1 over?")
  tab.click("Close")
  expect pieces(tab) == played and stencils(tab) == "3__" and chosen(tab) == 2
  expect tab.is_enabled("Undo") and tab.stored(:local, "progress") == stored

  start_over(tab)
  expect not tab.is_visible(role(:dialog))
  expect tab.name_of(piece(2)) == "Piece 2: down, right, up. Not placed."
  expect_as_dealt(tab, dealt)
}

test "it's offered for a placed piece, a pencilled digit or an answer, and for nothing less" {
  set_time_limit(120s)
  (keys, is_expected) = each(
    ("1 right", true),
    ("p 3", true),
    ("{first_round_keys} c", true),
    ("2 r", false),
    ("p", false),
    ("1 right r", false),
    ("h c", false),
    ("p 3 ctrl+z", false),
  )

  tab = open_tab("/")
  press_keys(tab, keys)
  expect is_offered(tab) == is_expected
}

test "a selected piece is let go, a loose one goes back, and there's nothing to redo" {
  tab = open_tab("/")
  dealt = pieces(tab)
  press_keys(tab, each("4 right 1 right r", "4 right 3 left ctrl+z 2 f"))
  expect tab.count(css(".loose")) == 1 or tab.is_enabled("Redo")
  start_over(tab)
  expect_as_dealt(tab, dealt)
}

test "the answer is hidden and the stars stay, through a reload, until it's made again" {
  set_time_limit(120s)
  tab = open_tab("/?round=3")
  dealt = pieces(tab)
  press_keys(tab, three_less_one)
  expect earned(tab) == ["Won", "No hints", "Every answer"] and tab.screen().contains("3 − 1 = 2")
  start_over(tab)
  for _ in 0..2 {
    expect_as_dealt(tab, dealt)
    expect tab.is_visible("0 of 1 answer found") and answers(tab) == ["?"]
    expect not tab.screen().contains("3 − 1 = 2")
    expect tab.name_of(css(".round-button .stars")) == "3 of 3 stars"
    open_picker(tab)
    expect tab.is_visible("You have 3 of the show’s 45 stars.")
    tab.reload()
  }

  press_keys(tab, three_less_one)
  expect tab.is_visible("1 of 1 answer found") and answers(tab) == ["3 − 1 = 2"]
}

test "the list is in the new order, and \"Every answer\" needs them all face up at once" {
  set_time_limit(120s)
  tab = open_tab("/")
  press_keys(tab, one_plus_seven)
  expect answers(tab) == ["1 + 7 = 8", "?"]
  start_over(tab)
  press_keys(tab, first_round_keys)
  expect tab.is_visible("1 of 2 answers found") and answers(tab) == ["3 + 4 = 7", "?"]
  expect earned(tab) == ["Won", "No hints"]
  expect tab.is_visible("The same pieces can make 1 more true statement.")
  tab.click("Find another")
  press_keys(tab, "1 right 2 r left 3 r r r left 4 left")
  expect answers(tab) == ["3 + 4 = 7", "1 + 7 = 8"]
  expect earned(tab) == ["Won", "No hints", "Every answer"]
}

test "hints lead to an answer that's face down, and after Clear to one that isn't face up" {
  set_time_limit(120s)
  (is_started_over, an_answer, lit, count) =
    each((true, "an answer", "1 < 2", 1), (false, "a new answer", "1 < 3", 2))

  tab = open_tab("/?round=2")
  press_keys(tab, one_below_two)
  if is_started_over { start_over(tab) } else { tab.click("Clear") }
  tab.press("h")
  expect remark(tab) == "Try that one there. You’re on the way to {an_answer}."
  press_keys(tab, "h h")
  expect remark(tab) == "{lit} is correct!" and tab.is_visible("{count} of 3 answers found")
  expect tab.is_visible("Find another") and earned(tab) == ["Won", "No hints"]
}

test "starting over gives no second chance at \"No hints\", before a win or after one" {
  set_time_limit(120s)
  tab = open_tab("/")
  press_keys(tab, each("h", "h h h h"))
  start_over(tab)
  press_keys(tab, first_round_keys)
  expect earned(tab) == ["Won"]
}

test "the keys alone can back out, say yes and play on" {
  set_time_limit(120s)
  tab = open_tab("/")
  press_keys(tab, "1 right" + " shift+tab".repeat(3) + " enter tab")
  expect tab.is_focused("Start over")
  for way_out in ["escape", "enter"] {
    press_keys(tab, "enter h c")
    expect tab.is_visible("Start round 1 over?") and tab.is_focused("Cancel")
    tab.press(way_out)
    expect tab.is_focused("Start over") and tab.count(css(".piece.placed")) == 1
  }

  press_keys(tab, "space tab enter")
  expect tab.is_focused(css(".round-button")) and tab.count(css(".piece.placed")) == 0
  expect marked(tab) == []
  press_keys(tab, first_round_keys)
  expect remark(tab) == "3 + 4 = 7 is correct!"
}

test "going Back while it asks starts neither round over" {
  set_time_limit(120s)
  tab = open_tab("/")
  press_keys(tab, first_round_keys)
  tab.click("On to round 2")
  press_keys(tab, "p 1")
  open_picker(tab)
  tab.click("Start over")
  expect tab.is_visible("Yes, start over")
  tab.back()
  expect not tab.is_visible("Yes, start over") and remark(tab) == "3 + 4 = 7 is correct!"
  tab.visit("/?round=2")
  expect stencils(tab) == "1_"
}

test "a round starts over though nothing can be saved" {
  tab = open_tab("/")
  dealt = pieces(tab)
  press_keys(tab, first_round_keys)
  tab.set_storage_full(true)
  start_over(tab)
  expect_as_dealt(tab, dealt)
  expect answers(tab) == ["?", "?"]
}

test "another tab on that round starts over too, and no other round changes" {
  set_time_limit(120s)
  tab = open_tab("/")
  press_keys(tab, first_round_keys)
  tab.click("On to round 2")
  (other, elsewhere) = (open_tab("/?round=2"), open_tab("/?round=3"))
  dealt = pieces(other)
  press_keys(tab, one_below_five)
  press_keys(elsewhere, "1 right p")
  expect answers(other) == ["1 < 5", "?", "?"]

  start_over(tab)
  expect_as_dealt(other, dealt)
  expect other.is_visible("0 of 3 answers found") and answers(other) == ["?", "?", "?"]
  expect elsewhere.is_enabled("Undo") and chosen(elsewhere) == 1
  tab.visit("/?round=1")
  expect tab.count(css(".won")) == 1 and answers(tab) == ["3 + 4 = 7", "?"]
}

test "a tab whose display was already empty starts over too, and can't undo its way to the answer" {
  set_time_limit(120s)
  (tab, other) = (open_tab("/?round=2"), open_tab("/?round=2"))
  dealt = pieces(other)
  for keys in ["c 2 r", "c p"] {
    press_keys(other, "{one_below_five} {keys}")
    expect other.is_enabled("Undo") and answers(tab) == ["1 < 5", "?", "?"]
    start_over(tab)
    expect_as_dealt(other, dealt)
    other.press("ctrl+z")
    expect answers(other) == ["?", "?", "?"]
  }
}

test "a tab that missed a start over can't undo its way to the answer" {
  set_time_limit(120s)
  (tab, other) = (open_tab("/?round=2"), open_tab("/?round=2", browser: "other"))
  dealt = pieces(tab)
  for each_tab in [tab, other] { press_keys(each_tab, "{one_below_five} c") }
  start_over(other)
  was_hidden = each(true, false)
  if was_hidden { tab.hide() }
  tab.store(:local, "progress", other.stored(:local, "progress"), is_heard: false)
  if was_hidden { tab.show() }
  tab.press("ctrl+z")
  expect answers(tab) == ["?", "?", "?"]
  expect_as_dealt(tab, dealt)
}

// The session's own claims are checked after each step too.
test "whatever two tabs do, each lists just what's been lit since the round last started over" {
  set_time_limit(240s)
  tabs = [open_tab("/?round=2"), open_tab("/?round=2")]
  moves = ["h h h", "h h h", "c", "ctrl+z", "ctrl+shift+z", "3 f", "p 1 p"]
  var rng = random.new(1), lit = List<Text>(), hidden_count = 0
  for _ in 0..60 {
    tab = tabs[rng.below(2)]
    if rng.below(6) == 0 and is_offered(tab) {
      start_over(tab)
      hidden_count += lit.size
      lit.clear()
    }

    for key in moves[rng.below(moves.size)].words() {
      tab.press(key)
      if remark(tab).strip_suffix(" is correct!") is some(answer) and not lit.has(Text(answer)) {
        lit.push(Text(answer))
      }
    }

    for each_tab in tabs { expect found(each_tab) == lit }
  }

  expect hidden_count > 3
}
