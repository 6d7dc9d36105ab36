import random
import test_tabs { css, open_blank_tab, open_tab }
import ./page_helpers {
  Silence, answers, anything, candidates, click_here, click_in_tray, drag_on, earned,
  first_round_keys, found, marked, one_below_three, open_picker, pick_round, piece, point_in_tray,
  point_on_display, press_keys, remark,
}
import ./sound { Speaker }

with test_tabs, Speaker = Silence {}

test "winning shows the answer, and leads on to the next round" {
  tab = open_tab("/")
  expect tab.address() == "/?round=1" and tab.is_visible("0 of 2 answers found")
  expect answers(tab) == ["?", "?"]
  press_keys(tab, first_round_keys)
  expect answers(tab) == ["3 + 4 = 7", "?"]
  expect tab.is_visible("The same pieces can make 1 more true statement.")

  tab.click("On to round 2")
  expect tab.title() == "Round 2 · Bent Wire Arithmetic"
  expect tab.is_visible("Make two numbers in rising order") and tab.texts(css(".sign")) == ["<"]
  expect candidates(tab) == [anything, anything] and tab.is_disabled("Undo")
  tab.back()
  expect remark(tab) == "3 + 4 = 7 is correct!"
}

test "any true statement is accepted, and each is counted once" {
  tab = open_tab("/?round=2")
  press_keys(tab, one_below_three)
  expect answers(tab) == ["1 < 3", "?", "?"]
  expect tab.is_visible("The same pieces can make 2 more true statements.")
  press_keys(tab, "ctrl+z ctrl+shift+z")
  expect tab.is_visible("1 of 3 answers found")
  press_keys(tab, "3 f")
  expect answers(tab) == ["1 < 3", "1 < 2", "?"]
  tab.click("Find another")
  expect candidates(tab) == [anything, anything] and tab.is_visible("2 of 3 answers found")
}

test "there's no other to find once every answer is in" {
  tab = open_tab("/?round=2")
  press_keys(tab, one_below_three + " f")
  expect tab.is_visible("Find another")
  press_keys(tab, "f 2 f")
  expect answers(tab) == ["1 < 3", "1 < 2", "1 < 5"]
  expect tab.is_visible("You’ve found every answer that these pieces have.")
  expect not tab.is_visible("Find another")
}

test "a round whose numbers may begin with a zero doesn't ask for two digits" {
  for (number, question) in [
    (20, "Make two numbers add up"),
    (15, "Make a correct long sum"),
    (10, "Take one number away from another"),
    (119, "Make a correct long subtraction"),
  ] {
    expect open_tab("/?round={number}").texts(css(".demand")) == [question]
  }
}

test "a later visit finds the same round, as it was left" {
  tab = open_tab("/?round=3")
  press_keys(tab, "1 right")
  tab.visit("/")
  expect tab.address() == "/?round=3"
  expect candidates(tab) == ["45689", anything, anything]
}

test "an address that names no round gets the first" {
  for query in ["0", "-3", "10000", "abc", ""] {
    tab = open_tab("/?round={query}")
    expect tab.address() == "/?round=1"
  }
}

test "two tabs keep each other's answers" {
  set_time_limit(120s)
  (one, other) = (open_tab("/?round=2"), open_tab("/?round=1"))
  press_keys(one, one_below_three)
  press_keys(other, first_round_keys)
  one.visit("/?round=1")
  other.visit("/?round=2")
  expect found(one) == ["3 + 4 = 7"] and found(other) == ["1 < 3"]
}

test "a move in a tab that was left open doesn't wipe out another tab's board" {
  (left_open, other) = (open_tab("/?round=15"), open_tab("/?round=15"))
  press_keys(other, "h h h h h h h")
  other.close()
  press_keys(left_open, "h")
  left_open.reload()
  expect left_open.count(css(".placed")) == 8
}

test "Undo is kept through another tab's moves, unless they're in the same round" {
  (tab, elsewhere, same) = (open_tab("/?round=1"), open_tab("/?round=2"), open_tab("/?round=1"))
  press_keys(tab, "4 right")
  press_keys(elsewhere, "h")
  expect tab.is_enabled("Undo") and tab.count(css("#piece-4.selected")) == 1
  press_keys(same, "3 left")
  expect tab.is_disabled("Undo") and candidates(tab) == ["45689", anything, "345689"]
}

test "a tab that was frozen takes up the saved board when it's shown again" {
  (tab, other) = (open_tab("/"), open_tab("/", browser: "other"))
  press_keys(other, "4 right")
  tab.hide()
  tab.store(:local, "progress", other.stored(:local, "progress"), is_heard: false)
  tab.show()
  expect candidates(tab) == ["45689", anything, anything]
}

test "a board that couldn't be saved outlasts a spell in the background, and another tab's move" {
  (tab, elsewhere) = (open_tab("/"), open_tab("/?round=2"))
  tab.set_storage_full(true)
  press_keys(tab, "4 right")
  tab.hide()
  tab.show()
  tab.set_storage_full(false)
  press_keys(elsewhere, "h")
  expect candidates(tab) == ["45689", anything, anything]
}

// A win needs Chromium, which is too slow to open for each of many generated runs.
test "two tabs on one round show the same board, whichever makes each move" {
  set_time_limit(120s)
  (one, other) = (open_tab("/?round=2"), open_tab("/?round=2"))
  moves = ["1 f right", "2 r right", "2 backspace", "h", "ctrl+z", "ctrl+shift+z", "c"]
  var rng = random.new(1)
  for _ in 0..40 {
    press_keys(if rng.below(2) == 0 { one } else { other }, moves[rng.below(moves.size)])
    expect candidates(one) == candidates(other)
  }
}

test "the game can be played though what's saved is damaged, or nothing can be saved" {
  tab = open_blank_tab()
  tab.store(:local, "progress", `{"latest_round": "soon"`)
  tab.set_storage_full(true)
  tab.visit("/")
  press_keys(tab, first_round_keys)
  expect remark(tab) == "3 + 4 = 7 is correct!"
  expect answers(tab) == ["3 + 4 = 7", "?"]
}

const warning = "Your saved progress couldn’t be read, so the show starts afresh."

test "the host warns of progress that can't be read, until a hint, and the old text is kept" {
  tab = open_tab("/")
  press_keys(tab, first_round_keys)
  text = tab.stored(:local, "progress") else panic("the win was saved")
  damaged = each("\{", text.replace(`"row":0`, `"row":999`))
  tab.store(:local, "progress", damaged)
  tab.visit("/?round=2")
  expect remark(tab) == warning
  open_picker(tab)
  expect tab.is_visible("You have 0 of the show’s 45 stars.")
  tab.click("Close")
  tab.press("h")
  expect remark(tab) == "Try that one there. You’re on the way to an answer."
  tab.reload()
  expect remark(tab) == "2 pieces to go." and tab.stored(:local, "progress.unread") == damaged
}

const readable = `{"latest_round":1,"records":[[2,{"spots":[`
  + `{"pose":{"turns":0,"is_flipped":false},"column":1,"row":2},null,null],"found":["1 < 2"]}]]}`

type Cut = Int where 0 <= it < readable.size
type Saved = nothing | intact | cut_short(Cut) | bad_row | bad_round | wrong_shape

type Idle =
  | select
  | next_piece
  | let_go
  | unavailable_keys
  | leave_tab
  | read_help
  | play_elsewhere
  | open_pad

type Idling = List<Idle> where it.size <= 6
type Deed = turn | flip | step | step_without_room | pencil | hint | change_round

test "the warning is given just for unreadable progress, until a move, hint or change of round" (
  kept: Saved,
  names_round: Bool,
  idling: Idling,
  deed: Deed,
) {
  set_time_limit(120s)
  tab = open_blank_tab()
  tab.store(:local, "progress", match kept {
    :nothing => none
    :intact => readable
    :cut_short(size) => readable.first_bytes(size)
    :bad_row => readable.replace(`"row":2`, `"row":999`)
    :bad_round => readable.replace(`"latest_round":1`, `"latest_round":0`)
    :wrong_shape => "[{readable}]"
  })

  is_damaged = kept is not :nothing | :intact
  tab.visit(if names_round { "/?round=4" } else { "/" })
  expect (remark(tab) == warning) == is_damaged
  for idle in idling {
    match idle {
      :select => tab.press("2")
      :next_piece => press_keys(tab, "1 tab")
      :let_go => press_keys(tab, "1 escape enter")
      :unavailable_keys => press_keys(tab, "escape r f right backspace c ctrl+z")
      :leave_tab => {
        tab.hide()
        tab.show()
      }
      :read_help => {
        tab.click("How to play")
        tab.click("Close")
      }
      :open_pad => press_keys(tab, "p right backspace p")
      :play_elsewhere => press_keys(open_tab("/?round=3"), "c h")
    }

    expect (remark(tab) == warning) == is_damaged
  }

  match deed {
    :turn => press_keys(tab, "1 r")
    :flip => press_keys(tab, "1 f")
    :step => press_keys(tab, "1 right")
    :step_without_room => press_keys(tab, "3 right")
    :pencil => press_keys(tab, "p 1 p")
    :hint => tab.click("Hint")
    :change_round => pick_round(tab, 5)
  }

  expect remark(tab) != warning
  press_keys(tab, "2 escape c")
  expect remark(tab) != warning
}

test "the warning outlasts taps that move nothing, and goes when a piece is dragged" {
  tab = open_blank_tab()
  tab.store(:local, "progress", "\{")
  tab.visit("/")
  point_on_display(tab, 0.5, 0.5)
  click_here(tab)
  click_in_tray(tab, 4)
  expect remark(tab) == warning and marked(tab) == [4]
  drag_on(tab, 4, 2.5, 2.5)
  expect remark(tab) == "It doesn’t line up with the bars. Turn it, flip it or move it."
}

test "hints put right a wrong start, and then win the round" {
  tab = open_tab("/?round=3")
  press_keys(tab, "4 r right")
  expect tab.count(css(".piece.placed")) == 1
  tab.click("Hint")
  expect remark(tab) == "No answer has the pieces like that, so I’ve taken one off."
  expect tab.count(css(".piece.placed")) == 0
  tab.click("Hint")
  expect remark(tab) == "Try that one there. You’re on the way to an answer."
  press_keys(tab, "h h h")
  expect remark(tab) == "3 − 1 = 2 is correct!" and tab.is_disabled("Hint")
  expect tab.is_visible("That’s the only answer that these pieces have.")
}

test "hints lead to an answer that hasn't been found" {
  tab = open_tab("/")
  press_keys(tab, "h h h h c h")
  expect remark(tab) == "Try that one there. You’re on the way to a new answer."
  press_keys(tab, "h h h")
  expect answers(tab) == ["1 + 7 = 8", "3 + 4 = 7"]
}

// The other tests of the deal run as native code, and the page runs as JavaScript.
test "the page deals the last encore as the rules do, and hints find all of its answers" {
  set_time_limit(120s)
  tab = open_tab("/?round=9999")
  expect tab.name_of(piece(1)) == "Piece 1: right, right, up, link up, up, left. Not placed."
  expect tab.name_of(piece(7)) == "Piece 7: left, down, link left, left, down. Not placed."
  for _ in 0..4 { press_keys(tab, "c" + " h".repeat(9)) }
  expect answers(tab) == ["67 − 31 = 36", "69 − 12 = 57", "69 − 57 = 12", "96 − 71 = 25"]
  expect earned(tab) == ["Won", "Every answer"]
}

test "hints go on leading to a win once every answer has been found" {
  tab = open_tab("/?round=3")
  press_keys(tab, "h h h h c h")
  expect remark(tab) == "Try that one there. You’re on the way to an answer."
  press_keys(tab, "h h h")
  expect remark(tab) == "3 − 1 = 2 is correct!" and tab.is_visible("1 of 1 answer found")
}

test "a hint in the middle of a drag goes by the board as it was before the drag" {
  tab = open_tab("/?round=3")
  press_keys(tab, "h h h h backspace")
  point_in_tray(tab, 1)
  tab.pointer_down()
  point_on_display(tab, 0.5, 0.5)
  expect tab.count(css(".dragged")) == 1
  tab.press("h")
  tab.pointer_up()
  expect remark(tab) == "3 − 1 = 2 is correct!" and tab.count(css(".dragged")) == 0
}
