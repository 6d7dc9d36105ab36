import test_tabs { open_blank_tab, open_tab }
import ../page_helpers {
  Silence, click_here, click_in_tray, drag_on, first_round_keys, marked, open_picker, pick_round,
  point_on_display, press_keys, remark,
}
import ../sound { Speaker }

with test_tabs, Speaker = Silence {}

test "the host says when a piece fits nowhere, until the next move" {
  tab = open_tab("/")
  press_keys(tab, "1 r right")
  expect remark(tab) == "It doesn’t fit anywhere this way round. Turn it or flip it."
  press_keys(tab, "r right")
  expect remark(tab) == "3 pieces to go."
}

test "selecting a piece ends what the host said of a step" {
  tab = open_tab("/")
  press_keys(tab, "1 r right")
  expect remark(tab) == "It doesn’t fit anywhere this way round. Turn it or flip it."
  tab.press("2")
  expect remark(tab) == "Tap it again to turn it, or drag it onto the display."
}

test "opening the pad ends what the host said of a hint" {
  tab = open_tab("/")
  press_keys(tab, "h p")
  expect remark(tab) == "3 pieces to go."
}

const warning = "Your saved progress couldn’t be read, so the show starts afresh."

test "the host warns of progress that can't be read, until a hint, and the old text is kept" {
  tab = open_tab("/")
  press_keys(tab, first_round_keys)
  text = tab.stored(:local, "progress") else panic("the win was saved")
  damaged = each("\{", text.replace(`"row":0`, `"row":999`))
  tab.store(:local, "progress", damaged)
  tab.visit("/?round=2")
  expect remark(tab) == warning
  open_picker(tab)
  expect tab.is_visible("You have 0 of the show’s 45 stars.")
  tab.click("Close")
  tab.press("h")
  expect remark(tab) == "Try that one there. You’re on the way to an answer."
  tab.reload()
  expect remark(tab) == "2 pieces to go." and tab.stored(:local, "progress.unread") == damaged
}

const readable = `{"latest_round":1,"records":[[2,{"spots":[`
  + `{"pose":{"turns":0,"is_flipped":false},"column":1,"row":2},null,null],"found":["1 < 2"]}]]}`

type Cut = Int where 0 <= it < readable.size
type Saved = nothing | intact | cut_short(Cut) | bad_row | bad_round | wrong_shape

type Idle =
  | select
  | next_piece
  | let_go
  | unavailable_keys
  | leave_tab
  | read_help
  | play_elsewhere
  | open_pad

type Idling = List<Idle> where it.size <= 6
type Deed = turn | flip | step | step_without_room | pencil | hint | change_round

test "the warning is given just for unreadable progress, until a move, hint or change of round" (
  kept: Saved,
  names_round: Bool,
  idling: Idling,
  deed: Deed,
) {
  set_time_limit(120s)
  tab = open_blank_tab()
  tab.store(:local, "progress", match kept {
    :nothing => none
    :intact => readable
    :cut_short(size) => readable.first_bytes(size)
    :bad_row => readable.replace(`"row":2`, `"row":999`)
    :bad_round => readable.replace(`"latest_round":1`, `"latest_round":0`)
    :wrong_shape => "[{readable}]"
  })

  is_damaged = kept is not :nothing | :intact
  tab.visit(if names_round { "/?round=4" } else { "/" })
  expect (remark(tab) == warning) == is_damaged
  for idle in idling {
    match idle {
      :select => tab.press("2")
      :next_piece => press_keys(tab, "1 tab")
      :let_go => press_keys(tab, "1 escape enter")
      :unavailable_keys => press_keys(tab, "escape r f right backspace c ctrl+z")
      :leave_tab => {
        tab.hide()
        tab.show()
      }
      :read_help => {
        tab.click("How to play")
        tab.click("Close")
      }
      :open_pad => press_keys(tab, "p right backspace p")
      :play_elsewhere => press_keys(open_tab("/?round=3"), "c h")
    }

    expect (remark(tab) == warning) == is_damaged
  }

  match deed {
    :turn => press_keys(tab, "1 r")
    :flip => press_keys(tab, "1 f")
    :step => press_keys(tab, "1 right")
    :step_without_room => press_keys(tab, "3 right")
    :pencil => press_keys(tab, "p 1 p")
    :hint => tab.click("Hint")
    :change_round => pick_round(tab, 5)
  }

  expect remark(tab) != warning
  press_keys(tab, "2 escape c")
  expect remark(tab) != warning
}

test "the warning outlasts taps that move nothing, and goes when a piece is dragged" {
  tab = open_blank_tab()
  tab.store(:local, "progress", "\{")
  tab.visit("/")
  point_on_display(tab, 0.5, 0.5)
  click_here(tab)
  click_in_tray(tab, 4)
  expect remark(tab) == warning and marked(tab) == [4]
  drag_on(tab, 4, 2.5, 2.5)
  expect remark(tab) == "It doesn’t line up with the bars. Turn it, flip it or move it."
}

test "the warning outlasts selecting a piece, but not another tab's move in the same round" {
  tab = open_blank_tab()
  tab.store(:local, "progress", "\{")
  tab.visit("/")
  tab.press("2")
  expect remark(tab) == warning and marked(tab) == [2]
  press_keys(open_tab("/?round=1"), "4 right")
  expect remark(tab) == "3 pieces to go." and marked(tab) == []
}
