// Ways to play as a person does, and to read back what's drawn.
import test_tabs { BrowserTab, css, open_blank_tab, wait }
import ./game/cues { Note }
import ./rules/digits { all_digits, form }
import ./sound { Speaker }
import ./views/outlines { bars_path }

// The simulated browser has no audio, so without this a test would have to move to Chromium.
pub data Silence {}

pub Silence is Speaker {
  fn play(self, _notes: [Note]) {}
}

pub const anything = "0123456789"

// The keys that make each answer of the first round: 3 + 4 = 7 and 1 + 7 = 8.
pub const first_round_keys = "1 left 2 r r r right 3 r right right 4 right"
pub const one_plus_seven = "1 right 2 left 3 left 4 left"

// Those for the second round.
pub const one_below_two = "1 r r right 2 r right 3 right right right"
pub const one_below_three = "1 f right 2 r r right 3 r r right"
pub const one_below_five = "1 r r right 2 right right right 3 r right"

// Those for the third round.
pub const three_less_one = "1 r r right 2 r right 3 r right 4 r r r right"

// Opens the page on a touch screen. `is_still` asks for reduced motion.
pub fn open_by_finger(
  address: Str,
  window: (Int, Int)? = none,
  is_still: Bool = false,
) -> BrowserTab {
  tab = open_blank_tab()
  tab.add_touch_screen()
  if window is some((width, height)) { tab.resize(width, height) }
  if is_still { tab.set_reduced_motion(true) }
  tab.visit(address)
  tab
}

pub fn piece(number: Int) -> Text { css("#piece-{number}") }

// How each piece lies, and where.
pub fn pieces(tab: BrowserTab) -> List<Text> {
  List.filled_by(tab.count(css(".piece")), index => tab.name_of(piece(index + 1)))
}

// The pieces that are on the display, counted from 1.
pub fn placed(tab: BrowserTab) -> List<Int> {
  List
    .filled_by(tab.count(css(".piece")), index => index + 1)
    .filter(number => tab.count(css("#piece-{number}.placed")) == 1)
}

// The answers that are listed face up.
pub fn found(tab: BrowserTab) -> List<Text> { tab.texts(css(".found")) }

// The same, followed by a "?" for each that's face down.
pub fn answers(tab: BrowserTab) -> List<Text> { tab.texts(css(".answers li")) }

pub fn remark(tab: BrowserTab) -> Text { tab.texts(css(".remark")).join("") }

// What's announced, but isn't on the screen.
pub fn announced(tab: BrowserTab) -> Text { tab.texts(css(".sr-only[role=status]")).join("") }

// The stars that are lit in the applause, which shows while the display has a win.
pub fn earned(tab: BrowserTab) -> List<Text> { tab.texts(css(".star-list li.earned")) }

// The small digits that are lit under each position, such as "0268".
pub fn candidates(tab: BrowserTab) -> List<Text> {
  List.filled_by(tab.count(css(".place")), position => {
    place = ".place:nth-of-type({position + 1})"
    List
      .filled_by(10, digit => "{digit}")
      .filter(digit => tab.count(css("{place} .possible[data-digit='{digit}']")) == 1)
      .join("")
  })
}

// The digits that the stencils are drawn as, such as "3_7".
pub fn stencils(tab: BrowserTab) -> Text {
  List
    .filled_by(tab.count(css(".place")), position => {
      stencil = css(".place:nth-of-type({position + 1}) .stencil")
      if tab.count(stencil) == 0 { return "_" }
      drawn = tab.attribute(stencil, "d")
      digit = all_digits.first_where(it => drawn == bars_path(form(it), 100.0))
      "{digit else panic("a stencil isn't a digit")}"
    })
    .join("")
}

// The positions that are crossed out, counted from 1.
pub fn clashing(tab: BrowserTab) -> List<Int> {
  List
    .filled_by(tab.count(css(".place")), position => position + 1)
    .filter(number => tab.is_visible(css(".place:nth-of-type({number}) .cross")))
}

// The pad's two lines, or none while it's closed.
pub fn tally(tab: BrowserTab) -> List<Text> { tab.texts(css(".pad-tally span")) }

// The position that's chosen on the pad, counted from 1, or none while it's closed.
pub fn chosen(tab: BrowserTab) -> Int? {
  [1, 2, 3, 4, 5, 6].first_where(it => tab.count(css("#position-{it}[aria-pressed=true]")) == 1)
}

// The pieces that look selected, by a band along the wire, a lit cell or a loose piece's handle.
pub fn marked(tab: BrowserTab) -> List<Int> {
  List.filled_by(tab.count(css(".piece")), index => index + 1).filter(number => {
    tint = ".tint-{number - 1}"
    tab.is_visible(css("{tint} .grip, {tint}.cell.selected, {tint}.handle"))
  })
}

pub fn press_keys(tab: BrowserTab, keys: Str) {
  for key in keys.words() { tab.press(key) }
}

// Points at the display. `x` and `y` are in bars from the top left joint of the first digit, and
// the display is centered on a stage that's 1200 wide.
pub fn point_on_display(tab: BrowserTab, x: F64, y: F64) {
  left = 600.0 - 50.0 * F64(2 * tab.count(css(".place")) - 1)
  tab.point_at(css("#stage"), left + 100.0 * x, 92.0 + 100.0 * y)
}

// Points at a piece's cell in a tray of up to five.
pub fn point_in_tray(tab: BrowserTab, number: Int) {
  x = 600.0 + 220.0 * (F64(number) - F64(tab.count(css(".cell")) + 1) / 2.0)
  tab.point_at(css("#stage"), x, 626.0)
}

pub fn click_here(tab: BrowserTab) {
  tab.pointer_down()
  tab.pointer_up()
}

pub fn click_in_tray(tab: BrowserTab, number: Int) {
  point_in_tray(tab, number)
  click_here(tab)
}

// Drags a piece from the tray until its center is at this point of the display.
pub fn drag_on(tab: BrowserTab, number: Int, x: F64, y: F64) {
  point_in_tray(tab, number)
  tab.pointer_down()
  point_on_display(tab, x, y)
  tab.pointer_up()
  wait(500ms)
}

// Makes 3 + 4 = 7 in the first round.
pub fn win_first_round(tab: BrowserTab) {
  drag_on(tab, 1, 4.0, 1.0)
  drag_on(tab, 2, 0.5, 0.5)
  for _ in 0..3 { tab.click("Turn") }
  drag_on(tab, 3, 0.5, 1.5)
  tab.click("Turn")
  drag_on(tab, 4, 2.5, 0.5)
}

pub fn open_picker(tab: BrowserTab) { tab.click(css(".round-button")) }

pub fn pick_round(tab: BrowserTab, number: Int) {
  open_picker(tab)
  tab.click(css(".tile strong", text: "Round {number}"))
}

pub fn start_over(tab: BrowserTab) {
  open_picker(tab)
  tab.click("Start over")
  tab.click("Yes, start over")
}
