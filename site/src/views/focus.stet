// The focus selects a piece only when the player has moved it there, as with Tab.
import widgets/shortcuts
import ../session { play }
import ./pointer

pub type FocusNews = came_to(piece: Int) | mouse_down_on(piece: Int) | tab_key

// The piece that the browser may give the focus to unasked.
var expected: Int? = none

pub fn hear(news: FocusNews) {
  // During a press, selecting is up to the tap or the drag.
  if news is :came_to(piece) and @expected != piece and not pointer.is_pressing() {
    play(game => game.select(piece))
  }

  @expected = match news {
    // The browser gives the focus back to this one when the window returns or a dialog closes.
    :came_to(piece) => piece

    // This one is about to get it. After a finger's tap, that can be any piece that's near.
    :mouse_down_on(piece) => piece

    // Wherever the focus goes next is the player's choice, even if it's where it last was.
    :tab_key => none
  }
}

// Tab may be pressed anywhere on the page.
pub fn hear_key(event: KeyEvent) {
  if shortcuts.keys_of(event) is some("tab" | "shift+tab") { hear(:tab_key) }
}
