import test_tabs { BrowserTab, css, open_tab, wait }
import ../page_helpers { anything, candidates, press_keys }

with test_tabs

// The middle of the box round a piece's glow, in the stage's units. A wire's ends stop short, so
// the box leans 9 units toward a bend, which tells the ways round apart.
fn drawn_center(tab: BrowserTab, number: Int) -> Text {
  wait(1s)
  (box, stage) = (tab.bounding_box(css("#piece-{number} .gas")), tab.bounding_box(css("#stage")))
  x = (box.x + box.width / 2.0 - stage.x) * 1200.0 / stage.width
  y = (box.y + box.height / 2.0 - stage.y) * 1200.0 / stage.width
  "{x.to_fixed(0)} {y.to_fixed(0)}"
}

test "a wire is drawn on the bars that it counts for, however it's been turned" {
  set_time_limit(120s)
  tab = open_tab("/?round=6")
  press_keys(tab, "1")

  // The first digit's center is at 300 192.
  for (keys, center, could_become) in [
    ("r right", "309 201", "0389"),
    ("f", "291 201", "068"),
    ("r r", "309 183", "03789"),
    ("f", "291 183", "068"),
    ("r r r r", "291 183", "068"),
    ("right", "491 183", anything),
  ] {
    press_keys(tab, keys)
    expect drawn_center(tab, 1) == center and candidates(tab)[0] == could_become
  }
}

test "nothing that's done at random breaks the page" {
  set_time_limit(120s)
  tab = open_tab("/")
  tab.run_random_steps(50)
}
