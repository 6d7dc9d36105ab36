// The round's answers, and what to do once one of them is on the display.
import browser
import icons { Icon }
import widgets/floating { Placement }
import widgets/menus { Popover }
import ../game/rounds
import ../session { play }
import ../session/address { address_of }
import ./stars { StarList }

live found = session.record.face_up()
live left_count = session.record.unfound(session.round).size

// Those that haven't been found are shown face down, if there's room. When there's none for those
// that have, the count becomes a button that lists them.
pub view Answers() {
  var is_wrapping = false
  live is_crowded = @is_wrapping and not @found.is_empty()
  live count = "{@found.size} of {session.round.answers.size.with_noun("answer", "answers")} found"

  // The list keeps its place while it's hidden, so this also hears when it fits again.
  fn watch(list: HTMLElement) {
    row = list.parent_element else panic("the list is in its row")
    ResizeObserver(_ => @is_wrapping = list.offset_height > row.client_height).observe(list)
  }

  <div class="answers" class.crowded={@is_crowded}>
    <div class="so-far">
      <p class="count">{@count}</p>
      if not @found.is_empty() { <FoundList on.mount={watch(element)}/> }
    </div>
    if @left_count > 0 {
      <ul class="answer-list face-down" aria-label="Other answers">
        for _ in 0..@left_count { <li aria-label="Not found yet">"?"</li> }
      </ul>
    }
    if @is_crowded {
      <Popover popup_label="Answers found" placement={Placement { align: :center }}>
        view label() {
          <span class="count">{@count}</span>
          <Icon name={icons.chevron_down}/>
        }
        <FoundList/>
      </Popover>
    }
  </div>
}

view FoundList(...ul) {
  <ul class="answer-list" aria-label="Answers" ...>
    for index, answer in @found key index { <li class="found">{answer}</li> }
  </ul>
}

// This takes the place of the tray, which is empty by now.
pub view Applause() {
  live next = rounds.next(session.round.number)

  <section class="applause" aria-label="You won the round">
    <StarList record={session.record}/>
    <p>
      if @left_count > 0 {
        "The same pieces can make {@left_count.with_noun("more true statement", "more true statements")}."
      } else if session.round.answers.size == 1 {
        "That’s the only answer that these pieces have."
      } else {
        "You’ve found every answer that these pieces have."
      }
    </p>
    <div>
      if @left_count > 0 {
        <button on.click={play(game => game.find_another())}>"Find another"</button>
      }
      <a class="button primary" href={address_of(@next)}>
        "On to {rounds.title(@next).lower_ascii()}"
        <Icon name={icons.arrow_right}/>
      </a>
    </div>
  </section>
}
