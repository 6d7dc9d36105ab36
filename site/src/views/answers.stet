// The round's answers, and what to do once one of them is on the display.
import icons { Icon }
import ../game/rounds
import ../session { play }
import ./stars { StarList }

live found = session.record.found
live left_count = session.record.unfound(session.round).size

// Those that haven't been found are shown face down.
pub view Answers() {
  live total = session.round.answers.size

  <div class="answers">
    <p>"{@found.size} of {@total.with_noun("answer", "answers")} found"</p>
    <ul aria-label="Answers">
      for index, answer in @found key index { <li class="found">{answer}</li> }
      for _ in 0..@left_count { <li aria-label="Not found yet">"?"</li> }
    </ul>
  </div>
}

// This takes the place of the tray, which is empty by now.
pub view Applause() {
  live next = rounds.next(session.round.number)

  <section class="applause" aria-label="You won the round">
    <StarList record={session.record}/>
    <p>
      if @left_count > 0 {
        "The same pieces can make {@left_count.with_noun("more true statement", "more true statements")}."
      } else if session.round.answers.size == 1 {
        "That’s the only answer that these pieces have."
      } else {
        "You’ve found every answer that these pieces have."
      }
    </p>
    <div>
      if @left_count > 0 {
        <button on.click={play(game => game.clear())}>"Find another"</button>
      }
      <a class="button primary" href={session.address_of(@next)}>
        "On to {rounds.title(@next).lower_ascii()}"
        <Icon name={icons.arrow_right}/>
      </a>
    </div>
  </section>
}
