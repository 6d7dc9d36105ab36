// A dialog with every round of the show, and the encores so far.
import icons { Icon }
import widgets/dialog
import ../game/record { Star }
import ../game/rounds { RoundNumber, show_length }
import ../session
import ../session/address { address_of }
import ../session/saving
import ./panel { Panel }
import ./stars { Stars }

const acts: List<Text> = ["Warm-up", "Main game", "Grand final"]
const act_length = show_length / acts.size

pub view RoundPicker(on.close) {
  <Panel title="Pick a round" on.close={on.close()}>
    <p class="star-total">
      "You have {saving.progress.show_star_count()} of the show’s {show_length * Star.all.size} stars."
    </p>
    <StartOver on.done={on.close()}/>
    for act, name in acts key act {
      <h3>{name}</h3>
      <div class="tiles">
        for index in 0..act_length {
          <Tile number={act * act_length + index + 1} on.pick={on.close()}/>
        }
      </div>
    }
    <h3>"Encores"</h3>
    <div class="tiles">
      for number in saving.progress.encores() { <Tile number={number} on.pick={on.close()}/> }
    </div>
  </Panel>
}

view StartOver(on.done) {
  live name = rounds.title(session.round.number).lower_ascii()

  action ask() {
    skip if running

    is_sure = await dialog.confirm(
      "Start {@name} over?",
      detail: "Its pieces go back to the tray, its pencil is rubbed out and its answers go face "
        + "down. You keep your stars.",
      accept: "Yes, start over",
      is_destructive: true,
    )

    if not is_sure { return }
    session.start_over()
    await on.done()
  }

  <div class="start-over">
    <p id="in-play">"You’re playing {@name}."</p>
    <button
      aria-haspopup="dialog"
      aria-describedby="in-play"
      disabled={not session.can_start_over}
      on.click={ask()}
    >
      <Icon name={icons.rotate_ccw}/>
      "Start over"
    </button>
  </div>
}

view Tile(number: RoundNumber, on.pick) {
  live record = saving.progress.record(number)
  live question = rounds.question_of(number)

  <a
    class="tile"
    class.solved={@record.has(:won)}
    href={address_of(number)}
    aria-current={if number == session.round.number { "page" }}
    on.click={on.pick()}
  >
    <strong>{rounds.title(number)}</strong>
    <span class="blanks" aria-hidden="true">{@question.blanks()}</span>
    <Stars record={@record}/>
  </a>
}
