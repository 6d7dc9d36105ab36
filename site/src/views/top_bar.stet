// The name of the show, the round's question, and the buttons that aren't moves.
import icons { Icon }
import ../game/rounds
import ../session
import ../sound
import ./answers { Answers }
import ./help { Help }
import ./round_picker { RoundPicker }
import ./stars { Stars }

pub view TopBar() {
  var is_picking = false
  var is_helping = false

  <header class="top-bar">
    <h1 class="logo"><span>"Bent Wire"</span> " " <span>"Arithmetic"</span></h1>
    <div class="question">
      <h2 class="demand">{session.board.question.demand}</h2>
      <Answers/>
    </div>
    <div class="top-buttons">
      <button class="round-button" aria-haspopup="dialog" on.click={@is_picking = true}>
        {rounds.title(session.round.number)}
        <Stars record={session.record}/>
        <Icon name={icons.chevron_down}/>
      </button>
      <button
        class="icon"
        aria-label="Sound"
        aria-pressed={not sound.is_muted}
        on.click={sound.toggle()}
      >
        <Icon name={if sound.is_muted { icons.volume_x } else { icons.volume_2 }}/>
      </button>
      <button class="icon" aria-label="How to play" on.click={@is_helping = true}>
        <Icon name={icons.circle_question_mark}/>
      </button>
    </div>
  </header>
  if @is_helping { <Help on.close={@is_helping = false}/> }
  if @is_picking { <RoundPicker on.close={@is_picking = false}/> }
}
