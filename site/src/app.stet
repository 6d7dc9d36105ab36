import widgets/dialog { ConfirmDialog }
import ./game/game { Game }
import ./game/progress { Progress }
import ./game/rounds
import ./rules/hints
import ./session
import ./session/aside
import ./session/hinting
import ./sound { Speaker, WebAudio }
import ./views/controls { Controls, handle_key }
import ./views/focus
import ./views/stage { Stage }
import ./views/top_bar { TopBar }

with Speaker = WebAudio {}

// There's no way to a hint but the one that records it.
claim never uses hints.hint except [hinting.give_hint]
claim never uses hints.hint_with except [hinting.give_hint]
claim never uses Game.follow except [hinting.give_hint]

// Starting over can't be undone, so it takes a yes.
claim before session.start_over() { dialog.confirm returned true }
claim never uses Progress.start_over except [session.start_over]

fn hear_key(event: KeyEvent) {
  focus.hear_key(event)
  handle_key(event)
}

view Page() {
  <main class="studio dark" on.keydown={hear_key(event)}>
    <title>"{rounds.title(session.round.number)} · Bent Wire Arithmetic"</title>
    <TopBar/>
    <Stage/>
    <p class="remark tone-{aside.remark.tone.name}" role="status">{aside.remark.text}</p>
    <p class="sr-only" role="status">{aside.remark.unseen}</p>
    <Controls/>
    <ConfirmDialog/>
  </main>
}
