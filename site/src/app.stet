import ./game/host
import ./session
import ./views/controls { Controls }
import ./views/stage { Stage }

view Page() {
  live remark = host.remark(session.game)

  <main class="studio dark">
    <h2 class="demand">{session.board.question.demand}</h2>
    <Stage/>
    <p class="remark tone-{@remark.tone.name}" role="status">{@remark.text}</p>
    <Controls/>
  </main>
}
