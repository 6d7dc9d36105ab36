import ./session
import ./views/controls { Controls, handle_key }
import ./views/stage { Stage }

view Page() {
  <main class="studio dark" on.keydown={handle_key(event)}>
    <h2 class="demand">{session.board.question.demand}</h2>
    <Stage/>
    <p class="remark tone-{session.remark.tone.name}" role="status">{session.remark.text}</p>
    <Controls/>
  </main>
}
