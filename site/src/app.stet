import ./game/rounds
import ./session
import ./views/answers { Answers }
import ./views/controls { Controls, handle_key }
import ./views/stage { Stage }

view Page() {
  <main class="studio dark" on.keydown={handle_key(event)}>
    <title>"{rounds.title(session.round.number)} · Bent Wire Arithmetic"</title>
    <div class="question">
      <h2 class="demand">{session.board.question.demand}</h2>
      <Answers/>
    </div>
    <Stage/>
    <p class="remark tone-{session.remark.tone.name}" role="status">{session.remark.text}</p>
    <Controls/>
  </main>
}
