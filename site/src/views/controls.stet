// The buttons under the stage.
import icons { Drawing, Icon }
import ../session { play }

table Command | label: Str | icon: Drawing {
  turn        | "Turn"     | icons.rotate_cw
  flip        | "Flip"     | icons.flip_horizontal_2
  put_back    | "Put back" | icons.arrow_down_to_line
}

fn is_available(command: Command) -> Bool {
  game = session.game
  match command {
    :turn | :flip => game.selected is not none
    :put_back => game.selected is some(piece) and game.whereabouts(piece) is not :in_tray
  }
}

fn run(command: Command) {
  match command {
    :turn => play(game => game.turn())
    :flip => play(game => game.flip())
    :put_back => play(game => game.put_back())
  }
}

pub view Controls() {
  <div class="controls">
    <div role="group" aria-label="The selected piece">
      for command in [Command.turn, :flip, :put_back] { <Control command={command}/> }
    </div>
  </div>
}

view Control(command: Command) {
  <button disabled={not is_available(command)} on.click={run(command)}>
    <Icon name={command.icon}/>
    {command.label}
  </button>
}
