// The commands, with their buttons and their keys.
import icons { Drawing, Icon }
import widgets/shortcuts { Keys }
import ../rules/digits { Digit }
import ../session { play }
import ../session/hinting
import ../session/pencilling
import ./pad

pub table Command   | label: Str                  | keys: Keys    | icon: Drawing? {
  turn              | "Turn"                      | "r"           | icons.rotate_cw
  flip              | "Flip"                      | "f"           | icons.flip_horizontal
  next_spot         | "Move to the next spot"     | "right"       | none
  previous_spot     | "Move to the previous spot" | "left"        | none
  put_back          | "Put back"                  | "backspace"   | icons.arrow_down_to_line
  let_go            | "Let go"                    | "escape"      | none
  undo              | "Undo"                      | "mod+z"       | icons.undo_2
  redo              | "Redo"                      | "mod+shift+z" | icons.redo_2
  clear             | "Clear"                     | "c"           | icons.eraser
  hint              | "Hint"                      | "h"           | icons.lightbulb
  pencil            | "Pencil"                    | "p"           | icons.pencil
  next_position     | "Next position"             | "right"       | none
  previous_position | "Previous position"         | "left"        | none
  blank             | "Blank"                     | "backspace"   | icons.delete
  rub_out_all       | "Rub out all"               | ""            | icons.trash_2
  close_pad         | "Done"                      | "escape"      | icons.check
}

pub const all_shortcuts =
  Command.all.map(id => shortcuts.Command { id, label: id.label, keys: id.keys })

// No piece is selected while the pad is open, so its commands can have the same keys as a piece's.
pub fn Command.is_for_pad(self) -> Bool {
  self is :next_position | :previous_position | :blank | :rub_out_all | :close_pad
}

var listener = shortcuts.Listener()

fn is_available(command: Command) -> Bool {
  game = session.game
  match command {
    :turn | :flip | :next_spot | :previous_spot | :let_go => game.selected is not none
    :put_back => game.selected is some(piece) and game.whereabouts(piece) is not :in_tray
    :undo => game.can_undo()
    :redo => game.can_redo()
    :clear => game.board.placed_count() > 0
    :hint | :pencil => not session.is_won
    :next_position | :previous_position | :close_pad => pencilling.is_pad_open
    :blank => pencilling.chosen is some(position) and game.pencil.digits[position] is not none
    :rub_out_all => pencilling.is_pad_open and not game.pencil.is_blank()
  }
}

fn run(command: Command) {
  match command {
    :turn => play(game => game.turn())
    :flip => play(game => game.flip())
    :next_spot => session.step(true)
    :previous_spot => session.step(false)
    :put_back => play(game => game.put_back())
    :let_go => play(game => game.select(none))
    :undo => play(game => game.undo())
    :redo => play(game => game.redo())
    :clear => play(game => game.clear())
    :hint => hinting.give_hint()
    :pencil if not pencilling.is_pad_open => {
      pencilling.open_pad()
      pad.focus_chosen()
    }
    :pencil | :close_pad => {
      pencilling.close_pad()
      Window.focus("command-pencil")
    }
    :next_position | :previous_position => {
      pencilling.choose_neighbor(command == :next_position)
      pad.focus_chosen()
    }
    :blank => pencilling.write(none)
    :rub_out_all => play(game => game.rub_out_all())
  }
}

// The number keys pencil while the pad is open. Otherwise they select the pieces, in their order in
// the tray.
pub fn handle_key(event: KeyEvent) {
  keys = shortcuts.keys_of(event) else return

  // If Escape is held, its first press may have been to close a dialog.
  if keys == "escape" and event.repeat { return }
  if keys.parse_digits(10) is some(number) {
    if pencilling.is_pad_open {
      pencilling.write(Digit(number))
      pad.focus_chosen()
    } else if 1 <= number <= session.board.wires.size {
      play(game => game.select(number - 1))
      Window.focus("piece-{number}")
    }
  } else if @listener.press(event, all_shortcuts.filter(it => is_available(it.id)))
      is some(command) {
    run(command)
  }
}

pub view Controls() {
  <div class="controls">
    if pencilling.is_pad_open {
      <div role="group" aria-label="The pencil">
        for command in [Command.blank, :rub_out_all, :close_pad] { <Control command={command}/> }
      </div>
    } else {
      <div role="group" aria-label="The selected piece">
        for command in [Command.turn, :flip, :put_back] { <Control command={command}/> }
      </div>
    }
    <div role="group" aria-label="The whole display">
      for command in [Command.undo, :redo, :clear, :hint, :pencil] { <Control command={command}/> }
    </div>
  </div>
}

view Control(command: Command) {
  <button
    id="command-{command.name}"
    disabled={not is_available(command)}
    aria-expanded={if command == :pencil { pencilling.is_pad_open }}
    on.click={run(command)}
  >
    if command.icon is some(icon) { <Icon name={icon}/> }
    {command.label}
    if command.keys.size == 1 { <kbd aria-hidden="true">{command.keys.upper_ascii()}</kbd> }
  </button>
}
