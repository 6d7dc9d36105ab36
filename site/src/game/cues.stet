// The tune that goes with each move.
import ../rules/board { Board }

// `pitch` is in semitones above middle C, and the times are in seconds.
pub data Note { pitch: Int, start: F64 = 0.0, length: F64 = 0.25, is_harsh: Bool = false }

// Each piece that goes on sounds one step higher up this scale.
const scale: List<Int> = [0, 2, 4, 7, 9, 12, 14, 16, 19]

const fanfare: List<Note> = [
  Note { pitch: 7 },
  Note { pitch: 12, start: 0.11 },
  Note { pitch: 16, start: 0.22 },
  Note { pitch: 19, start: 0.33 },
  Note { pitch: 16, start: 0.55, length: 1.2 },
  Note { pitch: 19, start: 0.55, length: 1.2 },
  Note { pitch: 24, start: 0.55, length: 1.2 },
]

const buzzer: List<Note> = [
  Note { pitch: -14, length: 0.3, is_harsh: true },
  Note { pitch: -17, start: 0.16, length: 0.45, is_harsh: true },
]

const taken_off: List<Note> = [Note { pitch: -5, length: 0.14 }]

pub fn tune(before: Board, after: Board) -> List<Note> {
  count = after.placed_count()
  match after.verdict() {
    :correct(_) => fanfare
    :untrue(_) | :broken_digit => buzzer
    :unfinished if count < before.placed_count() or count == 0 => taken_off
    :unfinished => [Note { pitch: scale[count - 1] }]
  }
}
