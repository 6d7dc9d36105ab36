// Plays the cues, unless the player has turned the sound off.
import browser
import storage
import ./game/cues { Note }

const middle_c_hertz = 261.63

live muted = storage.slot("muted", false)
pub live is_muted = @muted.value

pub fn toggle() { @muted.set(not @is_muted) }

pub fn play(notes: [Note]) {
  if not @is_muted { Speaker.play(notes) }
}

pub port Speaker {
  play(notes: [Note])
}

pub data WebAudio {}

pub WebAudio is Speaker {
  fn play(self, notes: [Note]) { strike_all(notes) }
}

// A browser allows sound only after a click or a key press, so this is made for the first note.
var audio: AudioContext? = none

fn strike_all(notes: [Note]) {
  if not window.supports("AudioContext") { return }
  context = @audio else AudioContext()
  @audio = context
  for note in notes { strike(context, note) }
}

fn strike(context: AudioContext, note: Note) {
  start = context.current_time + note.start
  frequency = middle_c_hertz * (F64(note.pitch) / 12.0).exp2()
  tone = OscillatorNode(
    context,
    frequency: frequency,
    type: if note.is_harsh { :sawtooth } else { :triangle },
  )
  volume = GainNode(context)
  volume.gain.set_value_at_time(if note.is_harsh { 0.06 } else { 0.14 }, start)
  volume.gain.exponential_ramp_to_value_at_time(0.001, start + note.length)
  tone.connect(volume)
  volume.connect(context.destination)
  tone.start(start)
  tone.stop(start + note.length)
}
