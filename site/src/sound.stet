// Plays the moves' notes, unless the sound is switched off.
import browser
import storage
import ./hoop { Step }
import ./tune { Note, notes_for }

live preference = storage.slot("sound", true)
pub live is_on = @preference.value

// A browser allows sound only after a click or a key press, so this is made when a person picks.
var audio: AudioContext? = none

pub fn toggle() { @preference.set(not @is_on) }

pub fn wake() {
  if @is_on and @audio is none and window.supports("AudioContext") { @audio = AudioContext() }
}

pub fn play(step: Step) {
  if @is_on and @audio is some(context) {
    for note in notes_for(step) { pluck(context, note) }
  }
}

fn pluck(context: AudioContext, note: Note) {
  start = context.current_time + note.delay
  end = start + note.length
  tone = OscillatorNode(context, type: :triangle)
  tone.frequency.set_value_at_time(note.frequency(), start)
  if note.goes_slack { tone.frequency.exponential_ramp_to_value_at_time(40.0, end) }

  fader = GainNode(context)
  fader.gain.set_value_at_time(note.volume, start)
  fader.gain.exponential_ramp_to_value_at_time(0.001, end)
  tone.connect(fader)
  fader.connect(context.destination)
  tone.start(start)
  tone.stop(end)
}
