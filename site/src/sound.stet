// Plays the moves' notes, unless the sound is switched off.
import browser
import storage
import ./hoop { Step }
import ./tune { Note, notes_for }

live preference = storage.slot("sound", true)
pub live is_on = @preference.value

pub fn toggle() { @preference.set(not @is_on) }

// A browser allows sound only after a click or a key press, so this is called when a person picks.
pub fn wake() {
  if @is_on { Speaker.wake() }
}

pub fn play(step: Step) {
  if @is_on { Speaker.play(notes_for(step)) }
}

// This is a port so that a test can listen.
pub port Speaker {
  wake()
  play(notes: [Note])
}

var audio: AudioContext? = none

pub data BrowserSpeaker {}

pub BrowserSpeaker is Speaker {
  fn wake(self) {
    if sound.audio is none and window.supports("AudioContext") { sound.audio = AudioContext() }
  }

  fn play(self, notes: [Note]) {
    context = sound.audio else return
    for note in notes { pluck(context, note) }
  }
}

fn pluck(context: AudioContext, note: Note) {
  start = context.current_time + note.delay
  end = start + note.length
  tone = OscillatorNode(context, type: :triangle)
  tone.frequency.set_value_at_time(note.frequency(), start)
  if note.goes_slack { tone.frequency.exponential_ramp_to_value_at_time(40.0, end) }

  fader = GainNode(context)
  fader.gain.set_value_at_time(note.volume, start)
  fader.gain.exponential_ramp_to_value_at_time(0.001, end)
  tone.connect(fader)
  fader.connect(context.destination)
  tone.start(start)
  tone.stop(end)
}
