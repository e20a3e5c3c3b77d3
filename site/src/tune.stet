// The notes for a move. They're on a pentatonic scale, so any two moves sound well together.
import ./hoop { Step }

const semitones = [0, 2, 4, 7, 9]
const lowest_frequency = 196.0
const most_chimes = 8

// The degree counts up the scale, and the times are in seconds.
pub data Note { degree: Int, delay: F64 = 0.0, length: F64, volume: F64, goes_slack: Bool = false }

pub fn Note.frequency(self) -> F64 {
  octaves = F64(@degree / semitones.size) + F64(semitones[@degree % semitones.size]) / 12.0
  lowest_frequency * octaves.exp2()
}

pub fn notes_for(step: Step) -> List<Note> {
  if step.outcome is :snaps(_) {
    return [Note { degree: 9, length: 0.5, volume: 0.2, goes_slack: true }]
  }

  // A longer skip is a lower pluck, and each crossing chimes above the last.
  var notes: List<Note> = [Note { degree: 6 - step.die, length: 0.7, volume: 0.18 }]
  for i in 0..min(step.crossed.size, most_chimes) {
    notes.push(Note { degree: 10 + i, delay: 0.15 + 0.06 * F64(i), length: 0.25, volume: 0.04 })
  }

  if step.outcome is :closes(_, _) {
    for i, degree in [5, 7, 8, 10, 12] {
      notes.push(Note { degree, delay: 0.3 + 0.09 * F64(i), length: 1.4, volume: 0.09 })
    }
  }

  notes
}
