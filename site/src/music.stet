// Which notes go with what happens.
import ./score { Score }

// The pitch is in semitones above the A at 440 Hz, and the times are in seconds.
pub data Note { pitch: Int, length: F64, volume: F64, delay: F64 = 0.0 }

const pentatonic = [0, 2, 4, 7, 9, 12, 14, 16, 19, 21, 24]

pub fn Note.frequency(self) -> F64 { 440.0 * (F64(@pitch) / 12.0).exp2() }

// Sorted specks chime, and climb the scale as the hearth empties. Slips thud.
pub fn landing_notes(before: Score, after: Score) -> List<Note> {
  var notes = List<Note>()
  if after.sorted > before.sorted {
    step = 8 * after.sorted / after.total + after.sorted % 3
    notes.push(Note { pitch: pentatonic[step], length: 0.7, volume: 0.05 })
  }

  if after.slips() > before.slips() {
    notes.push(Note { pitch: -20 - after.slips() % 3, length: 0.15, volume: 0.09 })
  }

  notes
}

// There's a note for each star.
pub fn fanfare(stars: Int) -> List<Note> {
  List.filled_by(stars, i => Note {
    pitch: [12, 16, 19][i],
    length: 1.4,
    volume: 0.1,
    delay: 0.18 * F64(i),
  })
}
