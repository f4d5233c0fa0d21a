// Decides how fast, how loud and where each of a step's notes is played.
import ../rules/grid { column_count }
import ../rules/score { Note, Voice }

// `rate` is the speed at which the voice is played back, and `pan` runs from -1 to 1.
pub data Sound { voice: Voice, rate: F64, gain: F64, pan: F64 }

// The gains of one step add up to no more than this, however crowded the market is.
const headroom = 3.0

table level(voice: Voice) -> F64 {
  :stall(:basin)    => 0.55
  :stall(:bottles)  => 0.34
  :stall(:zinc)     => 0.62
  :stall(:rice)     => 1.0
  :stall(:calabash) => 0.6
  :stall(:jerrycan) => 0.8
  :tarp             => 0.4
  :gutter           => 0.14
  :thunder          => 1.3
}

pub fn mix(notes: [Note]) -> List<Sound> {
  sounds = without_unisons(notes).map(sound_of)
  total = sounds.sum(sound => sound.gain)
  sounds.map(sound => Sound { ..sound, gain: sound.gain * min(headroom / total, 1.0) })
}

// Copies of one note would only add up to a blare, so the hardest struck stands for them all.
fn without_unisons(notes: [Note]) -> List<Note> {
  var hardest = Map<(Voice, Int), Note>()
  for note in notes.sorted_by(note => note.force) { hardest[(note.voice, note.cents)] = note }
  hardest.values()
}

fn sound_of(note: Note) -> Sound {
  // A thud or a rattle has no tune to carry, and would lose its weight an octave up.
  is_untuned = note.voice is :stall(:rice) | :stall(:zinc)
  octaves = F64(note.cents) / 1200.0 * (if is_untuned { 0.5 } else { 1.0 })
  Sound {
    voice: note.voice,
    rate: octaves.exp2(),
    gain: level(note.voice) * min(0.45 + 0.18 * F64(note.force).log2(), 1.1),
    pan: 1.1 * (F64(note.column) / F64(column_count - 1) - 0.5),
  }
}
