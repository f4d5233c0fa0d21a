// Decides how fast, how loud and where each of a step's notes is played.
import ../rules/grid { column_count }
import ../rules/score { Note, Voice }

// `rate` is the speed at which the voice is played back, and `pan` runs from -1 to 1.
pub data Sound { voice: Voice, rate: F64, gain: F64, pan: F64 }

// However crowded the market is, a step is no louder than one sound with this gain.
const headroom = 1.8

table level(voice: Voice) -> F64 {
  :stall(:basin)    => 0.55
  :stall(:bottles)  => 0.34
  :stall(:zinc)     => 0.62
  :stall(:rice)     => 1.0
  :stall(:calabash) => 0.6
  :stall(:jerrycan) => 0.8
  :tarp             => 0.4
  :gutter           => 0.14
  :thunder          => 1.3
}

spec fn are_in_unison(a: Note, b: Note) -> Bool { a.voice == b.voice and a.cents == b.cents }

spec fn Sound.plays(self, note: Note) -> Bool {
  @voice == note.voice and identical(@rate, rate_of(note.voice, note.cents))
}

pub fn mix(notes: [Note]) -> List<Sound> {
  claim every sound in result { notes.any(note => sound.plays(note)) }
  claim every note in notes { result.any(sound => sound.plays(note)) }
  claim result.size == without_unisons(notes).size

  sounds = without_unisons(notes).map(sound_of)

  // Sounds that differ add up by their power. By their gains, a crowd would be turned down too far.
  total = sounds.sum(sound => sound.gain * sound.gain).sqrt()
  sounds.map(sound => Sound { ..sound, gain: sound.gain * min(headroom / total, 1.0) })
}

// Copies of one note would only add up to a blare, so the hardest struck stands for them all.
fn without_unisons(notes: [Note]) -> List<Note> {
  claim every kept in result { notes.has(kept) }
  claim every note in notes {
    result.any(kept => are_in_unison(kept, note) and kept.force >= note.force)
  }

  claim every later in 0..result.size {
    every earlier in 0..later { not are_in_unison(result[earlier], result[later]) }
  }

  var hardest = Map<(Voice, Int), Note>()
  softest_first = notes.sorted_by(note => note.force)
  for index, note in softest_first {
    invariant every key, kept in hardest {
      key == (kept.voice, kept.cents) and softest_first[..index].has(kept)
    }

    invariant every done in softest_first[..index] {
      hardest.get((done.voice, done.cents)) is some(kept) and kept.force >= done.force
    }

    hardest[(note.voice, note.cents)] = note
  }

  hardest.values()
}

fn rate_of(voice: Voice, cents: Int) -> F64 {
  // A thud or a rattle has no tune to carry, and would lose its weight an octave up.
  is_untuned = voice is :stall(:rice) | :stall(:zinc)
  octaves = F64(cents) / 1200.0 * (if is_untuned { 0.5 } else { 1.0 })
  octaves.exp2()
}

fn sound_of(note: Note) -> Sound {
  Sound {
    voice: note.voice,
    rate: rate_of(note.voice, note.cents),
    gain: level(note.voice) * min(0.45 + 0.18 * F64(note.force).log2(), 1.1),
    pan: 1.1 * (F64(note.column) / F64(column_count - 1) - 0.5),
  }
}
