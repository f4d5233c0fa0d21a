// Turns what happens on a step into the notes that are heard.
import ./grid { Column, Terrace, column_count, terrace_count }
import ./hit { Hit }
import ./market { Ware }
import ./performance { Beat }
import ./storm { thunder_at }
import ./tarp { Tarp }
import ./tuning { Tuning }

pub type Voice = stall(Ware) | tarp | gutter | thunder

// `column` places a note between the speakers, and `force` is how hard it's struck, in cups.
pub data Note { voice: Voice, cents: Int, column: Column, force: Int }

pub fn notes(beat: Beat, tuning: Tuning) -> List<Note> {
  claim every note in result { has_cause(note, beat, tuning) and note.force > 0 }
  claim every hit in beat.hits { result.any(note => is_sound_of(note, hit, tuning)) }
  claim every column, cups in beat.gutter {
    if cups > 0 {
      result.any(note => note.voice == :gutter and note.column == column)
    }
  }

  // Nothing sounds twice, and no clap is left out.
  spec claps = if thunder_at(beat.step) is none { 0 } else { 1 }
  claim result.count(note => note.voice == :thunder) == claps
  claim result.size == beat.hits.size + beat.gutter.count(cups => cups > 0) + claps

  var heard = beat.hits.map(hit => note_for(hit, tuning))
  for column, cups in beat.gutter {
    invariant heard.size == beat.hits.size + beat.gutter[..column].count(it => it > 0)

    if cups > 0 {
      heard.push(Note { voice: :gutter, cents: 0, column, force: cups })
    }
  }

  if thunder_at(beat.step) is some(bars_left) { heard.push(thunderclap(bars_left)) }
  heard
}

// Only the thunder can sound without water landing on something.
spec fn has_cause(note: Note, beat: Beat, tuning: Tuning) -> Bool {
  match note.voice {
    :stall(_) | :tarp => beat.hits.any(hit => is_sound_of(note, hit, tuning))
    :gutter => beat.gutter[note.column] > 0
    :thunder => thunder_at(beat.step) is not none
  }
}

// A stall's pitch is its terrace's, and a tarp's is set by its load.
spec fn is_sound_of(note: Note, hit: Hit, tuning: Tuning) -> Bool {
  note.column == hit.spot.column and match hit.surface {
    :stall(ware) => note.voice == :stall(ware) and note.cents == tuning.cents(hit.spot.terrace)
    :tarp(tarp, load) => note.voice == :tarp and note.cents == drum_cents(tarp, load, tuning)
  }
}

fn note_for(hit: Hit, tuning: Tuning) -> Note {
  // A spill strikes harder than as much rain would, so that a fill stands out from the groove.
  force = hit.rain + 2 * hit.spill
  column = hit.spot.column
  match hit.surface {
    :stall(ware) => Note {
      voice: :stall(ware),
      cents: tuning.cents(hit.spot.terrace),
      column,
      force,
    }
    :tarp(tarp, load) => Note { voice: :tarp, cents: drum_cents(tarp, load, tuning), column, force }
  }
}

// As it fills, a tarp walks down the same notes as the terraces.
fn drum_cents(tarp: Tarp, load: Int, tuning: Tuning) -> Int {
  tuning.cents(min(load, tarp.capacity()) * (terrace_count - 1) / tarp.capacity())
}

pub proof fn a_tarp_drums_lower_as_it_sags(tarp: Tarp, less: Size, more: Size, tuning: Tuning) {
  claim if less <= more {
    drum_cents(tarp, more, tuning) <= drum_cents(tarp, less, tuning)
  }

  claim drum_cents(tarp, tarp.capacity(), tuning) < drum_cents(tarp, 0, tuning)
}

pub proof fn a_tarp_drops_a_note_for_each_fifth_that_it_fills(
  tarp: Tarp,
  load: Size,
  fifths: Terrace,
  tuning: Tuning,
) {
  full = tarp.width * tarp.width
  claim if fifths * full <= 5 * load < (fifths + 1) * full {
    drum_cents(tarp, load, tuning) == tuning.cents(fifths)
  }

  claim if load >= full { drum_cents(tarp, load, tuning) == 0 }
}

// The storm comes in from the sea on the left, and each clap is nearer, sharper and louder.
fn thunderclap(bars_left: Int) -> Note {
  Note {
    voice: :thunder,
    cents: -120 * bars_left,
    column: lightning_column(bars_left),
    force: 9 - 2 * bars_left,
  }
}

pub fn lightning_column(bars_left: Int) -> Column { column_count / 2 - 2 * bars_left }
