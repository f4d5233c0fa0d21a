import browser

import ../rules/performance { Beat, perform }
import ../rules/piece { Piece }
import ../rules/score { notes }
import ../rules/storm { bar_count, steps_per_bar }
import ./mix { mix }
import ./rig { Kit, open_street }
import ./synth { sample_rate }
import ./wav { wav_file }

// The distant thunder rolls on for nearly this long, and everything else for less.
const ring_seconds = 6.0

// The last bar is dry, so the piece needs less than that to die away.
const ending_seconds = 2.0

// Plays the whole storm as the speakers would, and returns it as a WAV file. Each bar is rendered
// by itself, because a graph with thousands of sounds waiting in it is many times slower.
pub fn record(piece: Piece) -> List<u8> {
  bar_seconds = F64(steps_per_bar) * piece.step_seconds()
  context = offline_context(F64(bar_count) * bar_seconds + ending_seconds)
  (kit, street) = (Kit(), open_street(context))
  beats = perform(piece.market, piece.easing)
  for bar in 0..bar_count {
    first = bar * steps_per_bar
    buffer = await record_bar(beats[first..first + steps_per_bar], piece, kit)
    source = AudioBufferSourceNode(context, buffer: buffer)
    source.connect(street)
    source.start(F64(bar) * bar_seconds)
  }

  rendered = await context.start_rendering()
  wav_file(rendered.get_channel_data(0).list(), rendered.get_channel_data(1).list(), sample_rate)
}

fn record_bar(beats: [Beat], piece: Piece, kit: Kit) -> AudioBuffer {
  context = offline_context(F64(beats.size) * piece.step_seconds() + ring_seconds)
  for index, beat in beats {
    for sound in mix(notes(beat, piece.tuning)) {
      kit.play(sound, F64(index) * piece.step_seconds(), context.destination)
    }
  }

  await context.start_rendering()
}

fn offline_context(seconds: F64) -> OfflineAudioContext {
  OfflineAudioContext(2, (seconds * F64(sample_rate)).round(), sample_rate)
}
