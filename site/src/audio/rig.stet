// The Web Audio graph that sounds are played through.
import browser

import ../rules/score { Voice }
import ./mix { Sound }
import ./synth { resampled, sample_rate }
import ./voices { recipe_for, street, voices }

// Every voice, synthesized once and ready to play.
pub type Kit { buffers: Map<Voice, AudioBuffer> }

pub fn Kit.new() -> Kit {
  Kit { buffers: Map.of(voices, voice => (voice, voice_buffer(voice))) }
}

// `at` is a time on the clock of the output's context.
pub fn Kit.play(self, sound: Sound, at: F64, output: AudioNode) {
  context = output.context
  source = AudioBufferSourceNode(context, buffer: @buffers[sound.voice], playback_rate: sound.rate)
  volume = GainNode(context, gain: sound.gain)
  panner = StereoPannerNode(context, pan: sound.pan)
  source.connect(volume)
  volume.connect(panner)
  panner.connect(output)
  source.start(at)
}

// Returns the node to play into. It adds the street's echo on the way to the context's destination.
pub fn open_street(context: BaseAudioContext) -> GainNode {
  input = GainNode(context, gain: 0.3)
  echo = ConvolverNode(context, buffer: echo_buffer(context))
  echo_level = GainNode(context, gain: 0.3)
  limiter = WaveShaperNode(context, curve: soft_limit())

  input.connect(limiter)
  input.connect(echo)
  echo.connect(echo_level)
  echo_level.connect(limiter)
  limiter.connect(context.destination)
  input
}

// This rounds off the loudest peaks. A compressor would take the force out of the downpour.
fn soft_limit() -> List<F64> {
  List.filled_by(1025, index => 0.97 * (1.5 * (F64(index) / 512.0 - 1.0)).sin())
}

fn voice_buffer(voice: Voice) -> AudioBuffer {
  wave = recipe_for(voice).render()
  buffer = AudioBuffer(length: wave.size, sample_rate: sample_rate)
  buffer.copy_to_channel(wave, 0)
  buffer
}

// Each ear gets its own noise. A convolver takes only a buffer that's at its context's rate.
fn echo_buffer(context: BaseAudioContext) -> AudioBuffer {
  left = resampled(street.render(seed: 11), context.sample_rate)
  right = resampled(street.render(seed: 12), context.sample_rate)
  buffer = context.create_buffer(2, left.size, context.sample_rate)
  buffer.copy_to_channel(left, 0)
  buffer.copy_to_channel(right, 1)
  buffer
}
