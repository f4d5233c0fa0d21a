// Makes the sound of something being struck, from fading sine waves and bursts of noise.
import math { tau }
import random

pub const sample_rate = 44100

// One of an object's ways of ringing. It fades to about a third in `decay` seconds.
pub data Mode { ratio: F64, gain: F64, decay: F64 }

// Noise between two frequencies, which shakes `flutter` times a second.
pub data Noise { low: F64, high: F64, gain: F64, decay: F64, flutter: F64 = 0.0 }

// A skin or a bubble starts off its note, by `bend` times its pitch, and settles at once.
pub data Recipe { pitch: F64 = 0.0, bend: F64 = 0.0, modes: List<Mode> = [], noises: List<Noise> }

const bend_seconds = 0.022
const attack_seconds = 0.001

// After this many decay times a sound is too faint to hear.
const audible_decays = 6.0

// The loudest sample is 1 or -1. The noise is seeded, so a recipe always sounds the same.
pub fn Recipe.render(self, seed: Int = 1) -> List<F32> {
  decays = @modes.map(mode => mode.decay) + @noises.map(noise => noise.decay)
  var wave = List.filled(samples_for(decays.max() else 0.0), 0.0)
  for mode in @modes { add_mode(edit wave, mode, @pitch, @bend) }
  for index, noise in @noises { add_noise(edit wave, noise, seed + index) }
  for index in 0..wave.size { wave[index] *= min(seconds_at(index) / attack_seconds, 1.0) }

  peak = wave.map(sample => sample.abs()).max() else 1.0
  wave.map(sample => F32(sample / peak))
}

// The same sound, for a device that plays `rate` samples a second.
pub fn resampled(wave: [F32], rate: F64) -> List<F32> {
  stride = F64(sample_rate) / rate
  List.filled_by((F64(wave.size) / stride).floor().to_int_clamped(), index => {
    place = F64(index) * stride
    at = place.floor().to_int_clamped()
    next = if at + 1 < wave.size { wave[at + 1] } else { 0.0 }
    wave[at] + F32(place - F64(at)) * (next - wave[at])
  })
}

fn seconds_at(index: Int) -> F64 { F64(index) / F64(sample_rate) }
fn samples_for(decay: F64) -> Int { (decay * audible_decays * F64(sample_rate)).to_int_clamped() }

fn add_mode(edit wave: [F64], mode: Mode, pitch: F64, bend: F64) {
  for index in 0..samples_for(mode.decay) {
    time = seconds_at(index)
    bent_time = time + bend * bend_seconds * (1.0 - (-time / bend_seconds).exp())
    wave[index] += mode.gain * (-time / mode.decay).exp()
      * (tau * pitch * mode.ratio * bent_time).sin()
  }
}

fn add_noise(edit wave: [F64], noise: Noise, seed: Int) {
  (top_cut, bottom_cut) = (smoothing(noise.high), smoothing(noise.low))
  var rng = random.new(seed), smooth = 0.0, smoother = 0.0, rumble = 0.0
  for index in 0..samples_for(noise.decay) {
    smooth += top_cut * (2.0 * rng.float() - 1.0 - smooth)
    smoother += top_cut * (smooth - smoother)
    rumble += bottom_cut * (smoother - rumble)

    time = seconds_at(index)
    shake = 0.65 + 0.35 * (tau * noise.flutter * time).cos()
    wave[index] += noise.gain * (-time / noise.decay).exp() * shake * (smoother - rumble)
  }
}

// The coefficient of a one-pole low-pass filter.
fn smoothing(frequency: F64) -> F64 { 1.0 - (-tau * frequency / F64(sample_rate)).exp() }
