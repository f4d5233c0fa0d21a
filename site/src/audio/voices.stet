// What each thing in the market sounds like. The lowest terrace is tuned to D.
import ../rules/market { Ware }
import ../rules/score { Voice }
import ./synth { Mode, Noise, Recipe }

const low_d = 73.416

pub const voices: List<Voice> =
  Ware.all.map(ware => Voice.stall(ware)) + [Voice.tarp, Voice.gutter, Voice.thunder]

pub table recipe_for(voice: Voice) -> Recipe {
  :stall(:basin)    => basin
  :stall(:bottles)  => bottles
  :stall(:zinc)     => zinc
  :stall(:rice)     => rice
  :stall(:calabash) => calabash
  :stall(:jerrycan) => jerrycan
  :tarp             => tarp
  :gutter           => gutter
  :thunder          => thunder
}

fn mode(ratio: F64, gain: F64, decay: F64) -> Mode { Mode { ratio, gain, decay } }

// The tick of the drop itself.
const tick = Noise { low: 2000.0, high: 9000.0, gain: 0.7, decay: 0.004 }

// No basin is quite round, so two of its modes are close together, and shimmer.
const basin = Recipe {
  pitch: 4.0 * low_d,
  modes: [
    mode(1.0, 1.0, 0.5), mode(1.007, 0.35, 0.42), mode(2.0, 0.35, 0.28), mode(2.98, 0.3, 0.17),
    mode(5.2, 0.16, 0.07),
  ],
  noises: [tick],
}

const bottles = Recipe {
  pitch: 8.0 * low_d,
  modes: [mode(1.0, 1.0, 0.19), mode(2.76, 0.35, 0.07), mode(5.4, 0.2, 0.025)],
  noises: [tick],
}

const zinc = Recipe {
  pitch: 3.0 * low_d,
  modes: [
    mode(1.0, 0.35, 0.035), mode(2.43, 0.22, 0.05), mode(4.11, 0.16, 0.06), mode(7.37, 0.1, 0.05),
  ],
  noises: [Noise { low: 1500.0, high: 8500.0, gain: 3.4, decay: 0.065, flutter: 52.0 }],
}

const rice = Recipe {
  pitch: 0.75 * low_d,
  bend: 1.9,
  modes: [mode(1.0, 1.0, 0.1), mode(2.1, 0.3, 0.04)],
  noises: [Noise { low: 200.0, high: 1800.0, gain: 1.6, decay: 0.016 }],
}

const calabash = Recipe {
  pitch: 4.0 * low_d,
  bend: 0.04,
  modes: [mode(1.0, 1.0, 0.07), mode(3.95, 0.45, 0.022), mode(6.3, 0.2, 0.009)],
  noises: [Noise { low: 700.0, high: 3500.0, gain: 1.4, decay: 0.007 }],
}

// Its overtones are strong, so that the bass line carries on a phone's speaker.
const jerrycan = Recipe {
  pitch: low_d,
  bend: 0.22,
  modes: [
    mode(1.0, 1.0, 0.22), mode(2.0, 0.65, 0.16), mode(3.0, 0.35, 0.1), mode(5.05, 0.2, 0.045),
  ],
  noises: [Noise { low: 300.0, high: 2000.0, gain: 1.2, decay: 0.01 }],
}

const tarp = Recipe {
  pitch: 2.0 * low_d,
  bend: 0.1,
  modes: [mode(1.0, 1.0, 0.085), mode(1.59, 0.3, 0.03), mode(2.14, 0.2, 0.02)],
  noises: [Noise { low: 900.0, high: 5000.0, gain: 1.2, decay: 0.012 }],
}

const gutter = Recipe {
  pitch: 12.0 * low_d,
  bend: -0.6,
  modes: [mode(1.0, 1.0, 0.028)],
  noises: [Noise { low: 3000.0, high: 10000.0, gain: 1.0, decay: 0.05 }],
}

const thunder = Recipe {
  noises: [
    Noise { low: 300.0, high: 3500.0, gain: 0.9, decay: 0.09, flutter: 31.0 },
    Noise { low: 80.0, high: 520.0, gain: 2.2, decay: 0.45, flutter: 8.3 },
    Noise { low: 28.0, high: 130.0, gain: 6.0, decay: 0.75, flutter: 2.3 },
  ],
}

// The echo of the street, which every sound passes through.
pub const street = Recipe { noises: [Noise { low: 350.0, high: 4500.0, gain: 1.0, decay: 0.22 }] }
