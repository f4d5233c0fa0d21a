import ./grid { Terrace, terrace_count }

// A tuning has a note for each terrace, in cents above the lowest, from the foot of the hill up.
pub table Tuning | label: Str               | rising: [Int; terrace_count] {
  palm_wine      | "Palm wine (bright)"     | [0, 200, 400, 700, 900, 1200]
  harmattan      | "Harmattan (dusky)"      | [0, 300, 500, 700, 1000, 1200]
  hymn           | "Sunday hymn (wide)"     | [0, 400, 700, 1100, 1400, 1900]
  balangi        | "Balangi (off the keys)" | [0, 171, 343, 686, 857, 1200]
}

pub fn Tuning.cents(self, terrace: Terrace) -> Int { @rising[terrace_count - 1 - terrace] }

pub proof fn higher_stalls_sound_higher(tuning: Tuning, upper: Terrace, lower: Terrace) {
  claim if upper < lower { tuning.cents(upper) > tuning.cents(lower) }
}
