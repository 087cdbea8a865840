// Chooses a pair's series resistor.
import ./boards { Board, SeriesResistor, Stray }
import ./datasheets { Amplifier, Crystal, Hertz }
import ./sweeps
import ./verdicts { RequiredMargin }

const e24: List<Int> = [
  10, 11, 12, 13, 15, 16, 18, 20, 22, 24, 27, 30, 33, 36, 39, 43, 47, 51, 56, 62, 68, 75, 82, 91,
]

// No resistor, and then the E24 values from 10 Ω to 1 MΩ, in rising order.
pub const candidates: List<SeriesResistor> = list_candidates()

fn list_candidates() -> List<SeriesResistor> {
  var all: List<SeriesResistor> = [0]
  for decade in [1, 10, 100, 1_000, 10_000] {
    for value in e24 { all.push(value * decade) }
  }

  all.push(1_000_000)
  all
}

// Returns the smallest candidate with which the pair passes, or 0 if there's none. They're tried in
// turn, since a larger resistor can lose the margin that a smaller one has.
pub fn choose(
  crystal: Crystal,
  amplifier: Amplifier,
  stray_ff: Stray,
  required: RequiredMargin,
) -> SeriesResistor {
  // A candidate that fails nearly always does so at the top of the band, so that's tried first.
  downward = sweeps.frequencies(crystal.band).reversed()
  for series_resistor_ohm in candidates {
    board = Board { stray_ff, series_resistor_ohm }
    if passes(crystal, amplifier, board, required, downward) { return series_resistor_ohm }
  }

  0
}

// It stops at the first point that fails, where a sweep would work out all of them.
fn passes(
  crystal: Crystal,
  amplifier: Amplifier,
  board: Board,
  required: RequiredMargin,
  frequencies: [Hertz],
) -> Bool {
  frequencies.all(hz => {
    verdicts.passes_at(crystal, sweeps.point_at(crystal, amplifier, board, hz), required)
  })
}
