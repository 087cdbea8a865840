// Chooses a pair's series resistor.
import ./boards { Board, SeriesResistor, Stray }
import ./datasheets { Amplifier, Crystal, Hertz }
import ./sweeps
import ./verdicts { RequiredMargin }

const e24: List<Int> = [
  10, 11, 12, 13, 15, 16, 18, 20, 22, 24, 27, 30, 33, 36, 39, 43, 47, 51, 56, 62, 68, 75, 82, 91,
]

type Rising = List<SeriesResistor> where it.is_sorted()

// No resistor, and then the E24 values from 10 Ω to 1 MΩ.
pub const candidates: Rising = list_candidates()

fn list_candidates() -> Rising {
  var all: List<SeriesResistor> = [0]
  for decade in [1, 10, 100, 1_000, 10_000] {
    for value in e24 { all.push(value * decade) }
  }

  all.push(1_000_000)
  all
}

// Returns the smallest candidate with which the pair passes, or 0 if there's none. They're tried in
// turn, since a larger resistor can lose the margin that a smaller one has.
pub fn choose(
  crystal: Crystal,
  amplifier: Amplifier,
  stray_ff: Stray,
  required: RequiredMargin,
) -> SeriesResistor {
  claim candidates.has(result)

  // No smaller candidate passes.
  claim every ohms in candidates {
    if ohms < result {
      report_says(false, crystal, amplifier, stray_ff, ohms, required)
    }
  }

  // The pair passes with the answer. Or else that's 0, and no candidate passes.
  claim report_says(true, crystal, amplifier, stray_ff, result, required)
    or (result == 0 and every ohms in candidates {
      report_says(false, crystal, amplifier, stray_ff, ohms, required)
    })

  // A candidate that fails nearly always does so at the top of the band, so that's tried first.
  downward = sweeps.frequencies(crystal.band).reversed()
  for at, series_resistor_ohm in candidates {
    // Each smaller candidate has failed, so the first to pass is the smallest.
    invariant every ohms in candidates[..at] {
      report_says(false, crystal, amplifier, stray_ff, ohms, required)
    }

    board = Board { stray_ff, series_resistor_ohm }
    if passes(crystal, amplifier, board, required, downward) {
      prove every i in at..candidates.size { candidates[i] >= series_resistor_ohm }

      return series_resistor_ohm
    }
  }

  0
}

// Whether the pair passes if it's swept and judged in full, as a report on that resistor would.
spec fn report_says(
  it_passes: Bool,
  crystal: Crystal,
  amplifier: Amplifier,
  stray_ff: Stray,
  series_resistor_ohm: SeriesResistor,
  required: RequiredMargin,
) -> Bool {
  board = Board { stray_ff, series_resistor_ohm }
  if sweeps.sweep(crystal, amplifier, board) returns sweep {
    verdicts.judge(sweep, required).passes == it_passes
  }
}

// It stops at the first point that fails, where a sweep would work out all of them.
fn passes(
  crystal: Crystal,
  amplifier: Amplifier,
  board: Board,
  required: RequiredMargin,
  frequencies: [Hertz],
) -> Bool {
  // It agrees with the report.
  claim if frequencies == sweeps.frequencies(crystal.band).reversed()
      and sweeps.sweep(crystal, amplifier, board) returns sweep {
    result == verdicts.judge(sweep, required).passes
  }

  frequencies.all(hz => {
    verdicts.passes_at(crystal, sweeps.point_at(crystal, amplifier, board, hz), required)
  })
}
