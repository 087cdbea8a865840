// Chooses a pair's series resistor.
import ./boards { Board, SeriesResistor, Stray }
import ./datasheets { Amplifier, Crystal, Hertz }
import ./sweeps
import ./verdicts { RequiredMargin }

const e24: List<Int> = [
  10, 11, 12, 13, 15, 16, 18, 20, 22, 24, 27, 30, 33, 36, 39, 43, 47, 51, 56, 62, 68, 75, 82, 91,
]

type Rising = List<SeriesResistor> where it.is_sorted()

// No resistor, and then the E24 values from 10 Ω to 1 MΩ.
pub const candidates: Rising = list_candidates()

fn list_candidates() -> Rising {
  var all: List<SeriesResistor> = [0]
  for decade in [1, 10, 100, 1_000, 10_000] {
    for value in e24 { all.push(value * decade) }
  }

  all.push(1_000_000)
  all
}

// Returns the smallest candidate with which the pair passes, or 0 if there's none. They're tried in
// turn, since a larger resistor can lose the margin that a smaller one has.
pub fn choose(
  crystal: Crystal,
  amplifier: Amplifier,
  stray_ff: Stray,
  required: RequiredMargin,
) -> SeriesResistor {
  claim candidates.has(result)

  // As its own report would judge it, no smaller candidate passes.
  claim every ohms in candidates {
    if ohms < result
        and sweeps.sweep(crystal, amplifier, Board {
          stray_ff,
          series_resistor_ohm: ohms,
        }) returns sweep {
      not verdicts.judge(sweep, required).passes
    }
  }

  // If the pair fails with the answer, then that's 0, and no candidate passes.
  claim if sweeps.sweep(crystal, amplifier, Board {
    stray_ff,
    series_resistor_ohm: result,
  }) returns chosen and not verdicts.judge(chosen, required).passes {
    result == 0 and every ohms in candidates {
      if sweeps.sweep(crystal, amplifier, Board {
        stray_ff,
        series_resistor_ohm: ohms,
      }) returns sweep {
        not verdicts.judge(sweep, required).passes
      }
    }
  }

  // A candidate that fails nearly always does so at the top of the band, so that's tried first.
  downward = sweeps.frequencies(crystal.band).reversed()
  for at, series_resistor_ohm in candidates {
    invariant every ohms in candidates[..at] {
      if sweeps.sweep(crystal, amplifier, Board {
        stray_ff,
        series_resistor_ohm: ohms,
      }) returns sweep {
        not verdicts.judge(sweep, required).passes
      }
    }

    board = Board { stray_ff, series_resistor_ohm }
    if passes(crystal, amplifier, board, required, downward) {
      prove every i in at..candidates.size { candidates[i] >= series_resistor_ohm }

      return series_resistor_ohm
    }
  }

  0
}

// It stops at the first point that fails, where a sweep would work out all of them.
fn passes(
  crystal: Crystal,
  amplifier: Amplifier,
  board: Board,
  required: RequiredMargin,
  frequencies: [Hertz],
) -> Bool {
  // It agrees with the report.
  claim if frequencies == sweeps.frequencies(crystal.band).reversed()
      and sweeps.sweep(crystal, amplifier, board) returns sweep {
    result == verdicts.judge(sweep, required).passes
  }

  frequencies.all(hz => {
    verdicts.passes_at(crystal, sweeps.point_at(crystal, amplifier, board, hz), required)
  })
}
