import ./datasheets { Band }
import ./samples

test "the candidates are 0 and the E24 values from 10 Ω to 1 MΩ" {
  expect candidates.size == 122 and candidates.is_sorted()
  expect candidates[..4] == [0, 10, 11, 12] and candidates[119..] == [820_000, 910_000, 1_000_000]
  expect candidates[49..73].map(ohms => "{ohms}").join(" ")
    == "1000 1100 1200 1300 1500 1600 1800 2000 2200 2400 2700 3000 3300 3600 3900 4300 4700 5100 5600 6200 6800 7500 8200 9100"
}

// Sweeps and judges the pair in full with every candidate, as an engineer would by hand. Returns
// how many of them pass.
fn expect_chosen_as_by_hand(
  crystal: Crystal,
  amplifier: Amplifier,
  stray_ff: Stray,
  required: RequiredMargin,
) -> Int {
  passing = candidates.filter(series_resistor_ohm => {
    sweep = sweeps.sweep(crystal, amplifier, Board { stray_ff, series_resistor_ohm })
    verdicts.judge(sweep, required).passes
  })

  expect choose(crystal, amplifier, stray_ff, required) == (passing.min() else 0)
  passing.size
}

test "any pair gets the smallest resistor that passes" (
  crystal: Crystal,
  amplifier: Amplifier,
  stray_ff: Stray,
  required: RequiredMargin,
) {
  _ = expect_chosen_as_by_hand(crystal, amplifier, stray_ff, required)
}

// Few drawn pairs need a resistor and have one that helps.
test "an overdriven pair gets the smallest resistor that passes, however few suit it" {
  band = each(samples.crystal().band, Band { low_hz: 1_000_000, high_hz: 20_000_000 })
  stray_ff = each(0, 14_000)
  counts = [221, 220, 100, 70, 50, 30, 1].map(max_drive_uw => {
    crystal = Crystal { ..samples.crystal(), band, max_drive_uw }
    expect_chosen_as_by_hand(crystal, samples.strong_amplifier(), stray_ff, 5)
  })

  expect counts[0] > 0 and counts.last() == 0
}

test "a resistor isn't chosen if it overdrives the crystal only inside the band" {
  crystal = Crystal {
    ..samples.crystal(),
    band: Band { low_hz: 1_000_000, high_hz: 20_000_000 },
    motional_resistance_mohm: 400_000,
    max_drive_uw: 70,
  }

  amplifier = Amplifier { ..samples.strong_amplifier(), output_capacitance_ff: 100 }
  edges = [crystal.band.low_hz, crystal.band.high_hz]
  at_edges = candidates.first_where(series_resistor_ohm => {
    passes(crystal, amplifier, Board { series_resistor_ohm }, 1, edges)
  })

  expect at_edges is some(ohms) and choose(crystal, amplifier, 0, 1) > ohms
  _ = expect_chosen_as_by_hand(crystal, amplifier, 0, 1)
}
