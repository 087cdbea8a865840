import ./datasheets { Band }
import ./samples

// By hand, with legs of 16 pF: 5 mA/V * 256 pF² / ((5 mA/V * 2 pF)² + (ω * 320 pF²)²) is 1,127.85
// Ω, and (ω * 10 pF * 0.6 V)² * 40 Ω / 2 is 7.28 µW.
test "a 16 MHz pair matches a calculation by hand" {
  expect negative_resistance_mohm(samples.crystal(), samples.amplifier(), 16_000_000) == 1_127_849
  expect drive_uw(samples.crystal(), samples.amplifier(), 16_000_000) == 8
}

// Application notes give the gm at which a weak amplifier just starts as 4 * R * ω² * (C0 + CL)².
// For this watch crystal, that's 1,187 nA/V.
test "a watch crystal just starts at the critical transconductance" {
  crystal = Crystal {
    band: Band { low_hz: 32_767, high_hz: 32_769 },
    motional_resistance_mohm: 70_000_000,
    shunt_capacitance_ff: 1_000,
    load_capacitance_ff: 9_000,
    max_drive_uw: 1,
  }

  gm = each(1_180, 1_195)
  amplifier = Amplifier { ..samples.amplifier(), transconductance_na_per_v: gm }
  starts = negative_resistance_mohm(crystal, amplifier, 32_768) > crystal.motional_resistance_mohm
  expect starts == (gm > 1_187)
}

test "a pin is padded to twice the load, unless it's already over that" {
  expect capacitor_to_fit_ff(samples.crystal(), 5_000) == 11_000
  expect capacitor_to_fit_ff(samples.crystal(), each(16_000, 20_000)) == 0
}

data Complex { re: F64, im: F64 }

fn Complex.plus(self, other: Complex) -> Complex {
  Complex { re: @re + other.re, im: @im + other.im }
}

fn Complex.times(self, other: Complex) -> Complex {
  Complex { re: @re * other.re - @im * other.im, im: @re * other.im + @im * other.re }
}

fn Complex.inverse(self) -> Complex {
  norm = @re * @re + @im * @im
  Complex { re: @re / norm, im: -@im / norm }
}

fn capacitor(femtofarads: Int, frequency_hz: Int) -> Complex {
  Complex { re: 0.0, im: -1e15 / (tau * F64(frequency_hz) * F64(femtofarads)) }
}

fn leg(crystal: Crystal, pin_ff: Int, frequency_hz: Int) -> Complex {
  capacitor(max(pin_ff, 2 * crystal.load_capacitance_ff), frequency_hz)
}

// This works from the impedances of the parts, and shares no formula with the code. It allows for
// the rounding to a whole unit, in the safe direction only, and for that of the floats.
fn expect_matches_network(crystal: Crystal, amplifier: Amplifier, frequency_hz: Hertz) {
  z0 = capacitor(crystal.shunt_capacitance_ff, frequency_hz)
  z1 = leg(crystal, amplifier.input_capacitance_ff, frequency_hz)
  z2 = leg(crystal, amplifier.output_capacitance_ff, frequency_hz)
  gm = Complex { re: F64(amplifier.transconductance_na_per_v) / 1e9, im: 0.0 }

  active = z1.plus(z2).plus(gm.times(z1).times(z2))
  milliohms = -1e3 * active.inverse().plus(z0.inverse()).inverse().re
  resistance = F64(negative_resistance_mohm(crystal, amplifier, frequency_hz))
  expect milliohms * (1.0 - 1e-12) - 1.0 < resistance <= milliohms * (1.0 + 1e-12)

  rms_volts = 2.0 * F64(amplifier.swing_mv) / 1e3 / F64(8.0).sqrt()
  rms_amps = rms_volts * z1.plus(z2).inverse().plus(z0.inverse()).im
  microwatts = rms_amps * rms_amps * F64(crystal.motional_resistance_mohm) * 1e3
  drive = F64(drive_uw(crystal, amplifier, frequency_hz))
  expect microwatts * (1.0 - 1e-12) <= drive and drive - 1.0 < microwatts * (1.0 + 1e-12)
}

test "any pair matches its network" (crystal: Crystal, amplifier: Amplifier, frequency_hz: Hertz) {
  expect_matches_network(crystal, amplifier, frequency_hz)
}

test "every corner of the ranges matches its network" {
  crystal = Crystal {
    ..samples.crystal(),
    motional_resistance_mohm: each(1, 1_000_000_000),
    shunt_capacitance_ff: each(1, 1_000_000),
    load_capacitance_ff: each(1, 1_000_000),
  }

  amplifier = Amplifier {
    transconductance_na_per_v: each(1, 1_000_000_000),
    input_capacitance_ff: each(1, 1_000_000),
    output_capacitance_ff: each(1, 1_000_000),
    swing_mv: each(1, 20_000),
  }

  expect_matches_network(crystal, amplifier, each(1_000, 1_000_000_000))
}
