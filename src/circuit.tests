import ./boards { bare }
import ./datasheets { Band }
import ./samples

// By hand, with legs of 16 pF: 5 mA/V * 256 pF² / ((5 mA/V * 2 pF)² + (ω * 320 pF²)²) is 1,127.85
// Ω, and (ω * 10 pF * 0.6 V)² * 40 Ω / 2 is 7.28 µW.
test "a 16 MHz pair matches a calculation by hand" {
  expect negative_resistance_mohm(samples.crystal(), samples.amplifier(), bare, 16_000_000)
    == 1_127_849
  expect drive_uw(samples.crystal(), samples.amplifier(), bare, 16_000_000) == 8
}

// Application notes give the gm at which a weak amplifier just starts as 4 * R * ω² * (C0 + CL)².
// For this watch crystal, that's 1,187 nA/V.
test "a watch crystal just starts at the critical transconductance" {
  crystal = Crystal {
    band: Band { low_hz: 32_767, high_hz: 32_769 },
    motional_resistance_mohm: 70_000_000,
    shunt_capacitance_ff: 1_000,
    load_capacitance_ff: 9_000,
    max_drive_uw: 1,
  }

  gm = each(1_180, 1_195)
  amplifier = Amplifier { ..samples.amplifier(), transconductance_na_per_v: gm }
  starts =
    negative_resistance_mohm(crystal, amplifier, bare, 32_768) > crystal.motional_resistance_mohm
  expect starts == (gm > 1_187)
}

test "a pin is padded to twice the load, unless it's already over that" {
  expect capacitor_to_fit_ff(samples.crystal(), bare, 5_000) == 11_000
  expect capacitor_to_fit_ff(samples.crystal(), bare, each(16_000, 20_000)) == 0
}

test "the stray counts toward each leg, and one femtofarad too many is off load" {
  (crystal, amplifier) = (samples.crystal(), samples.amplifier())
  full = Board { stray_ff: 11_000 }
  expect capacitor_to_fit_ff(crystal, full, 4_000) == 1_000
  expect load_ff(crystal, amplifier, full) == 8_000 and is_on_load(crystal, amplifier, full) == true

  // Legs of 16,001 and 16,000 fF make 8,000.25 fF.
  over = Board { stray_ff: 11_001 }
  expect capacitor_to_fit_ff(crystal, over, 5_000) == 0
  expect load_ff(crystal, amplifier, over) == 8_001
    and is_on_load(crystal, amplifier, over) == false
}

data Complex { re: F64, im: F64 }

fn Complex.plus(self, other: Complex) -> Complex {
  Complex { re: @re + other.re, im: @im + other.im }
}

fn Complex.times(self, other: Complex) -> Complex {
  Complex { re: @re * other.re - @im * other.im, im: @re * other.im + @im * other.re }
}

fn Complex.inverse(self) -> Complex {
  norm = @re * @re + @im * @im
  Complex { re: @re / norm, im: -@im / norm }
}

fn capacitor(femtofarads: Int, frequency_hz: Int) -> Complex {
  Complex { re: 0.0, im: -1e15 / (tau * F64(frequency_hz) * F64(femtofarads)) }
}

fn leg(crystal: Crystal, board: Board, pin_ff: Int, frequency_hz: Int) -> Complex {
  capacitor(max(pin_ff + board.stray_ff, 2 * crystal.load_capacitance_ff), frequency_hz)
}

// This works from the impedances of the parts, and shares no formula with the code. It allows for
// the rounding to a whole unit, in the safe direction only, and for that of the floats.
fn expect_matches_network(
  crystal: Crystal,
  amplifier: Amplifier,
  board: Board,
  frequency_hz: Hertz,
) {
  z0 = capacitor(crystal.shunt_capacitance_ff, frequency_hz)
  z1 = leg(crystal, board, amplifier.input_capacitance_ff, frequency_hz)
  z2 = leg(crystal, board, amplifier.output_capacitance_ff, frequency_hz)
  gm = Complex { re: F64(amplifier.transconductance_na_per_v) / 1e9, im: 0.0 }

  active = z1.plus(z2).plus(gm.times(z1).times(z2))
  milliohms = -1e3 * active.inverse().plus(z0.inverse()).inverse().re
  direct = Board { stray_ff: board.stray_ff }
  resistance = F64(negative_resistance_mohm(crystal, amplifier, direct, frequency_hz))
  expect milliohms * (1.0 - 1e-12) - 1.0 < resistance <= milliohms * (1.0 + 1e-12)

  rms_volts = 2.0 * F64(amplifier.swing_mv) / 1e3 / F64(8.0).sqrt()
  rms_amps = rms_volts * z1.plus(z2).inverse().plus(z0.inverse()).im
  microwatts = rms_amps * rms_amps * F64(crystal.motional_resistance_mohm) * 1e3
  expect_rounded_up(drive_uw(crystal, amplifier, direct, frequency_hz), microwatts)

  // The resistor's formulas follow README.md term by term, where the code multiplies them out.
  omega = tau * F64(frequency_hz)
  rs = F64(board.series_resistor_ohm)
  c0 = F64(crystal.shunt_capacitance_ff) / 1e15
  (c1, c2) = (-1.0 / (omega * z1.im), -1.0 / (omega * z2.im))
  cp = F64(amplifier.output_capacitance_ff) / 1e15
  cb = F64(max(board.stray_ff, 2 * crystal.load_capacitance_ff - amplifier.output_capacitance_ff))
    / 1e15
  jw = Complex { re: 0.0, im: omega }
  over_d = real(1.0).plus(jw.times(real(rs * cp))).inverse()
  y1 = jw.times(real(c1))
  y2 = jw.times(real(cb).plus(real(cp).times(over_d)))
  z = y1.plus(y2).plus(gm.times(over_d)).times(y1.times(y2).inverse())
  seen = real(1e3).times(z).times(real(1.0).plus(jw.times(real(c0)).times(z)).inverse())

  // The floats' rounding goes by the whole impedance here, of which the real part may be a sliver.
  slack = 1e-12 * (seen.re.abs() + seen.im.abs())
  lagged = F64(negative_resistance_mohm(crystal, amplifier, board, frequency_hz))
  expect 0.0 <= lagged <= resistance
  expect min(-seen.re - slack - 1.0, resistance) <= lagged <= max(-seen.re + slack, 0.0)

  rm = F64(crystal.motional_resistance_mohm) / 1e3
  cs = c1 * c2 / (c1 + c2)
  expect_rounded_up(
    drive_uw(crystal, amplifier, board, frequency_hz),
    microwatts / (1.0 + rs * rm * (omega * cb * (1.0 + c0 / cs)).powi(2)).powi(2),
  )
}

fn real(re: F64) -> Complex { Complex { re, im: 0.0 } }

fn expect_rounded_up(drive: Int, microwatts: F64) {
  expect microwatts * (1.0 - 1e-12) <= F64(drive) and F64(drive) - 1.0 < microwatts * (1.0 + 1e-12)
}

test "any pair matches its network" (
  crystal: Crystal,
  amplifier: Amplifier,
  board: Board,
  frequency_hz: Hertz,
) {
  expect_matches_network(crystal, amplifier, board, frequency_hz)
}

test "every corner of the ranges matches its network" {
  crystal = Crystal {
    ..samples.crystal(),
    motional_resistance_mohm: each(1, 1_000_000_000),
    shunt_capacitance_ff: each(1, 1_000_000),
    load_capacitance_ff: each(1, 1_000_000),
  }

  amplifier = Amplifier {
    transconductance_na_per_v: each(1, 1_000_000_000),
    input_capacitance_ff: each(1, 1_000_000),
    output_capacitance_ff: each(1, 1_000_000),
    swing_mv: each(1, 20_000),
  }

  frequency_hz = each(1_000, 1_000_000_000)
  for stray_ff in [0, 100_000] {
    for series_resistor_ohm in [0, 1, 10_000_000] {
      expect_matches_network(
        crystal,
        amplifier,
        Board { stray_ff, series_resistor_ohm },
        frequency_hz,
      )
    }
  }
}

// With most drawn values, a resistor leaves no negative resistance to compare.
test "typical pairs match their networks with resistors of every size" {
  amplifier = Amplifier {
    ..samples.strong_amplifier(),
    transconductance_na_per_v: each(25_000, 1_000_000, 10_000_000, 200_000_000),
    output_capacitance_ff: each(1_000, 4_000, 20_000),
  }

  stray_ff = each(0, 3_000, 11_500, 30_000)
  frequency_hz = each(32_768, 4_000_000, 16_000_000, 48_000_000)
  for power in 0..=23 {
    board = Board { stray_ff, series_resistor_ohm: 1 << power }
    expect_matches_network(samples.crystal(), amplifier, board, frequency_hz)
  }
}

// These are the formulas with no terms for a resistor or a stray. Leave the order of their
// operations as it is, since it pins down how every figure on a bare board is rounded.
fn expect_plain_figures(crystal: Crystal, amplifier: Amplifier, frequency_hz: Hertz) {
  gm = F64(amplifier.transconductance_na_per_v) * 1e-9
  c0 = F64(crystal.shunt_capacitance_ff) * 1e-15
  c1 = F64(max(amplifier.input_capacitance_ff, 2 * crystal.load_capacitance_ff)) * 1e-15
  c2 = F64(max(amplifier.output_capacitance_ff, 2 * crystal.load_capacitance_ff)) * 1e-15
  real = gm * c0
  imaginary = tau * F64(frequency_hz) * (c1 * c2 + c0 * (c1 + c2))
  ohms = gm * c1 * c2 / (real * real + imaginary * imaginary)
  expect negative_resistance_mohm(crystal, amplifier, bare, frequency_hz)
    == (ohms * 1e3).floor().to_int()

  amps = tau * F64(frequency_hz) * (c0 + c1 * c2 / (c1 + c2)) * (F64(amplifier.swing_mv) * 1e-3)
  watts = amps * amps / 2.0 * F64(crystal.motional_resistance_mohm) * 1e-3
  expect drive_uw(crystal, amplifier, bare, frequency_hz) == (watts * 1e6).ceil().to_int()
}

test "on a bare board, any pair has exactly the figures of the plain formulas" (
  crystal: Crystal,
  amplifier: Amplifier,
  frequency_hz: Hertz,
) {
  expect_plain_figures(crystal, amplifier, frequency_hz)
}
