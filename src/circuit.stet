// The oscillator at one frequency. It's a Pierce circuit: the crystal sits between the amplifier's
// two pins, and each pin has a capacitance to ground, which is called a leg here.
import math { tau }
import ./boards { Board }
import ./datasheets { Amplifier, Crystal, Femtofarads, Hertz }

// The board pads each leg to twice the crystal's load capacitance, so that the two in series make
// that load. A leg whose pin and stray are already over that gets no capacitor.
pub fn capacitor_to_fit_ff(crystal: Crystal, board: Board, pin_ff: Femtofarads) -> Int {
  // With it, the leg is twice the load, or the pin and the stray if they're more.
  claim result + pin_ff + board.stray_ff
    == max(2 * crystal.load_capacitance_ff, pin_ff + board.stray_ff)

  max(2 * crystal.load_capacitance_ff - pin_ff - board.stray_ff, 0)
}

// Returns the load that the two legs in series put on the crystal. It's rounded up, so that
// rounding doesn't hide a crystal that's off its load.
pub fn load_ff(crystal: Crystal, amplifier: Amplifier, board: Board) -> Int {
  c1 = leg_ff(crystal, board, amplifier.input_capacitance_ff)
  c2 = leg_ff(crystal, board, amplifier.output_capacitance_ff)
  (c1 * c2).ceil_div(c1 + c2)
}

// Returns none if the capacitances are right but there's a series resistor. That moves the real
// load either way, by an amount that the datasheets can't settle.
pub fn is_on_load(crystal: Crystal, amplifier: Amplifier, board: Board) -> Bool? {
  claim (result == false) == not legs_make_load(crystal, amplifier, board)
  claim (result == true)
    == (legs_make_load(crystal, amplifier, board) and board.series_resistor_ohm == 0)

  if not legs_make_load(crystal, amplifier, board) { return false }
  if board.series_resistor_ohm == 0 { true } else { none }
}

fn legs_make_load(crystal: Crystal, amplifier: Amplifier, board: Board) -> Bool {
  // However slightly a pin and the stray overfill a leg, it shows.
  claim result
    == (max(amplifier.input_capacitance_ff, amplifier.output_capacitance_ff) + board.stray_ff
      <= 2 * crystal.load_capacitance_ff)

  load_ff(crystal, amplifier, board) == crystal.load_capacitance_ff
}

// Returns the size of the negative resistance that the crystal's motional arm sees. It's rounded
// down, so that rounding doesn't help a pair to pass.
pub fn negative_resistance_mohm(
  crystal: Crystal,
  amplifier: Amplifier,
  board: Board,
  frequency_hz: Hertz,
) -> Int {
  // This is the three-point oscillator of Vittoz, Degrauwe and Bitz (1988). The term with gm in the
  // divisor is why too strong an amplifier also fails to start.
  gm = F64(amplifier.transconductance_na_per_v) * 1e-9
  c0 = farads(crystal.shunt_capacitance_ff)
  c1 = farads(leg_ff(crystal, board, amplifier.input_capacitance_ff))
  c2 = farads(leg_ff(crystal, board, amplifier.output_capacitance_ff))
  omega = tau * F64(frequency_hz)
  real = gm * c0
  imaginary = omega * (c1 * c2 + c0 * (c1 + c2))
  without_resistor = gm * c1 * c2 / (real * real + imaginary * imaginary)

  // This is README.md's formula for a series resistor, multiplied out. The resistor lags the output
  // against its pin's capacitance, and with no lag this is exactly the line above.
  cp = farads(amplifier.output_capacitance_ff)
  cb = beyond_resistor_farads(crystal, amplifier, board)
  lag = omega * omega * F64(board.series_resistor_ohm) * cp
  lagged_real = real - lag * (c1 * cb + c0 * (c1 + cb))
  with_resistor =
    (gm * c1 * c2 - lag * cp * c1 * c1) / (lagged_real * lagged_real + imaginary * imaginary)

  // A resistor never counts as a help, and a loop that it has made lossy has no negative
  // resistance.
  ohms = with_resistor.clamp(0.0, without_resistor)
  (ohms * 1e3).floor().to_int() else panic("the datasheets' ranges keep it under 1e14")
}

// Returns the power in the crystal's motional resistance, once the amplifier is at its full swing.
// It's rounded up, so that rounding doesn't help a pair to pass.
pub fn drive_uw(crystal: Crystal, amplifier: Amplifier, board: Board, frequency_hz: Hertz) -> Int {
  c1 = farads(leg_ff(crystal, board, amplifier.input_capacitance_ff))
  c2 = farads(leg_ff(crystal, board, amplifier.output_capacitance_ff))
  c0 = farads(crystal.shunt_capacitance_ff)
  load = c1 * c2 / (c1 + c2)
  omega = tau * F64(frequency_hz)

  // The pins move in opposite directions, so the crystal's peak voltage is at most one pin's swing
  // from peak to peak.
  peak_volts = F64(amplifier.swing_mv) * 1e-3
  peak_amps = omega * (c0 + load) * peak_volts
  watts = peak_amps * peak_amps / 2.0 * F64(crystal.motional_resistance_mohm) * 1e-3

  // A series resistor divides that swing with the resistance of the network beyond it.
  susceptance = omega * beyond_resistor_farads(crystal, amplifier, board) * (1.0 + c0 / load)
  motional_ohms = F64(crystal.motional_resistance_mohm) * 1e-3
  divider = 1.0 + F64(board.series_resistor_ohm) * motional_ohms * susceptance * susceptance
  (watts * 1e6 / (divider * divider)).ceil().to_int()
    else panic("the datasheets' ranges keep it under 1e17")
}

fn leg_ff(crystal: Crystal, board: Board, pin_ff: Femtofarads) -> Int {
  pin_ff + board.stray_ff + capacitor_to_fit_ff(crystal, board, pin_ff)
}

// The output leg, less the pin's own capacitance.
fn beyond_resistor_farads(crystal: Crystal, amplifier: Amplifier, board: Board) -> F64 {
  pin_ff = amplifier.output_capacitance_ff
  farads(leg_ff(crystal, board, pin_ff) - pin_ff)
}

fn farads(femtofarads: Int) -> F64 { F64(femtofarads) * 1e-15 }
