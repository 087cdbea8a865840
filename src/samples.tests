// Typical parts, for the other tests to start from.
import ./datasheets { Amplifier, Band, Crystal }

// A 16 MHz crystal, with a band of 100 ppm on each side.
pub fn crystal() -> Crystal {
  Crystal {
    band: Band { low_hz: 15_998_400, high_hz: 16_001_600 },
    motional_resistance_mohm: 40_000,
    shunt_capacitance_ff: 2_000,
    load_capacitance_ff: 8_000,
    max_drive_uw: 100,
  }
}

pub fn crystal_with_resistance(ohms: Int) -> Crystal {
  Crystal { ..crystal(), motional_resistance_mohm: ohms * 1_000 }
}

pub fn amplifier() -> Amplifier {
  Amplifier {
    transconductance_na_per_v: 5_000_000,
    input_capacitance_ff: 5_000,
    output_capacitance_ff: 4_000,
    swing_mv: 600,
  }
}

pub fn amplifier_with_swing(swing_mv: Int) -> Amplifier { Amplifier { ..amplifier(), swing_mv } }

// It overdrives the 16 MHz crystal, unless there's a series resistor.
pub fn strong_amplifier() -> Amplifier {
  Amplifier { ..amplifier(), transconductance_na_per_v: 10_000_000, swing_mv: 3_300 }
}
