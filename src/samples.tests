// Typical parts, for the other tests to start from. Each comment has the number that scenes give
// it.
import ./datasheets { Amplifier, Band, Crystal }

// X16, a 16 MHz crystal with a band of 100 ppm on each side.
pub fn crystal() -> Crystal {
  Crystal {
    band: Band { low_hz: 15_998_400, high_hz: 16_001_600 },
    motional_resistance_mohm: 40_000,
    shunt_capacitance_ff: 2_000,
    load_capacitance_ff: 8_000,
    max_drive_uw: 100,
  }
}

pub fn crystal_with_resistance(ohms: Int) -> Crystal {
  Crystal { ..crystal(), motional_resistance_mohm: ohms * 1_000 }
}

pub fn crystal_with_maximum(max_drive_uw: Int) -> Crystal { Crystal { ..crystal(), max_drive_uw } }

// X25
pub fn faster_crystal() -> Crystal {
  Crystal {
    band: Band { low_hz: 24_997_500, high_hz: 25_002_500 },
    motional_resistance_mohm: 50_000,
    shunt_capacitance_ff: 2_000,
    load_capacitance_ff: 10_000,
    max_drive_uw: 200,
  }
}

// W32
pub fn watch_crystal() -> Crystal {
  Crystal {
    band: Band { low_hz: 32_765, high_hz: 32_771 },
    motional_resistance_mohm: 70_000_000,
    shunt_capacitance_ff: 1_200,
    load_capacitance_ff: 12_500,
    max_drive_uw: 1,
  }
}

// U1
pub fn amplifier() -> Amplifier {
  Amplifier {
    transconductance_na_per_v: 5_000_000,
    input_capacitance_ff: 5_000,
    output_capacitance_ff: 4_000,
    swing_mv: 600,
  }
}

pub fn amplifier_with_swing(swing_mv: Int) -> Amplifier { Amplifier { ..amplifier(), swing_mv } }

// U3, which overdrives X16 unless there's a series resistor.
pub fn strong_amplifier() -> Amplifier {
  Amplifier { ..amplifier(), transconductance_na_per_v: 10_000_000, swing_mv: 3_300 }
}

// RTC
pub fn watch_amplifier() -> Amplifier {
  Amplifier {
    transconductance_na_per_v: 25_000,
    input_capacitance_ff: 5_000,
    output_capacitance_ff: 5_000,
    swing_mv: 3_300,
  }
}
