// The parts of the worked examples, on a running server.
import server/scenarios { anonymous }
import ./datasheets { Amplifier, Band, Crystal }
import ./engineer { put_amplifier, put_crystal }
import ./main
import ./samples

pub fn with_parts(scenario: fn()) {
  x25 = Crystal {
    band: Band { low_hz: 24_997_500, high_hz: 25_002_500 },
    motional_resistance_mohm: 50_000,
    shunt_capacitance_ff: 2_000,
    load_capacitance_ff: 10_000,
    max_drive_uw: 200,
  }

  w32 = Crystal {
    band: Band { low_hz: 32_765, high_hz: 32_771 },
    motional_resistance_mohm: 70_000_000,
    shunt_capacitance_ff: 1_200,
    load_capacitance_ff: 12_500,
    max_drive_uw: 1,
  }

  rtc = Amplifier {
    transconductance_na_per_v: 25_000,
    input_capacitance_ff: 5_000,
    output_capacitance_ff: 5_000,
    swing_mv: 3_300,
  }

  scenarios.run(main.main, () => {
    expect put_crystal("X16", samples.crystal()).status() == 201
    expect put_amplifier("U1", samples.amplifier()).status() == 201
    expect put_amplifier("U3", samples.strong_amplifier()).status() == 201
    expect put_crystal("X25", x25).status() == 201
    expect put_crystal("W32", w32).status() == 201
    expect put_amplifier("RTC", rtc).status() == 201
    scenario()
  })
}

// Leaves X16 at revision 2, and X25, U1 and U3 at revision 1.
pub fn with_parts_after_changes(scenario: fn()) {
  with_parts(() => {
    expect put_crystal("X16", Crystal { ..samples.crystal(), max_drive_uw: 150 }).status() == 200
    for path in ["/crystals/W32", "/amplifiers/RTC"] {
      expect anonymous().delete(path).status() == 204
    }

    scenario()
  })
}

// `fields` is written as in "margin=28.19 passes=true".
pub fn expect_report(path: Str, fields: Str) {
  report = anonymous().get("/pairs/{path}")
  expect fields.words()
      .map(field => {
        name = field.cut('=').0
        "{name}={report.json_at(name)}"
      })
      .join(" ")
    == fields
}
