// Worked examples of pairs on their boards, through the running server.
import server/scenarios { Reply, anonymous }
import ./engineer { put_amplifier, put_crystal, rows_of }
import ./main
import ./samples

with scenarios

fn with_parts(scenario: fn()) {
  scenarios.run(main.main, () => {
    expect put_crystal("X16", samples.crystal()).status() == 201
    expect put_amplifier("U1", samples.amplifier()).status() == 201
    expect put_amplifier("U3", samples.strong_amplifier()).status() == 201
    scenario()
  })
}

// `fields` is written as in "margin=28.19 passes=true".
fn expect_report(path: Str, fields: Str) {
  report = anonymous().get("/pairs/{path}")
  expect fields.words()
      .map(field => {
        name = field.cut('=').0
        "{name}={report.json_at(name)}"
      })
      .join(" ")
    == fields
}

fn file_name(sheet: Reply) -> Text {
  sheet.header("content-disposition").split('"').get(1) else panic("the name is in quotes")
}

test "the stray comes off the capacitors, and too much pulls a crystal off load but passes" {
  with_parts(() => {
    expect_report(
      "X16/U1?stray_ff=3000",
      "input_capacitor_ff=8000 output_capacitor_ff=9000 margin=28.19 on_load=true stray_ff=3000",
    )

    heavy = "X16/U1?stray_ff=14000"
    expect_report(heavy, "input_capacitor_ff=0 output_capacitor_ff=0 load_ff=9244 on_load=false")
    expect_report(heavy, "negative_resistance_mohm=924656 margin=23.11 drive_uw=10 passes=true")

    row = rows_of(anonymous().get("/compare?crystal=X16&amplifier=U1&stray_ff=14000"))[0]
    expect row.has("Passes") and row.has("9,244 fF, off load")
  })
}

test "a resistor lowers the drive, never raises the negative resistance, and can stop the loop" {
  with_parts(() => {
    expect_report("X16/U3", "passes=false meets_margin=true within_drive=false")
    expect_report("X16/U3", "negative_resistance_mohm=1783835 margin=44.59 drive_uw=221")
    expect_report("X16/U3", "series_resistor_ohm=0 stray_ff=0 load_ff=8000 on_load=true")

    expect_report(
      "X16/U3?series_resistor_ohm=1000",
      "negative_resistance_mohm=1783835 drive_uw=185",
    )
    expect_report("X16/U3?series_resistor_ohm=5100", "passes=false margin=29.28 drive_uw=103")

    huge = "X16/U3?series_resistor_ohm=100000"
    expect_report(huge, "passes=false meets_margin=false within_drive=true")
    expect_report(huge, "negative_resistance_mohm=0 margin=0.00 drive_uw=3")
  })
}

test "a sheet's name gives its board, unless that's bare" {
  with_parts(() => {
    sheet = "/pairs/X16/U3/sweep.csv"
    expect file_name(anonymous().get("{sheet}?stray_ff=3000")) == "X16-r1_U3-r1_0ohm_3000ff.csv"
    expect file_name(anonymous().get("{sheet}?series_resistor_ohm=47"))
      == "X16-r1_U3-r1_47ohm_0ff.csv"
    expect file_name(anonymous().get(sheet)) == "X16-r1_U3-r1.csv"
    expect file_name(anonymous().get("{sheet}?stray_ff=0")) == "X16-r1_U3-r1.csv"
  })
}
