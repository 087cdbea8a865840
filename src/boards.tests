// What a stray and a series resistor do to a report, on the running server.
import server/scenarios { anonymous }
import ./engineer { expect_report, rows_of }
import ./scenes { with_parts }

with scenarios

test "the stray comes off the capacitors, and too much pulls a crystal off load but passes" {
  with_parts(() => {
    expect_report(
      "X16/U1?stray_ff=3000",
      "input_capacitor_ff=8000 output_capacitor_ff=9000 margin=28.19 on_load=true stray_ff=3000",
    )

    heavy = "X16/U1?stray_ff=14000"
    expect_report(heavy, "input_capacitor_ff=0 output_capacitor_ff=0 load_ff=9244 on_load=false")
    expect_report(heavy, "negative_resistance_mohm=924656 margin=23.11 drive_uw=10 passes=true")

    row = rows_of(anonymous().get("/compare?crystal=X16&amplifier=U1&stray_ff=14000"))[0]
    expect row.has("Passes") and row.has("9,244 fF, off load")
  })
}

test "a resistor lowers the drive, never raises the negative resistance, and can stop the loop" {
  with_parts(() => {
    expect_report("X16/U3", "passes=false meets_margin=true within_drive=false")
    expect_report("X16/U3", "negative_resistance_mohm=1783835 margin=44.59 drive_uw=221")
    expect_report("X16/U3", "series_resistor_ohm=0 stray_ff=0 load_ff=8000 on_load=true")

    expect_report(
      "X16/U3?series_resistor_ohm=1000",
      "negative_resistance_mohm=1783835 drive_uw=185",
    )
    expect_report("X16/U3?series_resistor_ohm=5100", "passes=false margin=29.28 drive_uw=103")

    huge = "X16/U3?series_resistor_ohm=100000"
    expect_report(huge, "passes=false meets_margin=false within_drive=true")
    expect_report(huge, "negative_resistance_mohm=0 margin=0.00 drive_uw=3")
  })
}

test "a pair with a series resistor isn't called on load, but can be called off load" {
  with_parts(() => {
    x25 = "X25/U3?series_resistor_ohm=auto"
    expect_report(x25, "passes=true series_resistor_ohm=2700 margin=5.57 drive_uw=195")
    expect_report(x25, "load_ff=10000 on_load=null")
    expect anonymous().get("/pairs/{x25}").body
      == anonymous().get("/pairs/X25/U3?series_resistor_ohm=2700").body
    expect_report("{x25}&required_margin=10", "passes=false series_resistor_ohm=0 on_load=true")

    expect_report("X16/U1?series_resistor_ohm=auto", "series_resistor_ohm=0 on_load=true")
    expect_report("X16/U1?series_resistor_ohm=10", "on_load=null")
    expect_report("X16/U1?stray_ff=14000&series_resistor_ohm=1000", "load_ff=9244 on_load=false")

    page =
      anonymous().get("/compare?crystal=X25&amplifier=U1&amplifier=U3&series_resistor_ohm=auto")
    expect rows_of(page).map(row => row[5..8].join("; "))
      == ["Passes; 0 Ω; 10,000 fF", "Passes; 2,700 Ω; 10,000 fF, but the resistor shifts it"]
  })
}

test "auto gives the report of the smallest resistor that passes, or else that of none" {
  with_parts(() => {
    x16 = "X16/U3?series_resistor_ohm=auto"
    expect_report(x16, "passes=true series_resistor_ohm=5600")
    expect_report(x16, "negative_resistance_mohm=993963 margin=24.84 drive_uw=97")
    expect anonymous().get("/pairs/{x16}").body
      == anonymous().get("/pairs/X16/U3?series_resistor_ohm=5600").body

    expect_report(
      "X16/U1?series_resistor_ohm=auto",
      "passes=true series_resistor_ohm=0 margin=28.19 drive_uw=8",
    )

    x25 = "X25/U3?series_resistor_ohm=auto"
    expect_report(x25, "passes=true series_resistor_ohm=2700")
    expect_report(x25, "negative_resistance_mohm=278681 margin=5.57 drive_uw=195")
    expect_report(
      "{x25}&required_margin=10",
      "passes=false series_resistor_ohm=0 margin=13.14 drive_uw=968",
    )

    expect_report(
      "W32/RTC?series_resistor_ohm=auto",
      "passes=true series_resistor_ohm=560000 margin=10.29 drive_uw=1",
    )
  })
}
