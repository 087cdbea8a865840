// Downloading a sweep as a sheet, on the running server.
import server/scenarios { anonymous, checkpoint }
import ./engineer { file_name, put_crystal }
import ./samples
import ./scenes { with_pair, with_parts, work_since }

with scenarios

test "a sheet has each point of the current sweep, which it shares with the report" {
  with_pair(() => {
    since = checkpoint()
    _ = anonymous().get("/pairs/X16/U1")
    sheet = anonymous().get("/pairs/X16/U1/sweep.csv")
    expect work_since(since).sweeps == 1
    expect sheet.header("content-type") == "text/csv; charset=utf-8"
    expect sheet.header("cache-control").contains("no-store")

    lines = sheet.body.lines()
    expect lines.size == 202
    expect lines[0] == "frequency_hz,negative_resistance_mohm,margin,drive_uw"
    expect lines[1] == "15998400,1128055,28.20,8" and lines[201] == "16001600,1127643,28.19,8"

    _ = put_crystal("X16", samples.crystal_with_resistance(400))
    revised = anonymous().get("/pairs/X16/U1/sweep.csv")
    expect revised.header("content-disposition").contains(`filename="X16-r2_U1-r1.csv"`)
    expect revised.body.lines()[201] == "16001600,1127643,2.81,73"

    expect anonymous().get("/pairs/X16/U2/sweep.csv").status() == 404
  })
}

test "a sheet's name gives its board, unless that's bare" {
  with_parts(() => {
    sheet = "/pairs/X16/U3/sweep.csv"
    expect file_name(anonymous().get("{sheet}?stray_ff=3000")) == "X16-r1_U3-r1_0ohm_3000ff.csv"
    expect file_name(anonymous().get("{sheet}?series_resistor_ohm=47"))
      == "X16-r1_U3-r1_47ohm_0ff.csv"
    expect file_name(anonymous().get(sheet)) == "X16-r1_U3-r1.csv"
    expect file_name(anonymous().get("{sheet}?stray_ff=0")) == "X16-r1_U3-r1.csv"
  })
}

test "a sheet has the sweep for the resistor that auto chooses, by the sheet's own factor" {
  with_parts(() => {
    sheet = anonymous().get("/pairs/X16/U3/sweep.csv?series_resistor_ohm=auto")
    expect file_name(sheet) == "X16-r1_U3-r1_5600ohm_0ff.csv"
    lines = sheet.body.lines()
    expect lines.size == 202
    expect lines[1] == "15998400,994868,24.87,97" and lines[201] == "16001600,993963,24.84,97"

    x25 = "/pairs/X25/U3/sweep.csv?series_resistor_ohm=auto"
    expect file_name(anonymous().get(x25)) == "X25-r1_U3-r1_2700ohm_0ff.csv"
    expect file_name(anonymous().get("{x25}&required_margin=10")) == "X25-r1_U3-r1.csv"
  })
}
