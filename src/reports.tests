// A pair's report, on the running server. boards.tests has those with a stray or a resistor.
import server/scenarios { anonymous }
import ./scenes { with_pair }

with scenarios

test "a pair's report has its revisions, its verdict and the capacitors to fit" {
  with_pair(() => {
    report = anonymous().get("/pairs/X16/U1")
    expect report.body
      == [
        `{"crystal":"X16","crystal_revision":1,"amplifier":"U1","amplifier_revision":1`,
        `"passes":true,"meets_margin":true,"within_drive":true,"negative_resistance_mohm":1127643`,
        `"margin":28.19,"required_margin":5.00,"drive_uw":8,"max_drive_uw":100`,
        `"input_capacitor_ff":11000,"output_capacitor_ff":12000`,
        `"series_resistor_ohm":0,"stray_ff":0,"load_ff":8000,"on_load":true}`,
      ].join(",")
    expect report.header("cache-control").contains("no-store")
  })
}

test "a report is judged by the factor that's asked for" {
  with_pair(() => {
    expect anonymous().get("/pairs/X16/U1?required_margin=28.19").json_at("passes") == "true"
    expect anonymous().get("/pairs/X16/U1?required_margin=28.2").json_at("passes") == "false"
  })
}
