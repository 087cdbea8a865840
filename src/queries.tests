// Reading the query fields, on the running server.
import server/scenarios { Reply, anonymous }
import ./scenes { with_pair }

with scenarios

// Each ends where another field can begin.
const routes: List<Text> = [
  "/pairs/X16/U1?",
  "/pairs/X16/U1/sweep.csv?",
  "/compare?crystal=X16&amplifier=U1&",
  "/compare/events?crystal=X16&amplifier=U1&",
]

// Sends the query to the report, the sheet, the comparison and its events.
fn ask_all(query: Str) -> List<Reply> {
  routes.map(route => if route.contains("/events") {
    anonymous().stream("{route}{query}").response
  } else {
    anonymous().get("{route}{query}")
  })
}

fn expect_refused(query: Str, field: Str) {
  for route in routes {
    reply = anonymous().get("{route}{query}")
    expect (route, query, reply.status()) == (route, query, 400)
    expect reply.text_at("field") == field and reply.text_at("message").starts_with("{field}: ")
  }
}

test "a bad, empty or repeated field is refused by name" {
  with_pair(() => {
    for query in [
      "stray_ff=100001", "stray_ff=-1", "stray_ff=auto", "stray_ff=", "stray_ff=1&stray_ff=1",
      "series_resistor_ohm=10000001", "series_resistor_ohm=4.7", "series_resistor_ohm=-1",
      "series_resistor_ohm=Auto", "series_resistor_ohm=auto&series_resistor_ohm=auto",
      "series_resistor_ohm=", "series_resistor_ohm=1&series_resistor_ohm=2", "required_margin=0.99",
      "required_margin=-5", "required_margin=5.001", "required_margin=five", "required_margin=",
      "required_margin=6&required_margin=6",
    ] {
      expect_refused(query, query.cut('=').0)
    }
  })
}

test "an unknown field is refused by name, wherever it is" {
  with_pair(() => {
    expect_refused("series_resistor=5600", "series_resistor")
    expect_refused("required-margin=10", "required-margin")
    expect_refused("required_margin=10&Required_margin=10", "Required_margin")
    expect_refused("margin&required_margin=10", "margin")
    expect_refused("criteria=1", "criteria")

    // A comparison's own fields are unknown to a report.
    expect anonymous().get("/pairs/X16/U1?crystal=X25").text_at("field") == "crystal"
  })
}

test "a known field is taken, even with escapes in its name or spare separators" {
  with_pair(() => {
    for query in [
      "", "required_margin=10", "stray_ff=100000", "series_resistor_ohm=10000000",
      "series_resistor_ohm=auto", "&required%5Fmargin=10&",
    ] {
      expect ask_all(query).all(reply => reply.status() == 200)
    }

    expect anonymous().get("/pairs/X16/U1?required%5Fmargin=10").json_at("required_margin")
      == "10.00"
  })
}
