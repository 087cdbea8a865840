// The query fields that the report, the sheet and the comparison share.
import error
import format
import url
import server/http { Request }
import ./boards { SeriesResistor, Stray }
import ./verdicts { RequiredMargin }

pub data Criteria is http.Query {
  required_margin: RequiredMargin = verdicts.usual_required_margin,
  stray_ff: Stray = 0,
  series_resistor_ohm: ResistorChoice = :ohms(0),
}

pub type ResistorChoice = auto | ohms(SeriesResistor)

pub ResistorChoice is Shown, FromText {
  misfit = "must be auto, or a whole number from 0 to 10000000"

  fn text(self) -> Text {
    match self {
      :auto => "auto"
      :ohms(ohms) => "{ohms}"
    }
  }

  fn read(text: Str) -> ResistorChoice? {
    if text == "auto" { :auto } else { :ohms(try SeriesResistor.of(try text.to_int())) }
  }
}

// The library refuses a bad or repeated field, but ignores one that `T` doesn't have. A misspelled
// field would then get figures for its default.
pub fn refuse_unknown_fields<T: http.Query>(request: Request) {
  known = format.names_of<T, http.InQuery>() catch _ { panic("a query is a record") }
  query = request.target().cut('?').1 else return
  for field in url.parse_query(query) {
    if not known.has(field.name) {
      fail error.with_field(error.bad_request("there's no such field"), field.name)
    }
  }
}
