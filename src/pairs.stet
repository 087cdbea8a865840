// The routes that report on one pair.
import csv
import format { Flat }
import json { Json }
import server/http { Anyone, Request, Response }
import server/sheets
import server/verbs { Verbs }
import ./answers
import ./boards
import ./caches
import ./circuit
import ./datasheets { PartNumber }
import ./queries { Criteria }
import ./responses { never_stored }
import ./verdicts { Verdict }

pub fn add_routes(edit router: http.Router<()>) {
  router.read("GET /pairs/:crystal/:amplifier", show)
  router.read("GET /pairs/:crystal/:amplifier/sweep.csv", download)
}

data Report {
  crystal: Text,
  crystal_revision: Int,
  amplifier: Text,
  amplifier_revision: Int,
  verdict: Flat<Verdict>,
  input_capacitor_ff: Int,
  output_capacitor_ff: Int,
  series_resistor_ohm: Int,
  stray_ff: Int,
  load_ff: Int,
  on_load: Bool?,
}

Report is Json { writes_null = true }

fn show(
  _: Anyone,
  request: Request,
  crystal: PartNumber,
  amplifier: PartNumber,
  criteria: Criteria,
) -> Response {
  // Nothing waits between the last look at the store and the response.
  claim never uses tasks except [answers.for_pairs]

  // The report has the revisions and the verdict of the pair that was asked for, by the factor that
  // was asked for.
  claim if succeeds { http.json_of called }
  claim before http.json_of<Report>(_, sent) {
    last answers.for_pair(crystal, amplifier, criteria) returned current
      and sent.crystal == current.pair.crystal_part
      and sent.crystal_revision == current.pair.crystal.revision
      and sent.amplifier == current.pair.amplifier_part
      and sent.amplifier_revision == current.pair.amplifier.revision
      and sent.verdict.value == verdicts.judge(current.sweep, criteria.required_margin)
  }

  // It shows the board that was swept, which is the one that was asked for.
  claim before http.json_of<Report>(_, sent) {
    last answers.for_pair(crystal, amplifier, criteria) returned current
      and caches.is_as_asked(current.sweep.board, criteria)
      and sent.series_resistor_ohm == current.sweep.board.series_resistor_ohm
      and sent.stray_ff == current.sweep.board.stray_ff
  }

  // A pair with a series resistor is never called on load.
  claim before http.json_of<Report>(_, sent) {
    if sent.on_load == true { sent.series_resistor_ohm == 0 }
  }

  queries.refuse_unknown_fields<Criteria>(request)
  answer = answers.for_pair(crystal, amplifier, criteria)
  pair = answer.pair
  board = answer.sweep.board
  report = Report {
    crystal,
    crystal_revision: pair.crystal.revision,
    amplifier,
    amplifier_revision: pair.amplifier.revision,
    verdict: Flat(verdicts.judge(answer.sweep, criteria.required_margin)),
    input_capacitor_ff: circuit.capacitor_to_fit_ff(
      pair.crystal.values, board, pair.amplifier.values.input_capacitance_ff,
    ),
    output_capacitor_ff: circuit.capacitor_to_fit_ff(
      pair.crystal.values, board, pair.amplifier.values.output_capacitance_ff,
    ),
    series_resistor_ohm: board.series_resistor_ohm,
    stray_ff: board.stray_ff,
    load_ff: circuit.load_ff(pair.crystal.values, pair.amplifier.values, board),
    on_load: circuit.is_on_load(pair.crystal.values, pair.amplifier.values, board),
  }

  never_stored(http.json_of(200, report))
}

fn download(
  _: Anyone,
  request: Request,
  crystal: PartNumber,
  amplifier: PartNumber,
  criteria: Criteria,
) -> Response {
  // Nothing waits between the last look at the store and the response.
  claim never uses tasks except [answers.for_pairs]

  // The sweep is for the fields that were asked for.
  claim before answers.for_pairs(_, _, asked) { asked == criteria }

  queries.refuse_unknown_fields<Criteria>(request)
  answer = answers.for_pair(crystal, amplifier, criteria)
  var sheet = csv.Writer.for_programs(',')
  sheet.write_row(["frequency_hz", "negative_resistance_mohm", "margin", "drive_uw"])
  for point in answer.sweep.points {
    margin = verdicts.margin_at(answer.sweep, point)
    sheet.write_row([
      "{point.frequency_hz}",
      "{point.negative_resistance_mohm}",
      "{margin}",
      "{point.drive_uw}",
    ])
  }

  // The name has the revisions and the board, since the file will outlast the request.
  pair = answer.pair
  board = answer.sweep.board
  suffix = if board == boards.bare {
    ""
  } else {
    "_{board.series_resistor_ohm}ohm_{board.stray_ff}ff"
  }

  name = "{crystal}-r{pair.crystal.revision}_{amplifier}-r{pair.amplifier.revision}{suffix}.csv"
  never_stored(sheets.download(name, sheet))
}
