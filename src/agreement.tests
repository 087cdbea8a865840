// Draws datasheets, revisions and deletions, and compares the report, the sheet and the comparison
// with one plain model. The model takes only the two formulas and the list of resistors from the
// program, which circuit.tests and resistors.tests check.
import json
import server/scenarios { Reply, anonymous, power_loss, start }
import ./boards { Board, SeriesResistor, Stray }
import ./circuit
import ./datasheets { Amplifier, Band, Crystal, Datasheet, Kind }
import ./engineer { path_of, put_amplifier, put_crystal, rows_of, sheet_links }
import ./resistors
import ./samples
import ./scenes { with_server }

with scenarios

// A crystal and an amplifier may have the same part number, and each of these names one of both.
type PartName = b | a

type Step =
  | crystal(PartName, Crystal)
  | amplifier(PartName, Amplifier)
  | delete(Kind, PartName)
  | power_loss

// A deleted part keeps its last datasheet here, and is also in `deleted`.
data Model {
  crystals: Map<PartName, Datasheet<Crystal>> = Map(),
  amplifiers: Map<PartName, Datasheet<Amplifier>> = Map(),
  deleted: List<(Kind, PartName)> = [],
}

fn enter<T: Copy + Equal + Owned>(
  edit catalog: Map<PartName, Datasheet<T>>,
  part: PartName,
  values: T,
  was_deleted: Bool,
) {
  edit sheet = catalog.get_or_insert(part, Datasheet { revision: 1, values })
  if was_deleted or sheet.values != values {
    sheet = Datasheet { revision: sheet.revision + 1, values }
  }
}

fn Model.take_step(edit self, step: Step) {
  match step {
    :crystal(part, values) => {
      enter(edit @crystals, part, values, @deleted.has((:crystal, part)))
      @deleted.retain(gone => gone != (:crystal, part))
      expect put_crystal(part.name, values).int_at("revision") == @crystals[part].revision
    }
    :amplifier(part, values) => {
      enter(edit @amplifiers, part, values, @deleted.has((:amplifier, part)))
      @deleted.retain(gone => gone != (:amplifier, part))
      expect put_amplifier(part.name, values).int_at("revision") == @amplifiers[part].revision
    }
    :delete(kind, part) => {
      expect anonymous().delete(path_of(kind, part.name)).status()
        == if @deleted.has((kind, part)) { 404 } else { 204 }
      @deleted.push_unique((kind, part))
    }
    :power_loss => {
      power_loss()
      start([])
    }
  }
}

// A margin is in hundredths here.
type Required = Int where it >= 100

// What every request of a run asks for. A resistor of none is `auto`.
data Asked { required: Required, stray: Stray, resistor: SeriesResistor? }

fn Asked.query(self) -> Text {
  resistor = @resistor.map(ohms => "{ohms}") else "auto"
  "required_margin={hundredths(@required)}&stray_ff={@stray}&series_resistor_ohm={resistor}"
}

data Figures { hz: Int, resistance: Int, margin: Int, drive: Int }

fn figures_of(crystal: Crystal, amplifier: Amplifier, board: Board) -> List<Figures> {
  width = crystal.band.high_hz - crystal.band.low_hz
  List.filled_by(min(width + 1, 201), i => {
    hz = crystal.band.low_hz + if width < 200 { i } else { width * i / 200 }
    resistance = circuit.negative_resistance_mohm(crystal, amplifier, board, hz)
    margin = 100 * resistance / crystal.motional_resistance_mohm
    Figures { hz, resistance, margin, drive: circuit.drive_uw(crystal, amplifier, board, hz) }
  })
}

fn board_for(crystal: Crystal, amplifier: Amplifier, asked: Asked) -> Board {
  series_resistor_ohm = asked.resistor
    else resistors.candidates.first_where(series_resistor_ohm => {
      figures_of(crystal, amplifier, Board { stray_ff: asked.stray, series_resistor_ohm })
        .all(at => at.margin >= asked.required and at.drive <= crystal.max_drive_uw)
    })
    else 0

  Board { stray_ff: asked.stray, series_resistor_ohm }
}

fn hundredths(n: Int) -> Text { "{n / 100}.{(n % 100).zero_pad(2)}" }

fn Model.expect_sheet(self, x: PartName, u: PartName, board: Board, sheet: Reply) {
  (crystal, amplifier) = (@crystals[x], @amplifiers[u])
  expect sheet.body.lines()[1..].map(line => Text(line))
    == figures_of(crystal.values, amplifier.values, board)
      .map(at => "{at.hz},{at.resistance},{hundredths(at.margin)},{at.drive}")
  (ohms, stray) = (board.series_resistor_ohm, board.stray_ff)
  suffix = if ohms == 0 and stray == 0 { "" } else { "_{ohms}ohm_{stray}ff" }
  expect sheet.header("content-disposition")
    .contains("\"{x.name}-r{crystal.revision}_{u.name}-r{amplifier.revision}{suffix}.csv\"")
}

// Checks a pair's report, and its row of the comparison.
fn Model.expect_verdict(self, x: PartName, u: PartName, asked: Asked, board: Board, row: [Text]) {
  (crystal, amplifier) = (@crystals[x], @amplifiers[u])
  required = asked.required
  figures = figures_of(crystal.values, amplifier.values, board)
  resistance = figures.map(at => at.resistance).sorted()[0]
  margin = figures.map(at => at.margin).sorted()[0]
  drive = figures.map(at => at.drive).sorted().reversed()[0]
  max_drive = crystal.values.max_drive_uw
  starts = figures.all(at => at.margin >= required)
  is_gentle = figures.all(at => at.drive <= max_drive)
  leg = 2 * crystal.values.load_capacitance_ff
  input = amplifier.values.input_capacitance_ff + asked.stray
  output = amplifier.values.output_capacitance_ff + asked.stray
  (c1, c2) = (max(leg, input), max(leg, output))
  load = (c1 * c2 + c1 + c2 - 1) / (c1 + c2)
  (on_load, load_remark) = if input > leg or output > leg {
    ("false", ", off load")
  } else if board.series_resistor_ohm == 0 {
    ("true", "")
  } else {
    ("null", ", but the resistor shifts it")
  }

  report = anonymous().get("/pairs/{x.name}/{u.name}?{asked.query()}")
  for (field, value) in [
    ("crystal", "\"{x.name}\""),
    ("crystal_revision", "{crystal.revision}"),
    ("amplifier", "\"{u.name}\""),
    ("amplifier_revision", "{amplifier.revision}"),
    ("passes", "{starts and is_gentle}"),
    ("meets_margin", "{starts}"),
    ("within_drive", "{is_gentle}"),
    ("negative_resistance_mohm", "{resistance}"),
    ("margin", hundredths(margin)),
    ("required_margin", hundredths(required)),
    ("drive_uw", "{drive}"),
    ("max_drive_uw", "{max_drive}"),
    ("input_capacitor_ff", "{c1 - input}"),
    ("output_capacitor_ff", "{c2 - output}"),
    ("series_resistor_ohm", "{board.series_resistor_ohm}"),
    ("stray_ff", "{asked.stray}"),
    ("load_ff", "{load}"),
    ("on_load", on_load),
  ] {
    expect (field, report.json_at(field)) == (field, value)
  }

  expect row[..5] == [
    "{x.name} rev {crystal.revision}",
    "{u.name} rev {amplifier.revision}",
    "{(resistance / 1_000).with_commas()}.{(resistance % 1_000).zero_pad(3)} Ω",
    hundredths(margin),
    "{drive} of {max_drive} µW",
  ]
  expect (row[5] == "Passes") == (starts and is_gentle)
  expect row[5].contains("low margin") != starts and row[5].contains("overdriven") != is_gentle
  remark = if asked.resistor is none and not (starts and is_gentle) {
    ", no resistor helps"
  } else {
    ""
  }

  expect row[6] == "{board.series_resistor_ohm.with_commas()} Ω{remark}"
  expect row[7] == "{load.with_commas()} fF{load_remark}"
}

fn Model.remaining(self, kind: Kind) -> List<PartName> {
  PartName.all.filter(part => not @deleted.has((kind, part)))
}

// Checks that a request for these parts is refused, in the name of one that's deleted.
fn Model.expect_gone(self, path: Str, named: [(Kind, PartName)]) {
  reply = anonymous().get(path)
  expect reply.status() == 404
  expect named.any(((kind, part)) => {
    @deleted.has((kind, part))
      and reply.text_at("error") == "unknown_{kind.name}"
      and reply.text_at("message").ends_with(" {part.name}")
  })
}

fn Model.expect_deleted_refused(self, asked: Asked) {
  for (kind, part) in @deleted {
    expect anonymous().get(path_of(kind, part.name)).status() == 404
    @expect_gone("/compare?crystal=b&crystal=a&amplifier=b&amplifier=a&{asked.query()}", @deleted)
    for other in PartName.all {
      (x, u) = if kind is :crystal { (part, other) } else { (other, part) }
      for route in ["", "/sweep.csv"] {
        @expect_gone("/pairs/{x.name}/{u.name}{route}?{asked.query()}", [
          (:crystal, x),
          (:amplifier, u),
        ])
      }
    }
  }
}

fn Model.expect_served(self, asked: Asked) {
  @expect_deleted_refused(asked)
  (xs, us) = (@remaining(:crystal), @remaining(:amplifier))
  for part in xs {
    crystal = anonymous().get("/crystals/{part.name}")
    expect json.decode<Datasheet<Crystal>>(crystal.body) == @crystals[part]
  }

  for part in us {
    amplifier = anonymous().get("/amplifiers/{part.name}")
    expect json.decode<Datasheet<Amplifier>>(amplifier.body) == @amplifiers[part]
  }

  if xs.is_empty() or us.is_empty() { return }

  // The parts aren't in the store's order, and one is named twice.
  selection = (xs + [xs[0]]).map(x => "crystal={x.name}") + us.map(u => "amplifier={u.name}")
  page = anonymous().get("/compare?{selection.join("&")}&{asked.query()}")
  expect page.body.contains("needs a margin of {hundredths(asked.required)}.")
  expect page.body.contains("stray capacitance is {asked.stray.with_commas()} fF")
  links = sheet_links(page)
  rows = rows_of(page)
  expect rows.size == (xs.size + 1) * us.size and rows.last_items(us.size) == rows[..us.size]
  for i, x in xs {
    for j, u in us {
      board = board_for(@crystals[x].values, @amplifiers[u].values, asked)
      @expect_verdict(x, u, asked, board, rows[us.size * i + j])
      for path in ["/pairs/{x.name}/{u.name}/sweep.csv?{asked.query()}", links[us.size * i + j]] {
        @expect_sheet(x, u, board, anonymous().get(path))
      }
    }
  }
}

// Enters the parts and takes the steps, and checks all that's served before and after each step.
fn expect_agreement(
  crystals: [Crystal; 2],
  amplifiers: [Amplifier; 2],
  steps: [Step],
  asked: Asked,
) {
  with_server(() => {
    var model = Model {}
    for i, part in PartName.all {
      model.take_step(:crystal(part, crystals[i]))
      model.take_step(:amplifier(part, amplifiers[i]))
    }

    model.expect_served(asked)
    for step in steps {
      model.take_step(step)
      model.expect_served(asked)
    }
  })
}

type Steps = List<Step> where it.size <= 3

test "reports, sheets and comparisons follow any datasheets through their revisions" (
  crystals: [Crystal; 2],
  amplifiers: [Amplifier; 2],
  steps: Steps,
  asked: Asked,
) {
  set_time_limit(120s)
  expect_agreement(crystals, amplifiers, steps, asked)
}

// Few drawn pairs are near their limits. Over this wide band, a's pairs meet the margin at the
// bottom and not at the top, and the stronger swing overdrives it only higher up.
test "the routes match the model on pairs that pass in part of their band, and on repeated values" {
  wide = Crystal { ..samples.crystal(), band: Band { low_hz: 8_000_001, high_hz: 48_000_000 } }
  expect_agreement(
    [samples.crystal(), wide],
    [samples.amplifier(), samples.amplifier_with_swing(3_000)],
    [
      :crystal(:b, samples.crystal_with_resistance(400)),
      :crystal(:b, samples.crystal()),
      :amplifier(:a, samples.amplifier_with_swing(3_000)),
      :amplifier(:a, Amplifier { ..samples.amplifier(), input_capacitance_ff: 20_000 }),
    ],
    Asked { required: 2_819, stray: each(0, 11_500), resistor: each(some(0), some(1_000), none) },
  )
}

test "the routes match the model as parts are deleted, and entered again with old or new values" {
  expect_agreement(
    [samples.crystal(), samples.crystal_with_resistance(50)],
    [samples.amplifier(), samples.strong_amplifier()],
    [
      :delete(:crystal, :b),
      :delete(:amplifier, :a),
      :delete(:crystal, :b),
      :crystal(:b, samples.crystal_with_resistance(400)),
      :delete(:amplifier, :b),
      :power_loss,
      :amplifier(:a, samples.strong_amplifier()),
    ],
    Asked { required: 500, stray: 0, resistor: none },
  )
}
