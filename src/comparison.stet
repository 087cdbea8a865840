// The page that compares pairs side by side, and the form that chooses its parts.
import error
import format { Flat }
import markup
import server/http { Anyone, Request, Response }
import server/page
import server/updates
import server/verbs { Verbs }
import ./answers
import ./boards { Board }
import ./caches { Answer }
import ./circuit
import ./datasheets { PartNumber, PartValues }
import ./lookup { Pair }
import ./queries { Criteria }
import ./responses { never_stored }
import ./state { Catalog, State, database }
import ./sweeps { Sweep }
import ./verdicts { RequiredMargin, Verdict }

pub fn add_routes(edit router: http.Router<()>) {
  router.read("GET /", choose)
  router.read("GET /compare", compare)
  router.stream("GET /compare/events", watch)
  router.read("GET /compare.js", (_: Anyone) => http.asset("text/javascript", script))
}

const style: Html = embed "style.html"
const script: Literal = embed "compare.js"

fn choose(_: Anyone, request: Request) -> Response {
  database.read(request, state => {
    crystals = state.crystals.datasheets.all().keys().map(option)
    amplifiers = state.amplifiers.datasheets.all().keys().map(option)
    document(
      "Choose parts to compare",
      """
        <form action="/compare">
          <label>Crystals <select name="crystal" size="12" multiple required>{crystals}</select></label>
          <label>Amplifiers <select name="amplifier" size="12" multiple required>{amplifiers}</select></label>
          <label>Required margin <input name="required_margin" type="number" min="1" step="0.01" value="{verdicts.usual_required_margin.text()}" required></label>
          <label>Stray capacitance, fF <input name="stray_ff" type="number" min="0" max="100000" value="0" required></label>
          <label>Series resistor, Ω or “auto” <input name="series_resistor_ohm" pattern="auto|[0-9]+" value="0" required></label>
          <button>Compare</button>
        </form>
        """,
    )
  })
}

fn option(part: Text) -> Html { "<option>{part}</option>" }

const max_pairs = 200

// Each crystal is compared with each amplifier.
data Selection is http.Query {
  crystal: List<PartNumber> = [],
  amplifier: List<PartNumber> = [],
  criteria: Flat<Criteria>,
}

fn Selection.check(self, request: Request) {
  queries.refuse_unknown_fields<Selection>(request)
  error.check(
    1 <= @crystal.size * @amplifier.size <= max_pairs,
    "choose parts that make 1 to {max_pairs} pairs",
  )
}

fn compare(_: Anyone, request: Request, selection: Selection) -> Response {
  // Nothing waits between the last look at the store and the response.
  claim never uses tasks except [answers.for_pairs]

  // The sweeps are for the fields that were asked for.
  claim before answers.for_pairs(_, _, asked) { asked == selection.criteria.value }

  // Each row is judged by the factor that was asked for.
  claim before verdicts.judge(_, required) { required == selection.criteria.value.required_margin }

  selection.check(request)
  criteria = selection.criteria.value
  rows = answers.for_pairs(selection.crystal, selection.amplifier, criteria)
    .map(answer => row(answer, criteria))
  document(
    "Oscillator margins",
    """
      <p>A pair needs a margin of {criteria.required_margin.text()}. The stray capacitance is {criteria.stray_ff.with_commas()} fF from each end of the crystal. Each figure is the worst in the crystal's band. <a href="/">Choose other parts</a></p>
      <table>
        <tr><th>Crystal</th><th>Amplifier</th><th>Negative resistance</th><th>Margin</th><th>Drive level</th><th>Result</th><th>Series resistor</th><th>Load</th><th>Sweep</th></tr>
        {rows}
      </table>
      <p id="notice" role="status"></p>
      <script type="module" src="/compare.js"></script>
      """,
  )
}

// Tells an open comparison when one of its datasheets is revised, deleted or entered again.
fn watch(_: Anyone, edit out: http.Stream, request: Request, selection: Selection) {
  selection.check(request)
  _ = lookup.current_pairs(selection.crystal, selection.amplifier)  // refuses an unknown part
  updates.notify_on_change(request, "", edit out, () => selection.marks(database.state()))
}

// A part's mark never comes back, since revisions only rise. So a change that's undone before the
// next look is noticed too, such as a deleted part that's entered and deleted again.
data Mark { revision: Int?, deleted_at: Int? }

fn Selection.marks(self, state: State) -> List<Mark> {
  @crystal.map(part => mark(state.crystals, part))
    + @amplifier.map(part => mark(state.amplifiers, part))
}

fn mark<T: PartValues>(catalog: Catalog<T>, part: Str) -> Mark {
  Mark { revision: catalog.datasheets.get(part)?.revision, deleted_at: catalog.deletions.get(part) }
}

type Ohms = Decimal(3)

fn row(answer: Answer, criteria: Criteria) -> Html {
  pair = answer.pair
  verdict = verdicts.judge(answer.sweep, criteria.required_margin)
  remark = if criteria.series_resistor_ohm is :auto and not verdict.passes {
    ", no resistor helps"
  } else {
    ""
  }

  """
    <tr>
      <td>{pair.crystal_part} rev {pair.crystal.revision}</td>
      <td>{pair.amplifier_part} rev {pair.amplifier.revision}</td>
      <td>{Ohms.units(verdict.negative_resistance_mohm).text().with_commas()} Ω</td>
      <td>{verdict.margin.text()}</td>
      <td>{verdict.drive_uw} of {verdict.max_drive_uw} µW</td>
      {outcome(verdict.meets_margin, verdict.within_drive)}
      <td>{answer.sweep.board.series_resistor_ohm.with_commas()} Ω{remark}</td>
      {load(answer.sweep)}
      <td>{sheet_link(pair, answer.sweep.board)}</td>
    </tr>
    """
}

fn load(sweep: Sweep) -> Html {
  femtofarads = circuit.load_ff(sweep.crystal, sweep.amplifier, sweep.board).with_commas()
  match circuit.is_on_load(sweep.crystal, sweep.amplifier, sweep.board) {
    some(true) => "<td>{femtofarads} fF</td>"
    some(false) => "<td class='warn'>{femtofarads} fF, off load</td>"
    none => "<td class='warn'>{femtofarads} fF, but the resistor shifts it</td>"
  }
}

fn sheet_link(pair: Pair, board: Board) -> Html {
  var address = "/pairs/{pair.crystal_part}/{pair.amplifier_part}/sweep.csv"
  if board != boards.bare {
    address += "?series_resistor_ohm={board.series_resistor_ohm}&stray_ff={board.stray_ff}"
  }

  "<a href=\"{address}\">CSV</a>"
}

table outcome(meets_margin: Bool, within_drive: Bool) -> Html {
  true  | true  => "<td class='pass'>Passes</td>"
  false | true  => "<td class='fail'>Fails: low margin</td>"
  true  | false => "<td class='fail'>Fails: overdriven</td>"
  false | false => "<td class='fail'>Fails: low margin and overdriven</td>"
}

fn document(title: Str, body: Html) -> Response {
  never_stored(page.html(200, """
    <!doctype html>
    <html lang="en">
    <head><meta charset="utf-8"><meta name="viewport" content="width=device-width"><title>{title}</title>{style}</head>
    <body><h1>{title}</h1>{body}</body>
    </html>
    """))
}
