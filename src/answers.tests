// Revisions and deletions that commit while a report, a sheet or a comparison is being worked out.
import json
import tasks
import server/cached
import server/scenarios { Reply, anonymous, wait }
import ./boards
import ./datasheets { Datasheet, Kind }
import ./engineer { put_amplifier, put_crystal, rows_of }
import ./main
import ./samples
import ./scenes { with_pair }

with scenarios

// A scene's sweeps take no time, so this holds each one up for a second, whether it's kept or not.
type SlowCache {}

SlowCache is cached.Store {
  fn load(self, key: Str) -> cached.Store.load {
    _ = tasks.sleep(1s)
    cached.Store.load(key)
  }

  forward add
}

fn slow_main() -> u8 {
  with cached.Store = SlowCache {} { main.main() }
}

fn with_slow_sweeps(scenario: fn()) {
  scenarios.run(slow_main, () => {
    for part in ["X16", "X17"] { expect put_crystal(part, samples.crystal()).status() == 201 }
    expect put_amplifier("U1", samples.amplifier()).status() == 201
    scenario()
  })
}

const paths: List<Text> = [
  "/pairs/X16/U1",
  "/pairs/X16/U1/sweep.csv",
  "/compare?crystal=X16&amplifier=U1",
]

// Each step gives X16 or U1 values that change its figures.
fn revise(kind: Kind, step: Int) {
  reply = match kind {
    :crystal => put_crystal("X16", samples.crystal_with_resistance(400 + step))
    :amplifier => put_amplifier("U1", samples.amplifier_with_swing(3_000 + 100 * step))
  }

  expect reply.status() == 200
}

// Returns the reply to a request that's overtaken by a revision in each of its first few tries.
fn get_despite(path: Str, kind: Kind, revisions: Int) -> Reply {
  (reply, _) = tasks.all(
    () => anonymous().get(path),
    () => for step in 0..revisions {
      wait(if step == 0 { 500ms } else { 1s })
      revise(kind, step)
    },
  )

  reply
}

test "a request that revisions overtake is answered from the last of them" {
  path = paths[each(0..paths.size)]
  with_slow_sweeps(() => {
    is_kept = each(false, true)
    if is_kept { expect anonymous().get(path).status() == 200 }

    reply = get_despite(path, each(Kind.all), each(1, 4))
    expect reply.status() == 200 and reply.body == anonymous().get(path).body
  })
}

test "a request that's overtaken five times running gets 503, and no figures" {
  path = paths[each(0..paths.size)]
  with_slow_sweeps(() => {
    reply = get_despite(path, each(Kind.all), 5)
    expect reply.status() == 503 and reply.text_at("error") == "being_revised"
    expect reply.header("retry-after") == "1"
    expect anonymous().get(path).status() == 200
  })
}

test "a request that a deletion overtakes gets 404, or the new figures if the part is back" {
  path = paths[each(0..paths.size)]
  with_slow_sweeps(() => {
    is_kept = each(false, true)
    if is_kept { expect anonymous().get(path).status() == 200 }

    (kind, part, changed) = each(
      ("crystal", "X16", json.encode(samples.crystal_with_resistance(400))),
      ("amplifier", "U1", json.encode(samples.amplifier_with_swing(3_000))),
    )

    comes_back = each(false, true)
    (reply, _) = tasks.all(
      () => anonymous().get(path),
      () => {
        wait(500ms)
        expect anonymous().delete("/{kind}s/{part}").status() == 204
        if comes_back {
          expect anonymous().put("/{kind}s/{part}", changed).status() == 201
        }
      },
    )

    expect reply.status() == if comes_back { 200 } else { 404 }
    expect reply.body == anonymous().get(path).body
  })
}

test "a comparison drops a finished row if its crystal is revised while a later row is swept" {
  with_slow_sweeps(() => {
    (page, _) = tasks.all(
      () => anonymous().get("/compare?crystal=X16&crystal=X17&amplifier=U1"),
      () => {
        wait(1500ms)
        revise(:crystal, 0)
      },
    )

    expect rows_of(page).map(row => (row[0], row[3]))
      == [("X16 rev 2", "2.81"), ("X17 rev 1", "28.19")]
  })
}

// The search takes the first second, and the sweep the next.
test "a resistor that was chosen for an older revision isn't served" {
  (path, shown) = each(
    ("/pairs/X16/U3?", `"series_resistor_ohm":2400`),
    ("/pairs/X16/U3/sweep.csv?", "X16-r2_U3-r1_2400ohm_0ff.csv"),
    ("/compare?crystal=X16&amplifier=U3&", "2,400 Ω"),
  )

  with_slow_sweeps(() => {
    _ = put_amplifier("U3", samples.strong_amplifier())
    auto = "{path}series_resistor_ohm=auto"
    is_kept = each(false, true)
    if is_kept { expect anonymous().get(auto).status() == 200 }

    delay = each(500ms, 1500ms)
    (reply, _) = tasks.all(
      () => anonymous().get(auto),
      () => {
        wait(delay)
        _ = put_crystal("X16", samples.crystal_with_maximum(150))
      },
    )

    expect reply.contains(shown) and reply.body == anonymous().get(auto).body
  })
}

test "engineers who ask about one pair on different boards at once each get their own" {
  with_slow_sweeps(() => {
    _ = put_amplifier("U3", samples.strong_amplifier())

    // Each query, with the resistor, the stray and the drive level that it should get.
    cases = [
      ("", (0, 0, 221)),
      ("series_resistor_ohm=1000", (1_000, 0, 185)),
      ("stray_ff=1000", (0, 1_000, 221)),
      ("series_resistor_ohm=auto", (5_600, 0, 97)),
      ("series_resistor_ohm=auto&stray_ff=1000", (5_600, 1_000, 97)),
      ("series_resistor_ohm=auto&required_margin=25", (0, 0, 221)),
    ]

    simulate(only: [], () => {
      _ = tasks.map(cases, ((query, figures)) => {
        report = anonymous().get("/pairs/X16/U3?{query}")
        expect (
          report.int_at("series_resistor_ohm"),
          report.int_at("stray_ff"),
          report.int_at("drive_uw"),
        ) == figures
      })
    })
  })
}

test "among other requests, no engineer is served an answer from before their own revision" {
  with_pair(() => {
    _ = simulate(
      only: [],
      () => tasks.all(
        () => {
          _ = put_crystal("X16", samples.crystal_with_resistance(400))
          expect anonymous().get("/pairs/X16/U1").json_at("margin") == "2.81"
        },
        () => {
          _ = put_amplifier("U1", samples.amplifier_with_swing(3_000))
          expect anonymous().get("/pairs/X16/U1").json_at("within_drive") == "false"
        },
        () => { expect anonymous().get("/pairs/X16/U1").status() == 200 },
      ),
    )

    report = anonymous().get("/pairs/X16/U1")
    expect report.json_at("margin") == "2.81" and report.int_at("drive_uw") == 1_820
  })
}

// The rest tests `once_current` alone, with no server.

port Bench {
  pairs() -> List<Pair>
  sweep(pair: Pair) -> Answer
}

// A store in which the crystal is revised in the middle of each of the first `revisions` sweeps.
type BusyBench { revisions: Int, sweeps: Int = 0 }

BusyBench is Bench {
  fn pairs(self) -> List<Pair> {
    revision = 1 + min(@sweeps, @revisions)
    [
      Pair {
        crystal_part: "X16",
        crystal: Datasheet { revision, values: samples.crystal_with_resistance(40 * revision) },
        amplifier_part: "U1",
        amplifier: Datasheet { revision: 1, values: samples.amplifier() },
      },
    ]
  }

  fn sweep(edit self, pair: Pair) -> Answer {
    @sweeps += 1
    caches.swept(pair, boards.bare)
  }
}

fn answers_despite(revisions: Int) -> List<Answer> {
  with Bench = BusyBench { revisions } {
    once_current(() => Bench.pairs(), pair => Bench.sweep(pair))
  }
}

test "a sweep that a revision overtakes isn't served" {
  revisions = each(0..=4)
  answers = answers_despite(revisions)
  expect answers.map(answer => answer.pair.crystal.revision) == [revisions + 1]
  expect answers[0].sweep.crystal == samples.crystal_with_resistance(40 * (revisions + 1))
}

test "if every sweep is overtaken, the request is told to try again" {
  expect answers_despite(5) fails error.Error { status: 503, .. }
}
