// These tests run the real server on a simulated network, disk and clock.
import tasks
import server/access_test { Customer }
import server/request_search
import server/scenarios { Reply, anonymous, checkpoint, day, wait }
import ./engineer { put_amplifier, put_crystal, rows_of }
import ./samples
import ./scenes { with_pair, with_server, work_since }

with scenarios

test "a pair is swept once, however often and whenever it's asked for" {
  with_pair(() => {
    since = checkpoint()
    expect anonymous().get("/pairs/X16/U1").int_at("drive_uw") == 8

    _ = put_crystal("X16", samples.crystal())
    _ = put_crystal("X17", samples.crystal())
    wait(day * 400, jumps: 2)
    expect anonymous().get("/pairs/X16/U1?required_margin=30").json_at("passes") == "false"
    expect work_since(since).sweeps == 1
  })
}

// The first round's sweeps aren't counted. A request that misses the cache just as another's sweep
// is being stored makes one of its own.
test "requests that arrive together get the same answer, which is then kept" {
  with_pair(() => simulate(only: [], () => {
    first = tasks.map_index(3, _ => anonymous().get("/pairs/X16/U1"))
    since = checkpoint()
    second = tasks.map_index(3, _ => anonymous().get("/pairs/X16/U1"))
    expect (first + second).all(reply => reply.int_at("drive_uw") == 8)
    expect work_since(since).sweeps == 0
  }))
}

test "a revision to either datasheet ends the sweeps of its own pairs, and no others" {
  with_pair(() => {
    _ = put_crystal("X17", samples.crystal())
    for pair in ["X16/U1", "X17/U1"] {
      expect anonymous().get("/pairs/{pair}").json_at("passes") == "true"
    }

    since = checkpoint()
    _ = put_crystal("X16", samples.crystal_with_resistance(400))
    revised = anonymous().get("/pairs/X16/U1")
    expect revised.int_at("crystal_revision") == 2 and revised.json_at("margin") == "2.81"
    expect anonymous().get("/pairs/X17/U1").json_at("passes") == "true"
    expect work_since(since).sweeps == 1

    _ = put_amplifier("U1", samples.amplifier_with_swing(3_000))
    overdriven = anonymous().get("/pairs/X17/U1")
    expect overdriven.int_at("amplifier_revision") == 2 and overdriven.int_at("drive_uw") == 182
    expect overdriven.json_at("passes") == "false"
  })
}

test "among other requests, no engineer is served an answer from before their own revision" {
  with_pair(() => {
    _ = simulate(
      only: [],
      () => tasks.all(
        () => {
          _ = put_crystal("X16", samples.crystal_with_resistance(400))
          expect anonymous().get("/pairs/X16/U1").json_at("margin") == "2.81"
        },
        () => {
          _ = put_amplifier("U1", samples.amplifier_with_swing(3_000))
          expect anonymous().get("/pairs/X16/U1").json_at("within_drive") == "false"
        },
        () => { expect anonymous().get("/pairs/X16/U1").status() == 200 },
      ),
    )

    report = anonymous().get("/pairs/X16/U1")
    expect report.json_at("margin") == "2.81" and report.int_at("drive_uw") == 1_820
  })
}

test "the first page offers every part, and the board's fields" {
  with_pair(() => {
    form = anonymous().get("/").body
    expect form.contains("<option>X16</option>") and form.contains("<option>U1</option>")
    expect form.contains(`<input name="stray_ff"`)
    expect form.contains(`<input name="series_resistor_ohm"`)
  })
}

test "a comparison has a row for each crystal with each amplifier" {
  with_pair(() => {
    _ = put_crystal("X17", samples.crystal())
    _ = put_crystal("X17", samples.crystal_with_resistance(400))
    _ = put_amplifier("U2", samples.amplifier_with_swing(3_000))

    page = anonymous().get("/compare?crystal=X16&crystal=X17&amplifier=U1&amplifier=U2")
    expect rows_of(page) == [
      [
        "X16 rev 1", "U1 rev 1", "1,127.643 Ω", "28.19", "8 of 100 µW", "Passes", "0 Ω", "8,000 fF",
        "CSV",
      ],
      [
        "X16 rev 1", "U2 rev 1", "1,127.643 Ω", "28.19", "182 of 100 µW", "Fails: overdriven",
        "0 Ω", "8,000 fF", "CSV",
      ],
      [
        "X17 rev 2", "U1 rev 1", "1,127.643 Ω", "2.81", "73 of 100 µW", "Fails: low margin",
        "0 Ω", "8,000 fF", "CSV",
      ],
      [
        "X17 rev 2",
        "U2 rev 1",
        "1,127.643 Ω",
        "2.81",
        "1820 of 100 µW",
        "Fails: low margin and overdriven",
        "0 Ω",
        "8,000 fF",
        "CSV",
      ],
    ]
    expect page.body.contains(`href="/pairs/X17/U1/sweep.csv"`)
    expect page.header("cache-control").contains("no-store")

    expect rows_of(anonymous().get("/compare?crystal=X17&amplifier=U1&required_margin=2"))[0]
      .has("Passes")
  })
}

test "a comparison needs 1 to 200 pairs of known parts" {
  with_pair(() => {
    expect anonymous().get("/compare?crystal=X16").status() == 400
    expect anonymous().get("/compare?amplifier=U1{"&crystal=X16".repeat(201)}").status() == 400
    expect anonymous().get("/compare?crystal=%3Cb%3E&amplifier=U1").status() == 400
    expect anonymous().get("/compare?crystal=X16&amplifier=U1&amplifier=U2").status() == 404
  })
}

test "an open comparison hears of each revision to its own parts, and of nothing else" {
  with_pair(() => {
    expect anonymous().get("/compare?crystal=X16&amplifier=U1").body.contains(`src="/compare.js"`)
    expect anonymous().get("/compare.js").body.contains("/compare/events")

    live = anonymous().stream("/compare/events?crystal=X16&amplifier=U1")
    expect live.next(2s).contains("changed")

    _ = put_crystal("X16", samples.crystal())
    _ = put_crystal("X17", samples.crystal())
    expect live.read_for(5s).is_empty()

    _ = put_crystal("X16", samples.crystal_with_resistance(400))
    expect live.next(2s).contains("changed")
    expect rows_of(anonymous().get("/compare?crystal=X16&amplifier=U1"))[0].has("Fails: low margin")

    _ = put_amplifier("U1", samples.amplifier_with_swing(700))
    expect live.next(2s).contains("changed")

    expect anonymous().stream("/compare/events?crystal=X18&amplifier=U1").response.status() == 404
    expect anonymous().stream("/compare/events?crystal=X16").response.status() == 400
  })
}

test "a comparison of several pairs hears of a revision to any of its parts" {
  with_pair(() => {
    _ = put_crystal("X17", samples.crystal())
    _ = put_amplifier("U2", samples.amplifier())
    live = anonymous().stream("/compare/events?crystal=X16&crystal=X17&amplifier=U1&amplifier=U2")
    expect live.next(2s).contains("changed")

    for (crystal, amplifier) in [("X16", "U1"), ("X17", "U2")] {
      _ = put_crystal(crystal, samples.crystal_with_resistance(400))
      expect live.read_for(2s).count(event => event.contains("changed")) == 1
      _ = put_amplifier(amplifier, samples.amplifier_with_swing(700))
      expect live.read_for(2s).count(event => event.contains("changed")) == 1
    }
  })
}

test "an address with 100 comparisons open is refused another stream until one closes" {
  scenarios.run(main, settings: ["STET_BEHIND_PROXY=http", "HOSTS=127.0.0.1"], () => {
    for part in ["X16", "X17"] { _ = put_crystal(part, samples.crystal()) }
    _ = put_amplifier("U1", samples.amplifier())
    office = anonymous().with_header("x-forwarded-for", "192.0.2.1")
    lab = anonymous().with_header("x-forwarded-for", "198.51.100.1")

    open = List.filled_by(100, _ => office.stream("/compare/events?crystal=X16&amplifier=U1"))
    expect open.all(live => live.next(2s).contains("changed"))

    another = "/compare/events?crystal=X17&amplifier=U1"
    expect office.stream(another).response.status() == 429
    expect office.get("/compare?crystal=X17&amplifier=U1").status() == 200
    expect lab.stream(another).next(2s).contains("changed")

    _ = put_crystal("X16", samples.crystal_with_resistance(400))
    expect open.all(live => live.next(2s).contains("changed"))

    open[0].close()
    wait(1s)
    expect office.stream(another).next(2s).contains("changed")
  })
}

fn set_up_bench(name: Str) -> Customer {
  _ = put_crystal(name, samples.crystal())
  _ = put_amplifier(name, samples.amplifier())
  for path in [
    "/pairs/{name}/{name}",
    "/pairs/{name}/{name}/sweep.csv",
    "/compare?crystal={name}&amplifier={name}",
  ] {
    expect anonymous().get(path).status() == 200
  }

  Customer { people: [anonymous()] }
}

test "no sequence of requests breaks a rule, panics or gets a 500" (seed: request_search.Seed) {
  set_time_limit(120s)
  request_search.run(with_server, seed, set_up_bench)
}
