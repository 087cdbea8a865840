// Which sweeps and searches are kept, and until when.
import tasks
import server/scenarios { anonymous, checkpoint, day, wait }
import ./datasheets { Datasheet }
import ./engineer { delete_part, put_amplifier, put_crystal }
import ./samples
import ./scenes { Work, with_pair, with_parts, work_since }

with scenarios

test "a pair is swept once, however often and whenever it's asked for" {
  with_pair(() => {
    since = checkpoint()
    expect anonymous().get("/pairs/X16/U1").int_at("drive_uw") == 8

    _ = put_crystal("X16", samples.crystal())
    _ = put_crystal("X17", samples.crystal())
    wait(day * 400, jumps: 2)
    expect anonymous().get("/pairs/X16/U1?required_margin=30").json_at("passes") == "false"
    expect work_since(since).sweeps == 1
  })
}

// The first round's sweeps aren't counted. A request that misses the cache just as another's sweep
// is being stored makes one of its own.
test "requests that arrive together get the same answer, which is then kept" {
  with_pair(() => simulate(only: [], () => {
    first = tasks.map_index(3, _ => anonymous().get("/pairs/X16/U1"))
    since = checkpoint()
    second = tasks.map_index(3, _ => anonymous().get("/pairs/X16/U1"))
    expect (first + second).all(reply => reply.int_at("drive_uw") == 8)
    expect work_since(since).sweeps == 0
  }))
}

test "a revision to either datasheet ends the sweeps of its own pairs, and no others" {
  with_pair(() => {
    _ = put_crystal("X17", samples.crystal())
    for pair in ["X16/U1", "X17/U1"] {
      expect anonymous().get("/pairs/{pair}").json_at("passes") == "true"
    }

    since = checkpoint()
    _ = put_crystal("X16", samples.crystal_with_resistance(400))
    revised = anonymous().get("/pairs/X16/U1")
    expect revised.int_at("crystal_revision") == 2 and revised.json_at("margin") == "2.81"
    expect anonymous().get("/pairs/X17/U1").json_at("passes") == "true"
    expect work_since(since).sweeps == 1

    _ = put_amplifier("U1", samples.amplifier_with_swing(3_000))
    overdriven = anonymous().get("/pairs/X17/U1")
    expect overdriven.int_at("amplifier_revision") == 2 and overdriven.int_at("drive_uw") == 182
    expect overdriven.json_at("passes") == "false"
  })
}

fn work_for(path: Str) -> Work {
  since = checkpoint()
  expect anonymous().get(path).status() == 200
  work_since(since)
}

test "no search or sweep is repeated, on any route, until a datasheet is revised" {
  with_parts(() => {
    auto = "series_resistor_ohm=auto"
    expect work_for("/pairs/X16/U3?{auto}") == Work { searches: 1, sweeps: 1 }
    expect work_for("/pairs/X16/U3?{auto}&required_margin=10") == Work { searches: 1 }
    expect work_for("/pairs/X16/U3?{auto}&stray_ff=3000") == Work { searches: 1, sweeps: 1 }
    expect work_for("/pairs/X25/U3?{auto}&required_margin=10") == Work { searches: 1, sweeps: 1 }

    wait(day * 400, jumps: 2)
    for path in [
      "/pairs/X16/U3?{auto}",
      "/pairs/X16/U3?stray_ff=0&required_margin=5.0&{auto}",
      "/pairs/X16/U3?series_resistor_ohm=5600&required_margin=7",
      "/pairs/X16/U3/sweep.csv?{auto}&stray_ff=3000",
      "/pairs/X25/U3",
      "/compare?crystal=X16&crystal=X25&amplifier=U3&{auto}&required_margin=10",
    ] {
      expect (path, work_for(path)) == (path, Work {})
    }

    _ = put_crystal("X16", samples.crystal_with_resistance(41))
    expect work_for("/compare?crystal=X16&crystal=X25&amplifier=U3&{auto}&required_margin=10")
      == Work { searches: 1, sweeps: 1 }
    _ = put_amplifier("U3", samples.amplifier())
    expect work_for("/pairs/X16/U3?{auto}&required_margin=10") == Work { searches: 1, sweeps: 1 }
  })
}

test "a deletion leaves other pairs their sweeps and searches" {
  with_parts(() => {
    path = "/compare?crystal=X16&amplifier=U3&series_resistor_ohm=auto"
    before = anonymous().get(path).body
    delete_part("/crystals/X25")
    delete_part("/amplifiers/U1")

    since = checkpoint()
    expect anonymous().get(path).body == before
    expect work_since(since) == Work {}
  })
}

test "a kept answer doesn't read back beside other values for either part" {
  pair = Pair {
    crystal_part: "X16",
    crystal: Datasheet { revision: 1, values: samples.crystal() },
    amplifier_part: "U1",
    amplifier: Datasheet { revision: 1, values: samples.amplifier() },
  }

  kept = json.encode(swept(pair, boards.bare))
  expect json.try_decode<Answer>(kept) is not none

  // The pair comes first in the JSON, so this leaves the sweep as it was.
  (was, now) =
    each((`"swing_mv":600`, `"swing_mv":700`), (`"max_drive_uw":100`, `"max_drive_uw":1`))
  (before, after) = kept.cut_text(was)
  expect json.try_decode<Answer>("{before}{now}{after else panic("the pair has it")}") is none
}
