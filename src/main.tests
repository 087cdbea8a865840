// These tests run the real server on a simulated network, disk and clock.
import tasks
import server/access_test { Customer }
import server/request_search
import server/scenarios { Reply, anonymous, checkpoint, day, wait }
import ./engineer { put_amplifier, put_crystal }
import ./samples
import ./scenes { with_pair, with_server, work_since }

with scenarios

test "a pair is swept once, however often and whenever it's asked for" {
  with_pair(() => {
    since = checkpoint()
    expect anonymous().get("/pairs/X16/U1").int_at("drive_uw") == 8

    _ = put_crystal("X16", samples.crystal())
    _ = put_crystal("X17", samples.crystal())
    wait(day * 400, jumps: 2)
    expect anonymous().get("/pairs/X16/U1?required_margin=30").json_at("passes") == "false"
    expect work_since(since).sweeps == 1
  })
}

// The first round's sweeps aren't counted. A request that misses the cache just as another's sweep
// is being stored makes one of its own.
test "requests that arrive together get the same answer, which is then kept" {
  with_pair(() => simulate(only: [], () => {
    first = tasks.map_index(3, _ => anonymous().get("/pairs/X16/U1"))
    since = checkpoint()
    second = tasks.map_index(3, _ => anonymous().get("/pairs/X16/U1"))
    expect (first + second).all(reply => reply.int_at("drive_uw") == 8)
    expect work_since(since).sweeps == 0
  }))
}

test "a revision to either datasheet ends the sweeps of its own pairs, and no others" {
  with_pair(() => {
    _ = put_crystal("X17", samples.crystal())
    for pair in ["X16/U1", "X17/U1"] {
      expect anonymous().get("/pairs/{pair}").json_at("passes") == "true"
    }

    since = checkpoint()
    _ = put_crystal("X16", samples.crystal_with_resistance(400))
    revised = anonymous().get("/pairs/X16/U1")
    expect revised.int_at("crystal_revision") == 2 and revised.json_at("margin") == "2.81"
    expect anonymous().get("/pairs/X17/U1").json_at("passes") == "true"
    expect work_since(since).sweeps == 1

    _ = put_amplifier("U1", samples.amplifier_with_swing(3_000))
    overdriven = anonymous().get("/pairs/X17/U1")
    expect overdriven.int_at("amplifier_revision") == 2 and overdriven.int_at("drive_uw") == 182
    expect overdriven.json_at("passes") == "false"
  })
}

test "among other requests, no engineer is served an answer from before their own revision" {
  with_pair(() => {
    _ = simulate(
      only: [],
      () => tasks.all(
        () => {
          _ = put_crystal("X16", samples.crystal_with_resistance(400))
          expect anonymous().get("/pairs/X16/U1").json_at("margin") == "2.81"
        },
        () => {
          _ = put_amplifier("U1", samples.amplifier_with_swing(3_000))
          expect anonymous().get("/pairs/X16/U1").json_at("within_drive") == "false"
        },
        () => { expect anonymous().get("/pairs/X16/U1").status() == 200 },
      ),
    )

    report = anonymous().get("/pairs/X16/U1")
    expect report.json_at("margin") == "2.81" and report.int_at("drive_uw") == 1_820
  })
}

fn set_up_bench(name: Str) -> Customer {
  _ = put_crystal(name, samples.crystal())
  _ = put_amplifier(name, samples.amplifier())
  for path in [
    "/pairs/{name}/{name}",
    "/pairs/{name}/{name}/sweep.csv",
    "/compare?crystal={name}&amplifier={name}",
  ] {
    expect anonymous().get(path).status() == 200
  }

  Customer { people: [anonymous()] }
}

test "no sequence of requests breaks a rule, panics or gets a 500" (seed: request_search.Seed) {
  set_time_limit(120s)
  request_search.run(with_server, seed, set_up_bench)
}
