// Entering, revising and reading a datasheet, on the running server.
import json
import tasks
import server/scenarios { anonymous, power_loss, start }
import ./engineer { put_amplifier, put_crystal }
import ./samples
import ./scenes { with_pair, with_server }

with scenarios

test "a datasheet reads back as it was last entered" {
  with_server(() => {
    _ = put_crystal("X16", samples.crystal())
    expect put_amplifier("U1", samples.amplifier()).status() == 201
    expect put_amplifier("U1", samples.amplifier_with_swing(700)).status() == 200

    expect anonymous().get("/crystals/X16").json_at("values") == json.encode(samples.crystal())
    shown = anonymous().get("/amplifiers/U1")
    expect shown.text_at("part") == "U1" and shown.int_at("revision") == 2
    expect shown.json_at("values") == json.encode(samples.amplifier_with_swing(700))

    expect anonymous().get("/crystals/U1").status() == 404
    expect anonymous().get("/amplifiers/X16").status() == 404
  })
}

test "new values are a new revision, and the same values aren't" {
  with_server(() => {
    first = put_crystal("X16", samples.crystal())
    expect first.status() == 201 and first.int_at("revision") == 1
    expect first.json_at("values") == json.encode(samples.crystal())

    again = put_crystal("X16", samples.crystal())
    expect again.status() == 200 and again.int_at("revision") == 1

    expect put_crystal("X16", samples.crystal_with_resistance(50)).int_at("revision") == 2
    power_loss()
    start([])
    expect put_crystal("X16", samples.crystal()).int_at("revision") == 3
  })
}

test "revisions that arrive together each get a number of their own" {
  with_server(() => {
    revisions = simulate(only: [], () => tasks.map_index(3, i => {
      put_crystal("X16", samples.crystal_with_resistance(50 + i)).int_at("revision")
    }))

    expect revisions.sorted() == [1, 2, 3]
  })
}

test "a crystal with a bad value or part number is refused" {
  with_server(() => {
    good = json.encode(samples.crystal())
    for bad in [
      good.replace("40000", "0"),
      good.replace("40000", "40000.5"),
      good.replace("8000", "-8000"),
      good.replace("15998400", "16001601"),
      good.replace("16001600", "1000000001"),
      good.replace(`,"max_drive_uw":100`, ""),
    ] {
      expect anonymous().put("/crystals/X16", bad).status() == 400
    }

    upside_down = anonymous().put("/crystals/X16", good.replace("15998400", "16001601"))
    expect upside_down.text_at("message") == "band: low_hz must be at most high_hz"

    for part in ["-X16", "X%201", "X%22", "X".repeat(65)] {
      expect anonymous().put("/crystals/{part}", good).status() == 404
    }

    expect put_crystal("ABM8-16.000MHZ_B2", samples.crystal()).status() == 201
  })
}

test "a body with an unknown field, or of over 64 KiB, is refused" {
  with_pair(() => {
    good = json.encode(samples.amplifier())
    extra = anonymous().put("/amplifiers/U1", good.replace(`}`, `,"colour":0}`))
    expect extra.status() == 400 and extra.text_at("field") == "colour"
    expect anonymous().put("/amplifiers/U1", good + " ".repeat(70_000)).status() == 413
    expect anonymous().get("/amplifiers/U1").int_at("revision") == 1
  })
}
