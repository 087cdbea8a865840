// Deleting datasheets, through the running server.
import tasks
import server/scenarios { anonymous, power_loss, start }
import ./engineer {
  delete_part, enter_like, expect_parts, expect_report, put_amplifier, put_crystal,
}
import ./samples
import ./scenes { with_parts }

with scenarios

fn expect_unknown(path: Str, kind: Str, part: Str) {
  reply = anonymous().get(path)
  expect reply.status() == 404 and reply.text_at("error") == "unknown_{kind}"
  expect reply.text_at("message").contains(part)
}

test "a deleted part gets 404 on every route that names it" {
  with_parts(() => {
    expect_report("X16/U1", "passes=true margin=28.19 drive_uw=8")
    delete_part("/crystals/X16")
    expect anonymous().get("/crystals/X16").status() == 404
    for path in [
      "/pairs/X16/U1",
      "/pairs/X16/U1/sweep.csv",
      "/compare?crystal=X25&crystal=X16&amplifier=U1",
    ] {
      expect_unknown(path, "crystal", "X16")
    }

    delete_part("/amplifiers/RTC")
    expect_unknown("/compare?crystal=W32&amplifier=RTC&amplifier=U1", "amplifier", "RTC")
  })
}

test "deleting a part that's gone, misspelled or of the other kind gets 404, and changes nothing" {
  with_parts(() => {
    _ = put_crystal("X16", samples.crystal_with_maximum(150))
    enter_like("/crystals/X61", "/crystals/X16")
    delete_part("/crystals/X61")
    for path in ["/crystals/X61", "/crystals/x16", "/amplifiers/X16"] {
      expect anonymous().delete(path).status() == 404
    }

    expect_parts(["W32", "X16", "X25"], ["RTC", "U1", "U3"])
    expect anonymous().get("/crystals/X16").int_at("revision") == 2
  })
}

test "deleting an amplifier leaves the crystal that has the same part number" {
  with_parts(() => {
    enter_like("/amplifiers/X25", "/amplifiers/U1")
    delete_part("/amplifiers/X25")
    expect anonymous().get("/crystals/X25").int_at("revision") == 1
    expect_report(
      "X25/U3?series_resistor_ohm=auto",
      "passes=true series_resistor_ohm=2700 margin=5.57 drive_uw=195",
    )
  })
}

test "a part number that's used again goes on from its last revision, and has its new figures" {
  with_parts(() => {
    _ = put_crystal("X16", samples.crystal_with_resistance(400))
    expect_report("X16/U1", "crystal_revision=2 amplifier_revision=1 margin=2.81")
    delete_part("/crystals/X16")
    delete_part("/amplifiers/U1")
    if each(false, true) {
      power_loss()
      start([])
    }

    crystal = put_crystal("X16", samples.crystal())
    expect crystal.status() == 201 and crystal.int_at("revision") == 3
    same_values = put_amplifier("U1", samples.amplifier())
    expect same_values.status() == 201 and same_values.int_at("revision") == 2
    expect_report("X16/U1", "crystal_revision=3 amplifier_revision=2 margin=28.19")

    delete_part("/crystals/X16")
    expect put_crystal("X16", samples.crystal()).int_at("revision") == 4

    // Each kind has its own count, and a deletion that found nothing starts none.
    expect anonymous().delete("/amplifiers/X16").status() == 404
    expect put_amplifier("X16", samples.amplifier()).int_at("revision") == 1
    expect put_crystal("U1", samples.crystal()).int_at("revision") == 1
  })
}

test "of engineers who delete a part at once, one is told that it's done, and none is served it" {
  with_parts(() => {
    expect_report("X16/U1", "passes=true")
    statuses = simulate(only: [], () => tasks.map_index(3, _ => {
      status = anonymous().delete("/crystals/X16").status()
      expect_unknown("/pairs/X16/U1", "crystal", "X16")
      status
    }))

    expect statuses.sorted() == [204, 404, 404]
  })
}

test "revisions that race a deletion each get a number of their own" {
  with_parts(() => {
    (revisions, _) = simulate(
      only: [],
      () => tasks.all(
        () => tasks.map_index(2, i => {
          put_crystal("X16", samples.crystal_with_resistance(50 + i)).int_at("revision")
        }),
        () => delete_part("/crystals/X16"),
      ),
    )

    expect revisions.sorted() == [2, 3]
    expect put_crystal("X16", samples.crystal()).int_at("revision") == 4
  })
}
