// Revisions and deletions under crashes, power losses, disk faults and lost replies, and in
// backups.
import io
import tasks
import server/scenarios { anonymous, kill, power_loss, send_sigterm, set_disk_fault, start }
import ./engineer {
  delete_part, enter_like, expect_parts, expect_report, put_amplifier, put_crystal,
}
import ./samples
import ./scenes { with_pair, with_parts }

with scenarios

test "whatever fails, a crystal's acknowledged revision is kept, and the report follows" {
  with_pair(() => {
    _ = anonymous().get("/pairs/X16/U1")
    reply = simulate(() => put_crystal("X16", samples.crystal_with_resistance(400)))

    revision = anonymous().get("/crystals/X16").int_at("revision")
    if reply.end is :status(200) { expect revision == 2 }
    expect anonymous().get("/pairs/X16/U1").json_at("margin")
      == if revision == 2 { "2.81" } else { "28.19" }

    expect put_crystal("X16", samples.crystal_with_resistance(400)).int_at("revision") == 2
  })
}

test "whatever fails, an amplifier's acknowledged revision is kept, and the report follows" {
  with_pair(() => {
    _ = anonymous().get("/pairs/X16/U1")
    reply = simulate(() => put_amplifier("U1", samples.amplifier_with_swing(3_000)))

    stored = anonymous().get("/amplifiers/U1")
    revision = stored.int_at("revision")
    if reply.end is :status(200) { expect revision == 2 }
    expect (
      revision,
      stored.int_at("values.swing_mv"),
      anonymous().get("/pairs/X16/U1").int_at("drive_uw"),
    ) == if revision == 2 { (2, 3_000, 182) } else { (1, 600, 8) }

    // A failed sync mustn't spoil what's saved after it.
    expect put_amplifier("U1", samples.amplifier_with_swing(700)).int_at("revision") == revision + 1
    power_loss()
    start([])
    latest = anonymous().get("/amplifiers/U1")
    expect latest.int_at("revision") == revision + 1 and latest.int_at("values.swing_mv") == 700
  })
}

// The second of two equal requests changes nothing, but its reply still says that they're saved.
test "whatever fails, no number that racing engineers are given stands for other values" {
  with_pair(() => {
    swings = [700, 700, 800]
    replies = simulate(() => {
      tasks.map(swings, swing => put_amplifier("U1", samples.amplifier_with_swing(swing)))
    })

    power_loss()
    start([])
    stored = anonymous().get("/amplifiers/U1")
    var swing_of = Map.of_pairs([(1, 600)])
    for reply in replies.filter(reply => reply.end is :status(200)) + [stored] {
      revision = reply.int_at("revision")
      swing = reply.int_at("values.swing_mv")
      expect revision <= stored.int_at("revision")
      expect swing_of.get_or_insert(revision, swing) == swing
    }
  })
}

test "after a kill, deleted parts are still gone, and the others are as they were" {
  with_parts(() => {
    _ = put_crystal("X16", samples.crystal_with_maximum(150))
    enter_like("/crystals/X61", "/crystals/X16")
    enter_like("/crystals/A1", "/crystals/X25")
    enter_like("/amplifiers/X25", "/amplifiers/U1")
    deleted = ["/crystals/X61", "/crystals/A1", "/amplifiers/RTC", "/amplifiers/X25"]
    for path in deleted { delete_part(path) }

    kill()
    start([])
    for path in deleted { expect anonymous().get(path).status() == 404 }
    expect_parts(["W32", "X16", "X25"], ["U1", "U3"])
    expect_report(
      "X16/U3?series_resistor_ohm=auto",
      "passes=true series_resistor_ohm=2400 margin=44.59 drive_uw=149",
    )
  })
}

test "whatever fails, an acknowledged deletion stays done, and its revision isn't used again" {
  set_time_limit(120s)
  with_parts(() => {
    (path, spared) = each(("/crystals/X16", "/pairs/X25/U1"), ("/amplifiers/U1", "/pairs/X16/U3"))
    sheet = anonymous().get(path)
    report = anonymous().get("/pairs/X16/U1").body
    other_report = anonymous().get(spared).body
    reply = simulate(() => anonymous().delete(path))

    is_gone = anonymous().get(path).status() == 404
    if reply.end is :status(204) { expect is_gone }
    if is_gone {
      expect anonymous().get("/pairs/X16/U1").status() == 404
    } else {
      expect anonymous().get("/pairs/X16/U1").body == report
      delete_part(path)
    }

    power_loss()
    start([])
    expect anonymous().get(path).status() == 404
    expect anonymous().get(spared).body == other_report
    expect anonymous().put(path, sheet.json_at("values")).int_at("revision") == 2
  })
}

test "on a full disk, a revision to either kind is refused, and takes no number" {
  with_pair(() => {
    before = anonymous().get("/pairs/X16/U1").body
    set_disk_fault(:full)
    expect put_crystal("X16", samples.crystal_with_resistance(400)).status() == 507
    expect put_amplifier("U1", samples.amplifier_with_swing(3_000)).status() == 507
    expect anonymous().get("/pairs/X16/U1").body == before

    set_disk_fault(:ok)
    expect put_crystal("X16", samples.crystal_with_resistance(50)).int_at("revision") == 2
    expect put_amplifier("U1", samples.amplifier_with_swing(700)).int_at("revision") == 2
  })
}

test "a deletion that the disk has no room for is refused, and changes nothing" {
  with_parts(() => {
    path = each("/crystals/X16", "/amplifiers/U1")
    before = anonymous().get("/pairs/X16/U1").body
    set_disk_fault(:full)
    expect anonymous().delete(path).status() == 507
    expect anonymous().get("/pairs/X16/U1").body == before

    set_disk_fault(:ok)
    delete_part(path)
  })
}

test "a server that's started on a copy of the stopped one's folder has every part and revision" {
  with_parts(() => {
    for maximum in [100, 150, 100] { _ = put_crystal("C1", samples.crystal_with_maximum(maximum)) }
    for maximum in [150, 160, 170] {
      _ = put_crystal("X16", samples.crystal_with_maximum(maximum))
    }

    delete_part("/crystals/X16")

    send_sigterm()
    io.make_folders("backup")
    for name in io.list_names("data") { io.save("backup/{name}", io.read("data/{name}")) }
    start(["DATA=backup"])

    expect anonymous().get("/healthz").status() == 200
    expect anonymous().get("/crystals/X25").int_at("revision") == 1
    expect anonymous().get("/crystals/C1").int_at("revision") == 3
    entered = put_crystal("X16", samples.crystal())
    expect entered.status() == 201 and entered.int_at("revision") == 5
  })
}
