// Requests with If-Match or If-None-Match, through the running server.
import json
import tasks
import server/scenarios { TestClient, anonymous, kill, start }
import ./datasheets { Amplifier, Crystal }
import ./examples { with_parts_after_changes }
import ./samples

with scenarios

test "entering a part only if it's new leaves the one that's there" {
  with_parts_after_changes(() => {
    if_new = anonymous().with_header("if-none-match", "*")
    x25 = anonymous().get("/crystals/X25")
    for values in [anonymous().get("/crystals/X16").json_at("values"), x25.json_at("values")] {
      expect if_new.put("/crystals/X25", values).status() == 412
    }

    kept = anonymous().get("/crystals/X25")
    expect kept.body == x25.body and kept.int_at("revision") == 1 and kept.header("etag") == `"1"`

    entered = if_new.put("/amplifiers/RTC", json.encode(samples.amplifier()))
    expect entered.status() == 201 and entered.int_at("revision") == 2
    expect if_new.put("/amplifiers/RTC", json.encode(samples.amplifier())).status() == 412
  })
}

fn if_at(revision: Int) -> TestClient { anonymous().with_header("if-match", "\"{revision}\"") }

fn x16_with_maximum(max_drive_uw: Int) -> Text {
  json.encode(Crystal { ..samples.crystal(), max_drive_uw })
}

test "a correction that an engineer hasn't seen isn't overwritten or deleted" {
  with_parts_after_changes(() => {
    x16 = "/crystals/X16"
    corrected = if_at(2).put(x16, x16_with_maximum(160))
    expect corrected.status() == 200 and corrected.int_at("revision") == 3

    expect if_at(2).put(x16, x16_with_maximum(170)).status() == 412
    expect if_at(2).delete(x16).status() == 412
    expect anonymous().get(x16).int_at("values.max_drive_uw") == 160

    expect if_at(3).delete(x16).status() == 204
    expect if_at(3).delete(x16).status() == 404
    expect if_at(3).put(x16, x16_with_maximum(160)).status() == 412

    entered = anonymous().put(x16, x16_with_maximum(160))
    expect entered.status() == 201 and entered.int_at("revision") == 4
  })
}

test "of 32 engineers who revise the same revision at once, one does, and that outlasts a kill" {
  set_time_limit(120s)
  with_parts_after_changes(() => {
    statuses = simulate(only: [], () => tasks.map_index(32, i => {
      values = json.encode(Amplifier { ..samples.strong_amplifier(), swing_mv: 3_301 + i })
      if_at(1).put("/amplifiers/U3", values).status()
    }))

    expect statuses.sorted() == [200] + List.filled(31, 412)
    kill()
    start([])
    stored = anonymous().get("/amplifiers/U3")
    expect stored.int_at("revision") == 2
    expect statuses[stored.int_at("values.swing_mv") - 3_301] == 200
  })
}
