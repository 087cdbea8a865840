// Requests with If-Match or If-None-Match, through the running server.
import json
import server/scenarios { anonymous }
import ./examples { with_parts_after_changes }
import ./samples

with scenarios

test "entering a part only if it's new leaves the one that's there" {
  with_parts_after_changes(() => {
    if_new = anonymous().with_header("if-none-match", "*")
    x25 = anonymous().get("/crystals/X25")
    for values in [anonymous().get("/crystals/X16").json_at("values"), x25.json_at("values")] {
      expect if_new.put("/crystals/X25", values).status() == 412
    }

    kept = anonymous().get("/crystals/X25")
    expect kept.body == x25.body and kept.int_at("revision") == 1 and kept.header("etag") == `"1"`

    entered = if_new.put("/amplifiers/RTC", json.encode(samples.amplifier()))
    expect entered.status() == 201 and entered.int_at("revision") == 2
    expect if_new.put("/amplifiers/RTC", json.encode(samples.amplifier())).status() == 412
  })
}
