// Going through a list of datasheets in pages, on the running server.
import server/scenarios { Reply, anonymous, kill, start }
import ./engineer { parts_in }
import ./examples { with_parts_after_changes }

with scenarios

fn is_refused(reply: Reply) -> Bool { reply.status() == 400 and reply.text_at("field") == "from" }

test "a list refuses a from that isn't its own next, which outlasts its part and a restart" {
  with_parts_after_changes(() => {
    for list in ["/crystals", "/amplifiers"] {
      for slip in ["X16", "null"] { expect is_refused(anonymous().get("{list}?from={slip}")) }
      expect anonymous().get("{list}?from=").body == anonymous().get(list).body
    }

    first = anonymous().get("/crystals?limit=1")
    expect parts_in(first) == ["X16"]
    next = first.text_at("next")
    expect is_refused(anonymous().get("/amplifiers?from={next}"))

    expect anonymous().delete("/crystals/X16").status() == 204
    kill()
    start([])
    expect parts_in(anonymous().get("/crystals?from={next}")) == ["X25"]
  })
}
