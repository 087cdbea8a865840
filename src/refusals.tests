import server/scenarios { anonymous }
import ./scenes { with_pair }

with scenarios

test "the error for an unknown part gives its whole part number, on every route" {
  with_pair(() => {
    part = each("Z9", "Z".repeat(64))
    (kind, crystal, amplifier) = each(("crystal", part, "U1"), ("amplifier", "X16", part))
    selection = "crystal=X16&amplifier=U1&{kind}={part}"
    for path in [
      "/pairs/{crystal}/{amplifier}",
      "/pairs/{crystal}/{amplifier}/sweep.csv",
      "/compare?{selection}",
      "/compare/events?{selection}",
    ] {
      reply = anonymous().get(path)
      expect reply.status() == 404 and reply.text_at("error") == "unknown_{kind}"
      expect reply.text_at("message") == "there's no {kind} {part}"
      expect reply.text_at("part") == part
      expect reply.header("cache-control") == "no-store"
    }
  })
}
