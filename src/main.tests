// The server as a whole. Each other subject has its tests in a file of its own.
import server/access_test { Customer }
import server/request_search
import server/scenarios { anonymous, send_sigterm, start }
import ./engineer { put_amplifier, put_crystal }
import ./samples
import ./scenes { with_parts, with_server }

with scenarios

test "a read is answered under any host name, until HOSTS lists the server's own" {
  with_parts(() => {
    other = anonymous().with_host("other.example")
    expect other.get("/crystals/X25").status() == 200

    send_sigterm()
    start(["HOSTS=margins.example"])
    expect anonymous().with_host("margins.example").get("/crystals/X25").status() == 200
    expect other.get("/crystals/X25").status() == 421
  })
}

fn set_up_bench(name: Str) -> Customer {
  _ = put_crystal(name, samples.crystal())
  _ = put_amplifier(name, samples.amplifier())
  for path in [
    "/pairs/{name}/{name}",
    "/pairs/{name}/{name}/sweep.csv",
    "/compare?crystal={name}&amplifier={name}",
  ] {
    expect anonymous().get(path).status() == 200
  }

  Customer { people: [anonymous()] }
}

test "no sequence of requests breaks a rule, panics or gets a 500" (seed: request_search.Seed) {
  set_time_limit(120s)
  request_search.run(with_server, seed, set_up_bench)
}
