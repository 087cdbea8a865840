// Going through a list of datasheets in pages, on the running server.
import server/scenarios { Reply, anonymous, kill, start }
import ./engineer { delete_part, parts_in, put_amplifier, put_crystal }
import ./samples
import ./scenes { with_parts, with_server }

with scenarios

test "datasheets are listed in pages, by part number" {
  with_server(() => {
    for part in ["X18", "X16", "X17"] { _ = put_crystal(part, samples.crystal()) }
    expect anonymous().get("/amplifiers").int_at("items.size") == 0

    first = anonymous().get("/crystals?limit=2")
    expect first.int_at("items.size") == 2 and first.text_at("items.1.part") == "X17"
    second = anonymous().get("/crystals?limit=2&from={first.text_at("next")}")
    expect second.text_at("items.0.part") == "X18" and second.json_at("next") == "null"
  })
}

test "a page has 50 parts unless it's asked for 1 to 200, and other fields are ignored" {
  with_server(() => {
    for part in List.filled_by(200, i => "C{i + 1}") + ["X16", "X25"] {
      expect put_crystal(part, samples.crystal()).status() == 201
    }

    delete_part("/crystals/X16")
    usual = anonymous().get("/crystals")
    listed = parts_in(usual)
    expect (listed.size, listed[0], listed[49]) == (50, "C1", "C143")
    expect usual.text_at("next") == "crystals~C143"

    largest = anonymous().get("/crystals?limit=200")
    expect largest.int_at("items.size") == 200 and largest.text_at("items.199.part") == "C99"
    rest = anonymous().get("/crystals?limit=200&from={largest.text_at("next")}")
    expect parts_in(rest) == ["X25"] and rest.json_at("next") == "null"

    for limit in [0, 201] {
      refusal = anonymous().get("/crystals?limit={limit}")
      expect refusal.status() == 400 and refusal.text_at("field") == "limit"
    }

    expect parts_in(anonymous().get("/crystals?limit=1&colour=red")) == ["C1"]
  })
}

test "someone partway through a list gets each remaining part once, whichever is deleted" {
  with_parts(() => {
    list = each("/crystals", "/amplifiers")
    listed = parts_in(anonymous().get(list))
    seen = each(1, 2)
    next = anonymous().get("{list}?limit={seen}").text_at("next")
    gone = listed[each(0..3)]
    delete_part("{list}/{gone}")
    expect parts_in(anonymous().get("{list}?from={next}"))
      == listed[seen..].filter(part => part != gone)
  })
}

fn is_refused(reply: Reply) -> Bool { reply.status() == 400 and reply.text_at("field") == "from" }

test "a list refuses a from that isn't its own next, which outlasts its part and a restart" {
  with_parts(() => {
    for list in ["/crystals", "/amplifiers"] {
      for slip in ["X16", "null"] { expect is_refused(anonymous().get("{list}?from={slip}")) }
      expect anonymous().get("{list}?from=").body == anonymous().get(list).body
    }

    delete_part("/crystals/W32")
    first = anonymous().get("/crystals?limit=1")
    expect parts_in(first) == ["X16"]
    next = first.text_at("next")
    expect is_refused(anonymous().get("/amplifiers?from={next}"))

    delete_part("/crystals/X16")
    kill()
    start([])
    expect parts_in(anonymous().get("/crystals?from={next}")) == ["X25"]
  })
}

test "a next still works once its part and all that followed it are deleted" {
  with_parts(() => {
    list = each("/crystals", "/amplifiers")
    next = anonymous().get("{list}?limit=1").text_at("next")
    for part in parts_in(anonymous().get(list)) { delete_part("{list}/{part}") }

    expect anonymous().get("{list}?from={next}").body == `{"items":[],"next":null}`
  })
}

// Both lists have these, in this order. Some are a slip away from others.
const parts: List<Text> = ["X1", "X1.", "X16", "X2", "crystals", "null", "null0"]

fn with_both_lists(scenario: fn()) {
  with_server(() => {
    for part in parts {
      expect put_crystal(part, samples.crystal()).status() == 201
      expect put_amplifier(part, samples.amplifier()).status() == 201
    }

    scenario()
  })
}

// Returns every `next` that a page of this list can give. The one at i ends a page at part i.
fn nexts_of(list: Str) -> List<Text> {
  List.filled_by(parts.size - 1, i => anonymous().get("{list}?limit={i + 1}").text_at("next"))
}

// Whatever form `next` has, a list goes on from one of its own, and refuses any other.
fn expect_goes_on_or_refuses(list: Str, nexts: [Text], from: Text) {
  reply = anonymous().get("{list}?from={from.percent_encode()}")
  if from == "" {
    expect parts_in(reply) == parts
  } else if nexts.find(from) is some(i) {
    expect parts_in(reply) == parts[i + 1..] and reply.json_at("next") == "null"
  } else {
    expect (from, is_refused(reply)) == (from, true)
  }
}

test "a list takes no part number, damaged next or next of the other list as its from" {
  (list, other) = each(("/crystals", "/amplifiers"), ("/amplifiers", "/crystals"))
  with_both_lists(() => {
    nexts = nexts_of(list)
    var froms = parts + nexts + nexts_of(other)
    for next in nexts {
      for at in 0..=next.size {
        froms.append([next[..at], next[at..], "{next[..at]}0{next[at..]}"])
      }

      froms.append(["{next} ", "\"{next}\"", next + next, next.upper_ascii(), next.lower_ascii()])
    }

    for from in froms { expect_goes_on_or_refuses(list, nexts, from) }
  })
}

test "a list takes no other text as its from, alone or after the start of a next" (
  text: Text,
  kept: u8,
) {
  set_time_limit(120s)
  list = each("/crystals", "/amplifiers")
  with_both_lists(() => {
    nexts = nexts_of(list)
    for from in [text, nexts[0].first_bytes(Int(kept)) + text] {
      expect_goes_on_or_refuses(list, nexts, from)
    }
  })
}
