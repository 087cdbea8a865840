// Requests with If-Match or If-None-Match, through the running server.
import json
import tasks
import server/scenarios { Reply, TestClient, anonymous, kill, start }
import ./datasheets { Amplifier, Kind }
import ./engineer { path_of }
import ./samples
import ./scenes { with_parts, with_server }

with scenarios

test "entering a part only if it's new leaves the one that's there" {
  with_parts(() => {
    if_new = anonymous().with_header("if-none-match", "*")
    x25 = anonymous().get("/crystals/X25")
    for values in [anonymous().get("/crystals/X16").json_at("values"), x25.json_at("values")] {
      expect if_new.put("/crystals/X25", values).status() == 412
    }

    kept = anonymous().get("/crystals/X25")
    expect kept.body == x25.body and kept.int_at("revision") == 1 and kept.header("etag") == `"1"`

    expect anonymous().delete("/amplifiers/RTC").status() == 204
    entered = if_new.put("/amplifiers/RTC", json.encode(samples.amplifier()))
    expect entered.status() == 201 and entered.int_at("revision") == 2
    expect if_new.put("/amplifiers/RTC", json.encode(samples.amplifier())).status() == 412
  })
}

fn if_at(revision: Int) -> TestClient { anonymous().with_header("if-match", "\"{revision}\"") }

fn x16_with_maximum(max_drive_uw: Int) -> Text {
  json.encode(samples.crystal_with_maximum(max_drive_uw))
}

test "a correction that an engineer hasn't seen isn't overwritten or deleted" {
  with_parts(() => {
    x16 = "/crystals/X16"
    expect anonymous().put(x16, x16_with_maximum(150)).int_at("revision") == 2
    corrected = if_at(2).put(x16, x16_with_maximum(160))
    expect corrected.status() == 200 and corrected.int_at("revision") == 3

    expect if_at(2).put(x16, x16_with_maximum(170)).status() == 412
    expect if_at(2).delete(x16).status() == 412
    expect anonymous().get(x16).int_at("values.max_drive_uw") == 160

    expect if_at(3).delete(x16).status() == 204
    expect if_at(3).delete(x16).status() == 404
    expect if_at(3).put(x16, x16_with_maximum(160)).status() == 412

    entered = anonymous().put(x16, x16_with_maximum(160))
    expect entered.status() == 201 and entered.int_at("revision") == 4
  })
}

test "of 32 engineers who revise the same revision at once, one does, and that outlasts a kill" {
  set_time_limit(120s)
  with_parts(() => {
    statuses = simulate(only: [], () => tasks.map_index(32, i => {
      values = json.encode(Amplifier { ..samples.strong_amplifier(), swing_mv: 3_301 + i })
      if_at(1).put("/amplifiers/U3", values).status()
    }))

    expect statuses.sorted() == [200] + List.filled(31, 412)
    kill()
    start([])
    stored = anonymous().get("/amplifiers/U3")
    expect stored.int_at("revision") == 2
    expect statuses[stored.int_at("values.swing_mv") - 3_301] == 200
  })
}

test "a write with an unreadable condition is refused, and a date is no condition" {
  with_parts(() => {
    expect anonymous().put("/crystals/X16", x16_with_maximum(150)).int_at("revision") == 2
    values = x16_with_maximum(160)

    // The test client leaves out an empty header, so a space stands in for that.
    client = anonymous().with_header(each("if-match", "if-none-match"), each("2", " ", `"2`))
    for refusal in [client.put("/crystals/X16", values), client.delete("/crystals/X16")] {
      expect refusal.status() == 412 and refusal.text_at("error") == "precondition_failed"
    }

    dated = anonymous().with_header("if-unmodified-since", "Sat, 01 Jan 2000 00:00:00 GMT")
    expect dated.put("/crystals/X16", values).int_at("revision") == 3
    expect dated.put("/crystals/X17", values).status() == 201
  })
}

test "a 304 has no body, and the same ETag and Cache-Control as the 200" {
  with_parts(() => {
    full = anonymous().get("/crystals/X25")
    unchanged = anonymous().with_header("if-none-match", `"1"`).get("/crystals/X25")
    expect full.status() == 200 and unchanged.status() == 304 and unchanged.body == ""
    for reply in [full, unchanged] {
      expect reply.header("etag") == `"1"` and reply.header("cache-control") == "private"
    }
  })
}

test "a report, a sheet and a comparison ignore conditions" {
  with_parts(() => {
    client = each(anonymous().with_header("if-none-match", "*"), if_at(9))
    for path in ["/pairs/X25/U1", "/pairs/X25/U1/sweep.csv", "/compare?crystal=X25&amplifier=U1"] {
      reply = client.get(path)
      expect reply.status() == 200 and reply.header("cache-control") == "no-store"
    }
  })
}

test "a bad value gets 400, whatever the condition" {
  with_parts(() => {
    values = json.encode(samples.amplifier()).replace(`"swing_mv":600`, `"swing_mv":20001`)
    for client in [anonymous(), if_at(9), anonymous().with_header("if-none-match", "*")] {
      refusal = client.put("/amplifiers/U1", values)
      expect refusal.status() == 400 and refusal.text_at("field") == "swing_mv"
    }

    expect anonymous().get("/amplifiers/U1").int_at("revision") == 1
  })
}

// The rest compares the server with a plain model of one part, written from RFC 9110, section 13.

type Values = these | those
type Action = put(Values) | delete | get

type TagNumber = Int where 1 <= it <= 4
data Tag { revision: TagNumber, is_weak: Bool = false }
type Tags = List<Tag> where 1 <= it.size <= 3
type Condition = unsent | star | tags(Tags)

data Call { action: Action, if_match: Condition = :unsent, if_none_match: Condition = :unsent }

fn with_condition(client: TestClient, header: Str, condition: Condition) -> TestClient {
  match condition {
    :unsent => client
    :star => client.with_header(header, "*")
    :tags(tags) => client.with_header(
      header,
      tags.map(tag => "{if tag.is_weak { "W/" } else { "" }}\"{tag.revision}\"").join(", "),
    )
  }
}

fn body(kind: Kind, values: Values) -> Text {
  match kind {
    :crystal => json.encode(samples.crystal_with_resistance(40 + Int(values)))
    :amplifier => json.encode(samples.amplifier_with_swing(600 + Int(values)))
  }
}

fn Call.send(self, kind: Kind, part: Str) -> Int {
  client = with_condition(
    with_condition(anonymous(), "if-match", @if_match),
    "if-none-match",
    @if_none_match,
  )

  path = path_of(kind, part)
  match @action {
    :put(values) => client.put(path, body(kind, values)).status()
    :delete => client.delete(path).status()
    :get => client.get(path).status()
  }
}

// A part that isn't there has no values, and keeps its last revision.
data Model { revision: Int = 0, values: Values? = none }

fn Model.matches(self, condition: Condition, accepts_weak: Bool) -> Bool {
  @values is not none and match condition {
    :unsent => false
    :star => true
    :tags(tags) => tags.any(tag => tag.revision == @revision and (accepts_weak or not tag.is_weak))
  }
}

fn Model.answer(edit self, call: Call) -> Int {
  is_there = @values is not none
  if not is_there and call.action is not :put(_) { return 404 }
  if call.if_match is not :unsent and not @matches(call.if_match, accepts_weak: false) {
    return 412
  }

  if @matches(call.if_none_match, accepts_weak: true) {
    return if call.action is :get { 304 } else { 412 }
  }

  match call.action {
    :put(values) => {
      if @values != values { @revision += 1 }
      @values = values
      if is_there { 200 } else { 201 }
    }
    :delete => {
      @values = none
      204
    }
    :get => 200
  }
}

fn Model.is_shown_by(self, kind: Kind, sheet: Reply) -> Bool {
  values = @values else return sheet.status() == 404
  sheet.status() == 200
    and sheet.json_at("values") == body(kind, values)
    and sheet.int_at("revision") == @revision
    and sheet.header("etag") == "\"{@revision}\""
}

// A part may never have been entered, or have been entered, revised, deleted, and entered again.
const history: List<Action> = [:put(:those), :put(:these), :delete, :put(:these)]
type Age = Int where 0 <= it <= 4

fn part_of_age(kind: Kind, part: Str, age: Age) -> Model {
  var model = Model {}
  for action in history[..age] {
    expect Call { action }.send(kind, part) == model.answer(Call { action })
  }

  model
}

test "each form of both headers means what HTTP says, whatever has become of the part" {
  set_time_limit(120s)
  conditions: List<Condition> = [
    :unsent,
    :star,
    :tags([Tag { revision: 2 }]),
    :tags([Tag { revision: 2, is_weak: true }]),
    :tags([Tag { revision: 1 }, Tag { revision: 3 }]),
  ]

  kind = each(Kind.all)
  age = each(0..=4)
  action: Action = each(:put(:these), :put(:those), :delete, :get)
  with_server(() => {
    for i, if_match in conditions {
      for j, if_none_match in conditions {
        part = "P{i}-{j}"
        var model = part_of_age(kind, part, age)
        call = Call { action, if_match, if_none_match }
        expect (call, call.send(kind, part)) == (call, model.answer(call))
        expect model.is_shown_by(kind, anonymous().get(path_of(kind, part)))
      }
    }
  })
}

fn expect_one_at_a_time(kind: Kind, age: Age, calls: [Call; 3]) {
  with_server(() => {
    before = part_of_age(kind, "P", age)
    statuses = simulate(only: [], () => tasks.map(calls, call => call.send(kind, "P")))
    sheet = anonymous().get(path_of(kind, "P"))
    expect [[0, 1, 2], [0, 2, 1], [1, 0, 2], [1, 2, 0], [2, 0, 1], [2, 1, 0]].any(order => {
      var model = copy before
      for i in order {
        if model.answer(calls[i]) != statuses[i] { return false }
      }

      model.is_shown_by(kind, sheet)
    })
  })
}

test "any requests that race end as they would one at a time" (
  kind: Kind,
  age: Age,
  calls: [Call; 3],
) {
  set_time_limit(120s)
  expect_one_at_a_time(kind, age, calls)
}

// Few drawn writes have conditions that all hold until one of them commits.
test "racing writes that make each other's conditions false end as they would one at a time" {
  set_time_limit(120s)
  kind = each(Kind.all)
  if each(true, false) {
    if_new = Call { action: :put(:those), if_none_match: :star }
    expect_one_at_a_time(kind, 3, [Call { ..if_new, action: :put(:these) }, if_new, if_new])
  } else {
    if_seen = Call { action: :put(:those), if_match: :tags([Tag { revision: 2 }]) }
    expect_one_at_a_time(kind, 2, [
      if_seen,
      Call { ..if_seen, action: :delete },
      Call { ..if_seen, action: :put(:these) },
    ])
  }
}
