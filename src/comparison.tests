// The first page, the comparison and its events. test/compare_page.sh tests the page's script.
import server/scenarios { anonymous, wait }
import ./datasheets { Amplifier, Datasheet }
import ./engineer {
  delete_part, enter_like, expect_report, file_name, put_amplifier, put_crystal, rows_of,
  sheet_links,
}
import ./main
import ./samples
import ./scenes { with_pair, with_parts, with_server }

with scenarios

test "the first page offers every part, and the board's fields" {
  with_pair(() => {
    form = anonymous().get("/").body
    expect form.contains("<option>X16</option>") and form.contains("<option>U1</option>")
    expect form.contains(`<input name="stray_ff"`)
    expect form.contains(`<input name="series_resistor_ohm"`)
  })
}

test "a comparison has a row for each crystal with each amplifier" {
  with_pair(() => {
    _ = put_crystal("X17", samples.crystal())
    _ = put_crystal("X17", samples.crystal_with_resistance(400))
    _ = put_amplifier("U2", samples.amplifier_with_swing(3_000))

    page = anonymous().get("/compare?crystal=X16&crystal=X17&amplifier=U1&amplifier=U2")
    expect rows_of(page) == [
      [
        "X16 rev 1", "U1 rev 1", "1,127.643 Ω", "28.19", "8 of 100 µW", "Passes", "0 Ω", "8,000 fF",
        "CSV",
      ],
      [
        "X16 rev 1", "U2 rev 1", "1,127.643 Ω", "28.19", "182 of 100 µW", "Fails: overdriven",
        "0 Ω", "8,000 fF", "CSV",
      ],
      [
        "X17 rev 2", "U1 rev 1", "1,127.643 Ω", "2.81", "73 of 100 µW", "Fails: low margin",
        "0 Ω", "8,000 fF", "CSV",
      ],
      [
        "X17 rev 2",
        "U2 rev 1",
        "1,127.643 Ω",
        "2.81",
        "1820 of 100 µW",
        "Fails: low margin and overdriven",
        "0 Ω",
        "8,000 fF",
        "CSV",
      ],
    ]
    expect page.body.contains(`href="/pairs/X17/U1/sweep.csv"`)
    expect page.header("cache-control").contains("no-store")

    expect rows_of(anonymous().get("/compare?crystal=X17&amplifier=U1&required_margin=2"))[0]
      .has("Passes")
  })
}

test "a comparison needs 1 to 200 pairs of known parts" {
  with_pair(() => {
    expect anonymous().get("/compare?crystal=X16").status() == 400
    expect anonymous().get("/compare?amplifier=U1{"&crystal=X16".repeat(201)}").status() == 400
    expect anonymous().get("/compare?crystal=%3Cb%3E&amplifier=U1").status() == 400
    expect anonymous().get("/compare?crystal=X16&amplifier=U1&amplifier=U2").status() == 404
  })
}

test "a comparison chooses each row's resistor, and chooses again after a revision" {
  with_parts(() => {
    query = "crystal=X16&crystal=X25&amplifier=U3&series_resistor_ohm=auto&required_margin=10"
    page = anonymous().get("/compare?{query}")
    expect rows_of(page).map(row => row[5..7].join("; "))
      == ["Passes; 5,600 Ω", "Fails: overdriven; 0 Ω, no resistor helps"]
    sheet = anonymous().get(sheet_links(page)[0])
    expect file_name(sheet) == "X16-r1_U3-r1_5600ohm_0ff.csv"
    expect sheet.body.lines()[201] == "16001600,993963,24.84,97"

    live = anonymous().stream("/compare/events?{query}")
    expect live.next(2s).contains("changed")
    _ = put_crystal("X16", samples.crystal_with_maximum(150))
    expect live.next(2s).contains("changed")
    expect rows_of(anonymous().get("/compare?{query}"))[0][..7]
      == ["X16 rev 2", "U3 rev 1", "1,783.835 Ω", "44.59", "149 of 150 µW", "Passes", "2,400 Ω"]
    expect_report(
      "X16/U3?series_resistor_ohm=auto",
      "crystal_revision=2 passes=true series_resistor_ohm=2400 margin=44.59 drive_uw=149",
    )
  })
}

test "a row's link keeps its resistor after a revision, though auto would now choose another" {
  with_server(() => {
    for maximum in [100, 150] { _ = put_crystal("C1", samples.crystal_with_maximum(maximum)) }
    for swing_mv in [3_300, 3_301, 3_300] {
      _ = put_amplifier("U3", Amplifier { ..samples.strong_amplifier(), swing_mv })
    }

    page = anonymous().get("/compare?crystal=C1&amplifier=U3&series_resistor_ohm=auto")
    expect rows_of(page)[0].has("2,400 Ω")
    _ = put_crystal("C1", samples.crystal_with_maximum(100))

    linked = anonymous().get(sheet_links(page)[0])
    expect file_name(linked) == "C1-r3_U3-r3_2400ohm_0ff.csv"
    expect linked.body.lines()[201] == "16001600,1783835,44.59,149"

    chosen = anonymous().get("/pairs/C1/U3/sweep.csv?series_resistor_ohm=auto")
    expect file_name(chosen) == "C1-r3_U3-r3_5600ohm_0ff.csv"
    expect chosen.body.lines()[201] == "16001600,993963,24.84,97"
  })
}

test "an open comparison hears of each revision to its own parts, and of nothing else" {
  with_pair(() => {
    expect anonymous().get("/compare?crystal=X16&amplifier=U1").body.contains(`src="/compare.js"`)
    expect anonymous().get("/compare.js").body.contains("/compare/events")

    live = anonymous().stream("/compare/events?crystal=X16&amplifier=U1")
    expect live.next(2s).contains("changed")

    _ = put_crystal("X16", samples.crystal())
    _ = put_crystal("X17", samples.crystal())
    expect live.read_for(5s).is_empty()

    _ = put_crystal("X16", samples.crystal_with_resistance(400))
    expect live.next(2s).contains("changed")
    expect rows_of(anonymous().get("/compare?crystal=X16&amplifier=U1"))[0].has("Fails: low margin")

    _ = put_amplifier("U1", samples.amplifier_with_swing(700))
    expect live.next(2s).contains("changed")

    expect anonymous().stream("/compare/events?crystal=X18&amplifier=U1").response.status() == 404
    expect anonymous().stream("/compare/events?crystal=X16").response.status() == 400
  })
}

test "a comparison of several pairs hears of a revision to any of its parts" {
  with_pair(() => {
    _ = put_crystal("X17", samples.crystal())
    _ = put_amplifier("U2", samples.amplifier())
    live = anonymous().stream("/compare/events?crystal=X16&crystal=X17&amplifier=U1&amplifier=U2")
    expect live.next(2s).contains("changed")

    for (crystal, amplifier) in [("X16", "U1"), ("X17", "U2")] {
      _ = put_crystal(crystal, samples.crystal_with_resistance(400))
      expect live.read_for(2s).count(event => event.contains("changed")) == 1
      _ = put_amplifier(amplifier, samples.amplifier_with_swing(700))
      expect live.read_for(2s).count(event => event.contains("changed")) == 1
    }
  })
}

test "an open comparison hears when its part is deleted or comes back, and no other does" {
  with_parts(() => {
    events = "/compare/events?crystal=W32&amplifier=RTC&amplifier=U1"
    live = anonymous().stream(events)
    other = anonymous().stream("/compare/events?crystal=X16&amplifier=U3")
    expect live.next(2s).contains("changed") and other.next(2s).contains("changed")

    // These have the part numbers of the other comparison's parts, but are of the other kind.
    enter_like("/amplifiers/X16", "/amplifiers/U3")
    enter_like("/crystals/U3", "/crystals/X16")
    for path in ["/amplifiers/X16", "/crystals/U3"] { delete_part(path) }
    expect live.read_for(2s).is_empty()

    path = each("/crystals/W32", "/amplifiers/RTC", "/amplifiers/U1")
    values = anonymous().get(path).json_at("values")
    delete_part(path)
    expect live.next(2s).contains("changed")
    expect anonymous().stream(events).response.status() == 404

    expect anonymous().put(path, values).status() == 201
    expect live.next(2s).contains("changed")

    expect other.read_for(2s).is_empty()
    _ = put_amplifier("U3", samples.amplifier())
    expect other.next(2s).contains("changed")
  })
}

// A busy server looks at a stream's parts less often than they change.
test "a comparison's marks never come back, as its parts are deleted and entered again" {
  selection = Selection { crystal: ["X1"], amplifier: ["U1"], criteria: Flat(Criteria {}) }
  is_crystal = each(true, false)
  var state = State {}
  var seen = List<List<Mark>>()
  for revision in 1..=3 {
    if is_crystal {
      state.crystals.datasheets.put("X1", Datasheet { revision, values: samples.crystal() })
      seen.push(selection.marks(state))
      state.crystals.datasheets.remove("X1")
      state.crystals.deletions.put("X1", revision)
    } else {
      state.amplifiers.datasheets.put("U1", Datasheet { revision, values: samples.amplifier() })
      seen.push(selection.marks(state))
      state.amplifiers.datasheets.remove("U1")
      state.amplifiers.deletions.put("U1", revision)
    }

    seen.push(selection.marks(state))
  }

  expect seen.all(marks => seen.count(other => other == marks) == 1)
}

test "an address with 100 comparisons open is refused another stream until one closes" {
  scenarios.run(main.main, settings: ["STET_BEHIND_PROXY=http", "HOSTS=127.0.0.1"], () => {
    for part in ["X16", "X17"] { _ = put_crystal(part, samples.crystal()) }
    _ = put_amplifier("U1", samples.amplifier())
    office = anonymous().with_header("x-forwarded-for", "192.0.2.1")
    lab = anonymous().with_header("x-forwarded-for", "198.51.100.1")

    open = List.filled_by(100, _ => office.stream("/compare/events?crystal=X16&amplifier=U1"))
    expect open.all(live => live.next(2s).contains("changed"))

    another = "/compare/events?crystal=X17&amplifier=U1"
    expect office.stream(another).response.status() == 429
    expect office.get("/compare?crystal=X17&amplifier=U1").status() == 200
    expect lab.stream(another).next(2s).contains("changed")

    _ = put_crystal("X16", samples.crystal_with_resistance(400))
    expect open.all(live => live.next(2s).contains("changed"))

    open[0].close()
    wait(1s)
    expect office.stream(another).next(2s).contains("changed")
  })
}
