import ./datasheets { Datasheet }
import ./samples

// A busy server looks at a stream's parts less often than they change.
test "a comparison's marks never come back, as its parts are deleted and entered again" {
  selection = Selection { crystal: ["X1"], amplifier: ["U1"], criteria: Flat(Criteria {}) }
  is_crystal = each(true, false)
  var state = State {}
  var seen = List<List<Mark>>()
  for revision in 1..=3 {
    if is_crystal {
      state.crystals.put("X1", Datasheet { revision, values: samples.crystal() })
      seen.push(selection.marks(state))
      state.crystals.remove("X1")
      state.deleted_crystals.put("X1", revision)
    } else {
      state.amplifiers.put("U1", Datasheet { revision, values: samples.amplifier() })
      seen.push(selection.marks(state))
      state.amplifiers.remove("U1")
      state.deleted_amplifiers.put("U1", revision)
    }

    seen.push(selection.marks(state))
  }

  expect seen.all(marks => seen.count(other => other == marks) == 1)
}
